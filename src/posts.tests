expect parse_tag("Acme/Spring-Sale") == "acme/spring-sale"
expect parse_tag("acme/CAFE\u{301}") == "acme/café"
expect parse_tag("acme/Straße") == "acme/strasse"
expect Content(["a/x", "a/y", "a/x"], "").tags == ["a/x", "a/y"]

test "a tag is one area and one name" {
  expect parse_tag(each("", "a", "a/", "/b", "a/b/c", "a/b,c", "a/b\r", "a/b\u{a0}c")) is none
}

test "a tag can't hold a control character, or a mark that changes the direction of text" {
  expect parse_tag(each("a/b\u{1b}c", "a/b\u{202e}c", "a\u{2066}/b")) is none
}

test "a tag's size is limited" {
  expect parse_name("x".repeat(97)) is none
  expect parse_tag("a/" + "x".repeat(94)) is not none
  expect parse_tag("a/" + "x".repeat(95)) is none
}
