expect parse_tag("Acme/Spring-Sale") == "acme/spring-sale"
expect parse_tag("acme/CAFE\u{301}") == "acme/café"
expect parse_tag("acme/Straße") == "acme/strasse"
expect Content(["a/x", "a/y", "a/x"], "").tags == ["a/x", "a/y"]

test "a tag is one area and one name" {
  expect parse_tag(each("", "a", "a/", "/b", "a/b/c", "a/b,c", "a/b\r", "a/b\u{a0}c")) is none
}

test "a tag can't hold a control character, or a mark that changes the direction of text" {
  expect parse_tag(each("a/b\u{1b}c", "a/b\u{202e}c", "a\u{2066}/b")) is none
}

test "a tag's size is limited" {
  expect parse_name("x".repeat(97)) is none
  expect parse_tag("a/" + "x".repeat(94)) is not none
  expect parse_tag("a/" + "x".repeat(95)) is none
}

const invisible = "\u{ad}\u{200b}\u{2060}\u{fe0e}\u{fe0f}\u{feff}"

expect parse_tag("a/İzmir") != parse_tag("a/izmir")

test "an invisible character changes nothing, wherever it's put" {
  char = each(invisible.char_list())
  word = each("Acme/CAFE\u{301}", "a/\u{1100}\u{1161}", "a/", "/b", "a/b c", "a/" + "x".repeat(94))
  chars = word.char_list().map(letter => "{letter}")
  for at in 0..=chars.size {
    expect parse_tag("{chars[..at].join("")}{char}{char}{chars[at..].join("")}") == parse_tag(word)
  }
}

test "no other character is dropped, and none turns into an invisible one" {
  set_time_limit(120s)
  for code in 0..=0x10ffff {
    char = Char.of(u32(code)) else continue
    name = parse_name("<{char}>")
    expect (name == "<>") == invisible.contains("{char}")
    if name is some(kept) {
      expect not kept.chars.any(letter => invisible.contains("{letter}"))
    }
  }
}
