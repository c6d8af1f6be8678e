expect parse_command("publish a/X,b/y two  words")
  == :publish(Content(["a/x", "b/y"], "two  words"))

expect parse_command("publish a/x") == :publish(Content(["a/x"], ""))
expect parse_command("") fails :not_a_command
expect parse_command("publish") fails :bad_tag
expect parse_command("publish a/x, hello") fails :bad_tag
expect parse_command("publish a/x one\rok 7") fails :bad_text
expect parse_command(concat(["publish a/x ", [0xff]])) fails :bad_text

test "the largest post fits in a line, and a larger one is refused" {
  tags = List.filled_by(16, i => "a/{i.zero_pad(94)}")
  text = "x".repeat(1024)
  line = "publish {tags.join(",")} {text}"
  expect line.size <= max_line_size
  expect parse_command(line) == :publish(Content(tags, text))
  expect parse_command("{line}x") fails :text_too_long
  expect parse_command("publish a/x,{tags.join(",")}") fails :too_many_tags
}

test "a subscription names an area and from 1 to 32 places" {
  expect parse_command("subscribe Acme 32") == :request(:subscribe("acme", 32))
  expect parse_command("subscribe a/x 1") fails :bad_area
  places = each("", " 0", " 33", " -1", " 1 2", " 99999999999999999999")
  expect parse_command("subscribe a{places}") fails :bad_places
}
