import unicode

expect parse_command("publish a/X,b/y two  words")
  == :publish(Content(["a/x", "b/y"], "two  words"))

expect parse_command("publish a/x") == :publish(Content(["a/x"], ""))
expect parse_command("") fails :not_a_command
expect parse_command("publish") fails :bad_tag
expect parse_command("publish a/x, hello") fails :bad_tag
expect parse_command("publish a/x one\rok 7") fails :bad_text
expect parse_command(concat(["publish a/x ", [0xff]])) fails :bad_text

test "the largest post fits in a line, and a larger one is refused" {
  tags = List.filled_by(16, i => "a/{i.zero_pad(94)}")
  text = "x".repeat(1024)
  line = "publish {tags.join(",")} {text}"
  expect line.size <= max_line_size
  expect parse_command(line) == :publish(Content(tags, text))
  expect parse_command("{line}x") fails :text_too_long
  expect parse_command("publish a/x,{tags.join(",")}") fails :too_many_tags
}

test "every command drops invisible characters from its areas and names, but not from a text" {
  expect parse_command("subscribe \u{feff}a 1") == :request(:subscribe("a", 1))
  expect parse_command("pin a\u{2060}/x\u{fe0e}") == :request(:pin("a/x"))
  expect parse_command("unpin a/\u{200b}x") == :request(:unpin("a/x"))
  expect parse_command("mute a/x\u{fe0f}") == :request(:mute("a/x"))
  expect parse_command("unmute \u{feff}a/x") == :request(:unmute("a/x"))
  expect parse_command("count a/x\u{ad}") == :count("a/x")
  expect parse_command("publish a/x\u{200b} a\u{200b}b") == :publish(Content(["a/x"], "a\u{200b}b"))
}

test "the limit of 16 is on the tags as they're written" {
  spellings = List.filled_by(17, i => "a/x{"\u{200b}".repeat(i)}")
  expect parse_command("publish {spellings[..16].join(",")}") == :publish(Content(["a/x"], ""))
  expect parse_command("publish {spellings.join(",")}") fails :too_many_tags
}

// Every character that Unicode lets end a line is in one of these categories.
fn may_end_a_line(char: Char) -> Bool {
  unicode.category(char) is :control | :line_separator | :paragraph_separator
}

fn echo(command: Str) -> Text? {
  :publish(content) = (parse_command(command) catch _ { return none }) else panic("not a post")
  format_message(:live(Frozen.of(Post { id: 1, content })))
}

test "whatever character is published, the post is one line, and any other text arrives as it was" {
  set_time_limit(120s)
  for code in 0..=0x10ffff {
    char = Char.of(u32(code)) else continue
    expect echo("publish a/x <{char}>")
      == if may_end_a_line(char) { none } else { "post 1 a/x <{char}>" }
    if echo("publish a{char}/x{char}") is some(line) { expect not line.chars.any(may_end_a_line) }
  }
}

test "a subscription names an area and from 1 to 32 places" {
  expect parse_command("subscribe Acme 32") == :request(:subscribe("acme", 32))
  expect parse_command("subscribe a/x 1") fails :bad_area
  places = each("", " 0", " 33", " -1", " 1x", "  1", " 99999999999999999999")
  expect parse_command("subscribe a{places}") fails :bad_places
}

test "a subscription's name is spelled as an area is, and is checked after the rest" {
  expect parse_command("subscribe a 1 2") == :subscribe_as("a", 1, "2")
  expect parse_command("subscribe a 2 Stra\u{200b}ßE\u{301}") == :subscribe_as("a", 2, "strassé")
  expect parse_command("subscribe a 1 {"x".repeat(96)}") succeeds
  expect parse_command(concat(["subscribe a 1 ", [0xff]])) fails :bad_name
  name = each("", "a/b", "a,b", "a b", "a ", "\u{feff}", "x".repeat(97))
  expect parse_command("subscribe a 1 {name}") fails :bad_name
  expect parse_command("subscribe a 0 {name}") fails :bad_places
  expect parse_command("subscribe / 0 {name}") fails :bad_area
}

expect parse_command("forget") == :forget
expect parse_command("forget bob") fails :not_a_command

test "a resume gives a name, and then an id of 1 to 18 digits" {
  expect parse_command("resume ANN 007") == :resume("ann", 7)
  expect parse_command("resume ann {"0".repeat(each(1, 18))}") == :resume("ann", none)
  expect parse_command("resume ann {"9".repeat(18)}") == :resume("ann", 999_999_999_999_999_999)
  expect parse_command("resume") fails :bad_name
  id = each("", " ", " -1", " +1", " 1 ", " 1 2", " 1_0", " x", " {"0".repeat(19)}")
  expect parse_command("resume ann{id}") fails :bad_id
  expect parse_command("resume a/b{id}") fails :bad_name
}
