// The lines that clients send and receive. README.md describes them.
import ./activity { Counts }
import ./outbox { Message }
import ./posts { Area, Content, Post, Tag }
import ./subscriber { Name }
import ./subscription { Places, Request, Topic }

pub const max_line_size = 4096
const max_id_digits = 18

pub type Command =
  | publish(Content)
  | count(Tag)
  | request(Request)
  | subscribe_as(area: Area, places: Places, name: Name)
  | resume(name: Name, last_id: Int?)
  | forget

pub table Mistake | code: Str {
  not_a_command   | "not-a-command"
  bad_area        | "bad-area"
  bad_places      | "bad-places"
  bad_name        | "bad-name"
  bad_id          | "bad-id"
  bad_tag         | "bad-tag"
  too_many_tags   | "too-many-tags"
  bad_text        | "bad-text"
  text_too_long   | "text-too-long"
}

pub fn parse_command(line: [u8]) -> Command {
  (verb, rest) = line.cut(' ')
  arguments = rest else ""
  match verb.utf8() else fail Mistake.not_a_command {
    "publish" => :publish(parse_content(arguments))
    "count" => :count(parse_tag(arguments))
    "subscribe" => parse_subscribe(arguments)
    "pin" => :request(:pin(parse_tag(arguments)))
    "unpin" => :request(:unpin(parse_tag(arguments)))
    "mute" => :request(:mute(parse_tag(arguments)))
    "unmute" => :request(:unmute(parse_tag(arguments)))
    "resume" => parse_resume(arguments)
    "forget" if rest is none => :forget
    else => fail Mistake.not_a_command
  }
}

fn parse_tag(word: [u8]) -> Tag {
  posts.parse_tag(word.utf8() else fail Mistake.bad_tag) else fail Mistake.bad_tag
}

fn parse_name(word: [u8]) -> Name {
  posts.parse_name(word.utf8() else fail Mistake.bad_name) else fail Mistake.bad_name
}

fn parse_subscribe(arguments: [u8]) -> Command {
  (word, rest) = arguments.cut(' ')
  area = posts.parse_name(word.utf8() else fail Mistake.bad_area) else fail Mistake.bad_area
  (digits, last_word) = (rest else fail Mistake.bad_places).cut(' ')
  number = digits.parse_digits(10) else fail Mistake.bad_places
  places = Places.of(number) else fail Mistake.bad_places
  name = last_word else return :request(:subscribe(area, places))
  :subscribe_as(area, places, parse_name(name))
}

// A client that has had no post or lead-in gives 0.
fn parse_resume(arguments: [u8]) -> Command {
  (word, rest) = arguments.cut(' ')
  name = parse_name(word)
  digits = rest else fail Mistake.bad_id
  if digits.size > max_id_digits { fail Mistake.bad_id }
  id = Int(digits.parse_digits(10) else fail Mistake.bad_id)
  :resume(name, if id == 0 { none } else { id })
}

fn parse_content(arguments: [u8]) -> Content {
  (tag_list, rest) = arguments.cut(' ')
  words = tag_list.split(',').list()
  if words.size > posts.max_tags { fail Mistake.too_many_tags }

  text = (rest else "").utf8() else fail Mistake.bad_text
  if may_break_line(text) { fail Mistake.bad_text }
  if text.size > posts.max_text_size { fail Mistake.text_too_long }
  Content(words.map(word => parse_tag(word)), text)
}

// Some clients also end a line at CR, another control character, or Unicode's line and paragraph
// separators. To them, the rest of the post would pass for a line of the broker's.
fn may_break_line(text: Str) -> Bool {
  text.has_controls() or text.contains("\u{2028}") or text.contains("\u{2029}")
}

pub fn format_counts(counts: Counts) -> Text {
  Counts { recent, usual } = counts
  "recent {recent.low} {recent.high} usual {usual.low} {usual.high}"
}

pub fn format_message(message: Message) -> Text {
  match message {
    :change(:attached(topic)) => "attach {format_topic(topic)}"
    :change(:updated(topic)) => "update {format_topic(topic)}"
    :change(:detached(name, reason)) => "detach {name} {reason.name}"
    :lead_in(post) => "lead {format_post(post.value)}"
    :live(post) => "post {format_post(post.value)}"
  }
}

fn format_topic(topic: Topic) -> Text {
  kind = if topic.is_pinned { "pinned" } else { "rising" }
  with_optional("{topic.name} {kind}", topic.companions.join(","))
}

fn format_post(post: Post) -> Text {
  with_optional("{post.id} {post.content.tags.join(",")}", post.content.text)
}

fn with_optional(head: Str, tail: Str) -> Text {
  if tail.is_empty() { head } else { "{head} {tail}" }
}
