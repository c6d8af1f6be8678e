// Posts, and the tags that they carry.
import unicode

pub const max_tags = 16
pub const max_tag_size = 96
pub const max_text_size = 1024

// A client's area, such as `acme`.
pub type Area = Text

// An area and a name within it, such as `acme/spring-sale`.
pub type Tag = Text

pub type Body = Text where it.size <= max_text_size

pub data Post { id: Size, content: Content }

pub type Content { pub readonly tags: List<Tag>, pub readonly text: Body }
  // Repeating a tag can't make a post count twice.
  claim every tag in @tags { @tags.count(other => other == tag) == 1 }
  claim every at, tag in @tags { not @tags[..at].has(tag) }

  // So a list of tags can be taken apart again.
  claim every tag in @tags { not tag.has(',') }

pub fn Content.new(tags: [Tag], take text: Body) -> Content {
  proved require every tag in tags { not tag.has(',') }
  claim every tag: Tag { result.tags.has(tag) == tags.has(tag) }

  var unique_tags = List<Tag>()
  for tag in tags { unique_tags.push_unique(tag) }
  Content { tags: unique_tags, text }
}

// About how many bytes the post takes, in memory or on the wire.
pub fn Content.rough_size(self) -> Size { @text.size + (@tags.size + 1) * max_tag_size }

pub fn area_of(tag: Str) -> Str { tag.cut('/').0 }

// An area and a tag's name are spelled alike. Case doesn't matter, nor how an accent was typed, nor
// invisible characters. Those go first, since one may stand between a letter and its accent.
pub fn parse_name(word: Str) -> Text? {
  if word.is_ascii() { return fold_name(word) }
  var visible = ""
  for char in word.chars {
    if not is_ignored(char) { visible.push_char(char) }
  }

  fold_name(visible)
}

fn fold_name(word: Str) -> Text? {
  if word.is_empty() or word.chars.any(is_reserved) { return none }
  name = unicode.name_key(word)
  if name.size <= max_tag_size { name } else { none }
}

// The soft hyphen, the zero-width space, the word joiner, the selectors for text and emoji, and the
// byte order mark. The joiners U+200C and U+200D stay, since they can change what a word means.
fn is_ignored(char: Char) -> Bool {
  char is '\u{ad}' | '\u{200b}' | '\u{2060}' | '\u{fe0e}' | '\u{fe0f}' | '\u{feff}'
}

fn is_reserved(char: Char) -> Bool {
  char is '/' | ',' or char.is_space() or char.is_unsafe_to_print()
}

pub fn parse_tag(word: Str) -> Tag? {
  claim if result is some(tag) { tag.size <= 96 and not tag.has(',') }

  (area, name) = word.cut('/')
  tag = "{try parse_name(area)}/{try parse_name(try name)}"

  // `parse_name` looked for commas before it changed the spelling, so look again.
  if tag.size <= max_tag_size and not tag.has(',') { tag } else { none }
}
