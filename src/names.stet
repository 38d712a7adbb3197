// The names and texts that callers send. Each is checked once, as it's read.

// A language tag in its usual spelling, such as de, pt-BR, sr-Latn or ca-valencia. No other
// spelling is accepted, so pt_BR and pt-br can't become second copies of pt-BR.
pub type Tag = Text where is_tag(it), "must be a language tag such as de, pt-BR or sr-Latn"

// Nor can sr-RS-Latn become a second copy of sr-Latn-RS. Only a new language's tag is held to this,
// so that any that's already stored can still be reached.
pub type NewTag = Tag
  where is_in_order(it), "must have its script, region and variants in that order, and none twice"

// What people call a language.
pub type Title = Text where 1 <= it.size <= 200

// A release or a figure. A builder can use it as a file's name, or in a URL, without escaping it.
pub type Name = Text
  where is_name(it), "must be letters, digits and . _ -, and begin with a letter or a digit"

pub type PageName = Text where 1 <= it.size <= 200

pub type MessageId = Text where 1 <= it.size <= 512

// In gettext an empty text means "not translated". If it were accepted, the source text that's
// displayed in its place could change without any picture being seen as outdated.
pub type MessageText = Text where 1 <= it.size <= 8_192

fn is_name(text: [u8]) -> Bool {
  1 <= text.size <= 128
    and text[0] is not '.' | '_' | '-'
    and text.all(c => c is 'a'..='z' | 'A'..='Z' | '0'..='9' | '.' | '_' | '-')
}

fn is_tag(text: Str) -> Bool {
  if text.size > 35 { return false }
  for at, subtag in text.split('-').list() {
    is_valid = if at == 0 { is_primary_subtag(subtag) } else { kind_of(subtag) is not none }
    if not is_valid { return false }
  }

  not text.is_empty()
}

fn is_primary_subtag(subtag: [u8]) -> Bool {
  2 <= subtag.size <= 3 and subtag.all(c => c is 'a'..='z')
}

type SubtagKind = script | region | variant  // in the order that a tag has them

// A region is two capitals or three digits, a script is a capitalized word of four letters, and a
// variant is in lower case.
fn kind_of(subtag: [u8]) -> SubtagKind? {
  match subtag.size {
    2 if subtag.all(c => c is 'A'..='Z') => :region
    3 if subtag.all(c => c.is_digit()) => :region
    4 if subtag[0] is 'A'..='Z' and subtag[1..].all(c => c is 'a'..='z') => :script
    4 if subtag.all(c => c.is_digit()) => :variant
    5..=8 if subtag.all(c => c is 'a'..='z' | '0'..='9') => :variant
    else => none
  }
}

fn is_in_order(tag: Str) -> Bool {
  subtags = tag.split('-').list()
  kinds = subtags.filter_map(subtag => kind_of(subtag))
  kinds.map(kind => Int(kind)).is_sorted()
    and kinds.count(kind => kind is :script) <= 1
    and kinds.count(kind => kind is :region) <= 1
    and Set.of(subtags).size == subtags.size
}

test "a tag has one spelling" {
  expect is_tag(each("de", "ast", "pt-BR", "es-419", "zh-Hant-TW", "ca-valencia", "de-1996"))
  expect not is_tag(each("", "d", "DE", "pt_BR", "pt-br", "sr-latn", "de-", "-de", "de\r\n", "dé"))
  expect is_in_order(each("sl-rozaj-biske", "de-CH-1996"))
  expect not is_in_order(each("sr-Latn-Cyrl", "de-1996-CH", "sl-rozaj-biske-rozaj"))
}

test "a name can't leave a builder's folder, or pass for an option" {
  expect is_name(each("46", "3.38.1", "wifi-menu.png", "Top_bar"))
  expect not is_name(each("", ".", "..", "../x", "a/b", "a\\b", "-rf", "a b", "a?b"))
}
