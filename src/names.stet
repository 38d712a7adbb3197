// The names and texts that callers send. Each is checked once, as it's read.

// A language tag in its usual spelling, such as de, pt-BR, sr-Latn or ca-valencia. No other
// spelling is accepted, so pt_BR and pt-br can't become second copies of pt-BR.
pub type Tag = Text where is_tag(it), "must be a language tag such as de, pt-BR or sr-Latn"

// What people call a language.
pub type Title = Text where 1 <= it.size <= 200

// A release or a figure. A builder can use it as a file's name, or in a URL, without escaping it.
pub type Name = Text
  where is_name(it), "must be letters, digits and . _ -, and begin with a letter or a digit"

pub type PageName = Text where 1 <= it.size <= 200

pub type MessageId = Text where 1 <= it.size <= 512

// In gettext an empty text means "not translated". If it were accepted, the source text that's
// displayed in its place could change without any picture being seen as outdated.
pub type MessageText = Text where 1 <= it.size <= 8_192

fn is_name(text: [u8]) -> Bool {
  1 <= text.size <= 128
    and text[0] is not '.' | '_' | '-'
    and text.all(c => c is 'a'..='z' | 'A'..='Z' | '0'..='9' | '.' | '_' | '-')
}

fn is_tag(text: Str) -> Bool {
  if text.size > 35 { return false }
  for at, subtag in text.split('-').list() {
    is_valid = if at == 0 { is_primary_subtag(subtag) } else { is_later_subtag(subtag) }
    if not is_valid { return false }
  }

  not text.is_empty()
}

fn is_primary_subtag(subtag: [u8]) -> Bool {
  2 <= subtag.size <= 3 and subtag.all(c => c is 'a'..='z')
}

// A region is two capitals or three digits, a script is a capitalized word of four letters, and a
// variant is in lower case.
fn is_later_subtag(subtag: [u8]) -> Bool {
  match subtag.size {
    2 => subtag.all(c => c is 'A'..='Z')
    3 => subtag.all(c => c.is_digit())
    4 if subtag[0] is 'A'..='Z' => subtag[1..].all(c => c is 'a'..='z')
    4 => subtag.all(c => c.is_digit())
    5..=8 => subtag.all(c => c is 'a'..='z' | '0'..='9')
    else => false
  }
}

test "a tag has one spelling" {
  expect is_tag(each("de", "ast", "pt-BR", "es-419", "zh-Hant-TW", "ca-valencia", "de-1996"))
  expect not is_tag(each("", "d", "DE", "pt_BR", "pt-br", "sr-latn", "de-", "-de", "de\r\n", "dé"))
}

test "a name can't leave a builder's folder, or pass for an option" {
  expect is_name(each("46", "3.38.1", "wifi-menu.png", "Top_bar"))
  expect not is_name(each("", ".", "..", "../x", "a/b", "a\\b", "-rf", "a b", "a?b"))
}
