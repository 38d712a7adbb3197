// The links that are made when a language is added. A language's base is the existing one with the
// longest tag that's left when whole parts are dropped from the end of its own: for sr-Latn-RS,
// that's sr-Latn, or else sr.
import ./chains { Languages }

pub fn base_of(languages: Languages, tag: Text) -> Text? {
  for end in reverse 0..tag.size {
    if tag[end] == '-' and languages.has(tag[..end]) { return tag[..end] }
  }

  none
}
