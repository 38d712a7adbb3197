// The links that are made when a language is added. A language's base is the existing one with the
// longest tag that's left when whole parts are dropped from the end of its own: for sr-Latn-RS,
// that's sr-Latn, or else sr.
import ./chains { Languages }

pub fn base_of(languages: Languages, tag: Text) -> Text? {
  for end in reverse 0..tag.size {
    if tag[end] == '-' and languages.has(tag[..end]) { return tag[..end] }
  }

  none
}

// Makes each language that has no fallback, and whose base is `tag`, fall back on it. Returns their
// tags in order. One that `tag`'s own chain ends at is left alone, since adopting it would loop.
pub fn adopt(edit languages: Languages, tag: Text) -> List<Text> {
  chain = chains.chain_of(languages, tag)
  adopted = languages.all().keys().filter(other => {
    languages.get(other)?.fallback is none
      and base_of(languages, other) == tag
      and other != chain[chain.size - 1]
  })

  for other in adopted { chains.set_fallback(edit languages, other, tag) }
  adopted
}
