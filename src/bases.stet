// The links that are made when a language is added. A language's base is the existing one with the
// longest tag that's left when whole parts are dropped from the end of its own: for sr-Latn-RS,
// that's sr-Latn, or else sr.
import ./chains { Languages, fallback_of, has_no_loops, is_chain }

// Whether `stem` is a language whose tag is `tag` without one or more whole parts at the end.
spec fn is_stem(languages: Languages, stem: Text, tag: Text) -> Bool {
  languages.row(stem) is not none
    and stem.size < tag.size
    and tag.bytes[..stem.size] == stem.bytes
    and tag[stem.size] == '-'
}

// Whether this is the base of `tag`, or is none because it has no base.
spec fn is_base(languages: Languages, base: Text?, tag: Text) -> Bool {
  longest = base else return every stem: Text { not is_stem(languages, stem, tag) }
  is_stem(languages, longest, tag) and every stem: Text {
    if is_stem(languages, stem, tag) { stem.size <= longest.size }
  }
}

pub fn base_of(languages: Languages, tag: Text) -> Text? {
  claim is_base(languages, result, tag)

  for end in reverse 0..tag.size {
    if tag[end] == '-' and languages.has(tag[..end]) { return tag[..end] }
  }

  none
}

// Whether `tag`, which has this chain, may adopt `other`. Adopting one along its chain would loop.
spec fn may_adopt(languages: Languages, tag: Text, chain: [Text], other: Text) -> Bool {
  languages.row(other) is not none
    and fallback_of(languages, other) is none
    and is_base(languages, tag, other)
    and not chain.has(other)
}

// Whether `tag` falls back on the language that was named, or else on its base.
pub spec fn has_first_fallback(languages: Languages, tag: Text, named: Text?) -> Bool {
  fallback = fallback_of(languages, tag)
  languages.row(tag) is not none
    and if named is none { is_base(languages, fallback, tag) } else { fallback == named }
}

// Whether `tag` has adopted each language that it should, and no other's fallback has changed.
pub spec fn has_adopted(was: Languages, now: Languages, tag: Text) -> Bool {
  any chain: List<Text> {
    is_chain(now, tag, chain) and every other: Text {
      is_due = was.row(other) is not none
        and fallback_of(was, other) is none
        and is_base(now, tag, other)
        and not chain.has(other)
      other == tag
        or fallback_of(now, other) == if is_due { some(tag) } else { fallback_of(was, other) }
    }
  }
}

fn adoptees(languages: Languages, tag: Text, chain: [Text]) -> List<Text> {
  claim every other: Text { result.has(other) == may_adopt(languages, tag, chain, other) }
  claim result.is_sorted()

  languages.all().keys().filter(other => {
    languages.get(other)?.fallback is none
      and base_of(languages, other) == tag
      and not chain.has(other)
  })
}

// Makes each language that has no fallback, and whose base is `tag`, fall back on it. Returns their
// tags in order. One that `tag`'s own chain ends at is left alone, since adopting it would loop.
pub fn adopt(edit languages: Languages, tag: Text) -> List<Text> {
  claim if has_no_loops(old languages) { has_no_loops(languages) }
  claim every named: Text? {
    has_first_fallback(languages, tag, named) == has_first_fallback(old languages, tag, named)
  }

  claim has_adopted(old languages, languages, tag)
  claim succeeds and result.is_sorted() and every other: Text {
    result.has(other) == (fallback_of(languages, other) != fallback_of(old languages, other))
  }

  chain = chains.chain_of(languages, tag)
  adopted = adoptees(languages, tag, chain)
  for at, adoptee in adopted {
    invariant is_chain(languages, tag, chain)
    invariant every other: Text {
      fallback_of(languages, other)
        == if adopted[..at].has(other) { some(tag) } else { fallback_of(old languages, other) }
    }

    chains.set_fallback(edit languages, adoptee, tag)
  }

  proof keeps_bases(old languages, languages)
  adopted
}

spec fn has_same_tags(was: Languages, now: Languages) -> Bool {
  every tag: Text { (was.row(tag) is none) == (now.row(tag) is none) }
}

proof fn keeps_bases(was: Languages, now: Languages) {
  require has_same_tags(was, now)
  claim every base: Text?, tag: Text { is_base(was, base, tag) == is_base(now, base, tag) }
}
