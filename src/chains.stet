// Fallback chains. Each language names at most one other to borrow from, and its chain is what you
// get by following those names: ca-valencia, ca, es, en.
import error
import server/store
import ./names { Title }

pub data Language { name: Title, fallback: Text? = none }
pub type Languages = store.Table<Text, Language>  // by tag

pub spec fn fallback_of(languages: Languages, tag: Text) -> Text? { languages.row(tag)?.fallback }

// Whether `chain` has `tag` and then each fallback in turn, up to a language that has none.
pub spec fn is_chain(languages: Languages, tag: Text, chain: [Text]) -> Bool {
  chain.size > 0
    and chain[0] == tag
    and fallback_of(languages, chain[chain.size - 1]) is none
    and every i in 1..chain.size { fallback_of(languages, chain[i - 1]) == some(chain[i]) }
}

spec fn ends_within(languages: Languages, tag: Text, steps: Int) -> Bool {
  if steps <= 0 { return false }
  next = fallback_of(languages, tag) else return true
  ends_within(languages, next, steps - 1)
}

spec data Steps { count: Int }  // Unlike a plain Int, this has no upper limit.

spec fn ends(languages: Languages, tag: Text) -> Bool {
  any steps: Steps { ends_within(languages, tag, steps.count) }
}

pub spec fn has_no_loops(languages: Languages) -> Bool {
  every tag: Text { ends(languages, tag) }
}

pub fn chain_of(languages: Languages, tag: Text) -> List<Text> {
  claim is_chain(languages, tag, result)

  var chain: List<Text> = [tag]
  loop {
    next = languages.get(chain[chain.size - 1])?.fallback else return chain
    if chain.size > languages.size() { panic("the stored fallback chains have no loops") }
    chain.push(next)
  }
}

// Adds a language that has no fallback. Panics if its tag is taken.
pub fn add(edit languages: Languages, tag: Text, name: Title) {
  claim if has_no_loops(old languages) { has_no_loops(languages) }

  spec was = languages
  languages.insert(tag, Language { name })
  proof keeps_ending(was, languages, tag, 1)
}

// Fails, and changes nothing, if the fallback's own chain leads back to `tag`.
pub fn set_fallback(edit languages: Languages, tag: Text, fallback: Text?) {
  claim if has_no_loops(old languages) { has_no_loops(languages) }
  claim if succeeds { fallback_of(languages, tag) == fallback }
  claim if fallback is some(next) {
    every chain: List<Text> {
      if is_chain(old languages, next, chain) { fails == chain.has(tag) }
    }
  }

  claim languages.differs_only_at(old languages, tag) or identical(languages, old languages)

  rest = if fallback is some(next) { chain_of(languages, next) } else { List<Text>() }
  prove every chain: List<Text> {
    if fallback is some(next) and is_chain(languages, next, chain) { chain == rest }
  } by {
    if fallback is some(next) { has_one_chain(languages, next, chain, rest) }
  }

  if rest.has(tag) {
    fail error.conflict("That would make the chain loop.", code: "loop")
  }

  spec was = languages
  exists = languages.update(tag, language => { language.fallback = fallback })
  if not exists { panic("the caller has found this language") }
  proof if fallback is some(next) { chain_ends(languages, next, rest, 0) }
  proof keeps_ending(was, languages, tag, rest.size + 1)
}

pub proof fn has_one_chain(languages: Languages, tag: Text, a: [Text], b: [Text]) {
  require is_chain(languages, tag, a), is_chain(languages, tag, b)
  claim a == b
  decreases a.size

  if a.size > 1 and b.size > 1 { has_one_chain(languages, a[1], a[1..], b[1..]) }
}

proof fn chain_ends(languages: Languages, tag: Text, chain: [Text], at: Int) {
  require is_chain(languages, tag, chain), 0 <= at < chain.size
  claim ends_within(languages, chain[at], chain.size - at)
  decreases chain.size - at

  if at + 1 < chain.size { chain_ends(languages, tag, chain, at + 1) }
}

// If only one language's fallback has changed, and its new chain ends, then every chain still ends.
proof fn keeps_ending(was: Languages, now: Languages, changed: Text, length: Int) {
  require every tag: Text {
    tag == changed or fallback_of(now, tag) == fallback_of(was, tag)
  }

  require ends_within(now, changed, length)
  claim if has_no_loops(was) { has_no_loops(now) }

  prove every tag: Text, steps: Steps {
    if ends_within(was, tag, steps.count) { ends(now, tag) }
  } by {
    still_ends(was, now, changed, length, tag, steps.count)
  }
}

proof fn ends_after(languages: Languages, tag: Text, steps: Steps) {
  require ends_within(languages, tag, steps.count)
  claim ends(languages, tag)
}

pub proof fn no_fallbacks_make_no_loops(languages: Languages) {
  require every tag: Text { fallback_of(languages, tag) is none }
  claim has_no_loops(languages)

  prove every tag: Text { ends(languages, tag) } by {
    ends_after(languages, tag, Steps { count: 1 })
  }
}

// A chain runs as it did until it ends or meets the changed language, and then follows that one's.
proof fn still_ends(
  was: Languages,
  now: Languages,
  changed: Text,
  length: Int,
  tag: Text,
  steps: Int,
) {
  require every other: Text {
    other == changed or fallback_of(now, other) == fallback_of(was, other)
  }

  require ends_within(now, changed, length)
  claim if ends_within(was, tag, steps) { ends_within(now, tag, steps + length) }
  decreases max(steps, 0)

  if steps > 0 {
    if tag == changed {
      ends_with_more_steps(now, tag, length, steps + length)
    } else if fallback_of(was, tag) is some(next) {
      still_ends(was, now, changed, length, next, steps - 1)
    }
  }
}

proof fn ends_with_more_steps(languages: Languages, tag: Text, steps: Int, more: Int) {
  require ends_within(languages, tag, steps), steps <= more
  claim ends_within(languages, tag, more)
  decreases max(steps, 0)

  if fallback_of(languages, tag) is some(next) {
    ends_with_more_steps(languages, next, steps - 1, more - 1)
  }
}
