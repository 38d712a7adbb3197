// Which outdated picture may fill a hole in a manual.
import ./choice { Choice, position, position_of }
import ./state { Message, Picture, State }

spec fn differs(state: State, release: Text, language: Text, shown: Message) -> Bool {
  state.messages.row((release, language, shown.id)) != some(shown.text)
}

// Whether release `by` bars, in this one, a picture that was taken in `taken_in`. A picture's own
// release only bars wording that its table no longer has.
spec fn bars(
  state: State,
  release: Text,
  language: Text,
  by: Text,
  taken_in: Text,
  picture: Picture,
) -> Bool {
  position_of(state, taken_in) <= position_of(state, by) <= position_of(state, release)
    and any shown in picture.wording {
      state.bars.row((by, shown.id)) is not none
        and differs(state, release, language, shown)
        and (position_of(state, taken_in) < position_of(state, by)
          or differs(state, taken_in, language, shown))
    }
}

fn is_changed(state: State, release: Text, language: Text, shown: Message) -> Bool {
  claim result == differs(state, release, language, shown)

  state.messages.get((release, language, shown.id)) != some(shown.text)
}

spec fn is_lister(state: State, release: Text, id: Text, name: Text) -> Bool {
  state.bars.row((name, id)) is not none and position_of(state, name) <= position_of(state, release)
}

// Whether `found` is the latest release, up to this one, that lists the message. It's none if no
// such release does.
spec fn is_latest_lister(found: Text?, state: State, release: Text, id: Text) -> Bool {
  (if found is some(latest) { is_lister(state, release, id, latest) }) and every name: Text {
    if is_lister(state, release, id, name) {
      found is some(latest) and position_of(state, name) <= position_of(state, latest)
    }
  }
}

fn find_latest_lister(state: State, release: Text, id: Text) -> Text? {
  claim is_latest_lister(result, state, release, id)

  wanted = position(state, release)
  keys = state.bars.all_with_key(it => it.message, id).keys()
  var latest: Text? = none
  for at, (name, _) in keys {
    invariant if latest is some(kept) { is_lister(state, release, id, kept) }
    invariant every i in 0..at {
      if is_lister(state, release, id, keys[i].0) {
        latest is some(kept) and position_of(state, keys[i].0) <= position_of(state, kept)
      }
    }

    if position(state, latest else name) <= position(state, name) <= wanted { latest = name }
  }

  latest
}

// Each message's latest lister, as far as one read has looked them up. It may ask about a message
// for thousands of pictures, and 1,000 releases may list it.
pub type Memo = Map<Text, Text?>

pub spec fn is_true(memo: Memo, state: State, release: Text) -> Bool {
  every id: Text {
    if memo.get(id) is some(found) { is_latest_lister(found, state, release, id) }
  }
}

fn latest_lister(state: State, edit memo: Memo, release: Text, id: Text) -> Text? {
  proved require is_true(memo, state, release)
  claim is_true(memo, state, release)
  claim is_latest_lister(result, state, release, id)

  if state.bars.count_by(it => it.message, id) == 0 { return none }
  memo.get_or_insert_by(id, () => find_latest_lister(state, release, id))
}

// Returns the latest release that bars the picture in this one.
pub fn barred_by(state: State, edit memo: Memo, release: Text, chosen: Choice) -> Text? {
  proved require is_true(memo, state, release)
  claim is_true(memo, state, release)
  claim if result is some(by) {
    bars(state, release, chosen.language, by, chosen.taken_in, chosen.picture)
  }

  claim every name: Text {
    if bars(state, release, chosen.language, name, chosen.taken_in, chosen.picture) {
      result is some(by) and position_of(state, name) <= position_of(state, by)
    }
  }

  var latest: Text? = none
  for at, shown in chosen.picture.wording {
    invariant every i in 0..at {
      every name: Text {
        done = chosen.picture.wording[i]
        if is_lister(state, release, done.id, name)
            and position_of(state, chosen.taken_in) <= position_of(state, name)
            and differs(state, release, chosen.language, done)
            and (position_of(state, chosen.taken_in) < position_of(state, name)
              or differs(state, chosen.taken_in, chosen.language, done)) {
          latest is some(by) and position_of(state, name) <= position_of(state, by)
        }
      }
    }

    by = latest_lister(state, edit memo, release, shown.id) else continue
    if position(state, by) < position(state, latest else chosen.taken_in) { continue }
    is_later = position(state, by) > position(state, chosen.taken_in)
    if (is_later or is_changed(state, chosen.taken_in, chosen.language, shown))
        and is_changed(state, release, chosen.language, shown) {
      latest = by
    }
  }

  latest
}

spec fn count_changes(state: State, release: Text, language: Text, wording: [Message]) -> Int {
  wording.count(shown => differs(state, release, language, shown))
}

// Whether these are just the picture's changes, in order.
pub spec fn are_changes(
  ids: [Text],
  state: State,
  release: Text,
  language: Text,
  picture: Picture,
) -> Bool {
  ids.is_sorted()
    and ids.size == count_changes(state, release, language, picture.wording)
    and every id: Text {
      ids.has(id) == any shown in picture.wording {
        shown.id == id and differs(state, release, language, shown)
      }
    }
}

fn changes_of(state: State, release: Text, chosen: Choice) -> List<Text> {
  claim are_changes(result, state, release, chosen.language, chosen.picture)

  var ids = List<Text>()
  for at, shown in chosen.picture.wording {
    invariant ids.size
      == count_changes(state, release, chosen.language, chosen.picture.wording[..at])
    invariant every id: Text {
      ids.has(id) == any i in 0..at {
        chosen.picture.wording[i].id == id
          and differs(state, release, chosen.language, chosen.picture.wording[i])
      }
    }

    if is_changed(state, release, chosen.language, shown) { ids.push(shown.id) }
  }

  ids.sort()
  ids
}

pub data Stopgap { choice: Choice, changes: List<Text> }

// Whether the team has a picture from `taken_in` that's from this release or an earlier one, and is
// neither superseded nor barred.
spec fn qualifies(
  state: State,
  release: Text,
  language: Text,
  figure: Text,
  taken_in: Text,
) -> Bool {
  state.pictures.row((language, figure, taken_in)) is some(picture)
    and position_of(state, taken_in) <= position_of(state, release)
    and (every later: Text {
      not choice.supersedes(state, release, language, figure, later, taken_in)
    })
    and every by: Text { not bars(state, release, language, by, taken_in, picture) }
}

spec fn has_qualified(state: State, release: Text, language: Text, figure: Text) -> Bool {
  any taken_in: Text { qualifies(state, release, language, figure, taken_in) }
}

// Whether the picture from `a` has fewer changes than the one from `b`, or as many and is later.
spec fn beats(state: State, release: Text, language: Text, figure: Text, a: Text, b: Text) -> Bool {
  first = state.pictures.row((language, figure, a)) else return false
  second = state.pictures.row((language, figure, b)) else return false
  lead = count_changes(state, release, language, second.wording)
    - count_changes(state, release, language, first.wording)
  lead > 0 or (lead == 0 and position_of(state, a) > position_of(state, b))
}

// Whether the picture from `taken_in` qualifies, and none of its language's that does beats it.
pub spec fn wins(
  state: State,
  release: Text,
  language: Text,
  figure: Text,
  taken_in: Text,
) -> Bool {
  qualifies(state, release, language, figure, taken_in) and every other: Text {
    if qualifies(state, release, language, figure, other) {
      not beats(state, release, language, figure, other, taken_in)
    }
  }
}

// Whether `source` is the first language of the chain that has a picture which qualifies. It's none
// if there's no such language.
spec fn is_nearest(
  state: State,
  release: Text,
  chain: [Text],
  figure: Text,
  source: Text?,
) -> Bool {
  language = source
    else return every tag in chain { not has_qualified(state, release, tag, figure) }
  has_qualified(state, release, language, figure) and any at in 0..chain.size {
    chain[at] == language
      and every nearer in 0..at { not has_qualified(state, release, chain[nearer], figure) }
  }
}

// Whether this is what the team of its language stored for the figure, with its true changes.
pub spec fn Stopgap.is_stored(self, state: State, release: Text, figure: Text) -> Bool {
  state.pictures.row((@choice.language, figure, @choice.taken_in)) == some(@choice.picture)
    and are_changes(@changes, state, release, @choice.language, @choice.picture)
}

fn choose_in_language(
  state: State,
  edit memo: Memo,
  release: Text,
  language: Text,
  figure: Text,
) -> Stopgap? {
  proved require is_true(memo, state, release)
  claim is_true(memo, state, release)
  claim (result is not none) == has_qualified(state, release, language, figure)
  claim if result is some(stopgap) {
    stopgap.choice.language == language
      and stopgap.is_stored(state, release, figure)
      and wins(state, release, language, figure, stopgap.choice.taken_in)
  }

  var best: Stopgap? = none
  found = choice.candidates(state, release, language, figure)
  for at, candidate in found {
    invariant if best is some(leader) {
      leader.is_stored(state, release, figure)
        and leader.choice.language == language
        and qualifies(state, release, language, figure, leader.choice.taken_in)
        and any i in 0..at { found[i].choice.taken_in == leader.choice.taken_in }
    }

    invariant every i in 0..at {
      if qualifies(state, release, language, figure, found[i].choice.taken_in) {
        best is some(leader)
          and not beats(
            state,
            release,
            language,
            figure,
            found[i].choice.taken_in,
            leader.choice.taken_in,
          )
      }
    }

    is_later = position(state, candidate.choice.taken_in) > position(state, release)
    if is_later or candidate.superseded_by is not none { continue }

    // The latest release comes first, so it wins a tie.
    changes = changes_of(state, release, candidate.choice)
    if best is some(leader) and leader.changes.size <= changes.size { continue }
    if barred_by(state, edit memo, release, candidate.choice) is none {
      best = Stopgap { choice: candidate.choice, changes }
    }
  }

  best
}

// Whether `source` is the language of the figure's stopgap. It's none if there's no stopgap, as
// when something along the chain is current.
pub spec fn is_source(
  state: State,
  release: Text,
  chain: [Text],
  figure: Text,
  source: Text?,
) -> Bool {
  if not choice.is_nearest(state, release, chain, figure, none) { return source is none }
  is_nearest(state, release, chain, figure, source)
}

// Returns the stopgap for a figure that has no current picture along the chain.
pub fn choose(
  state: State,
  edit memo: Memo,
  release: Text,
  chain: [Text],
  figure: Text,
) -> Stopgap? {
  proved require is_true(memo, state, release)
  proved require choice.is_nearest(state, release, chain, figure, none)
  claim is_true(memo, state, release)
  claim is_source(state, release, chain, figure, result?.choice.language)
  claim if result is some(stopgap) {
    stopgap.is_stored(state, release, figure)
      and wins(state, release, stopgap.choice.language, figure, stopgap.choice.taken_in)
  }

  // A builder is always told of some old wording, and is never given any that this release bars.
  claim if result is some(stopgap) { stopgap.changes.size > 0 }
  claim if result is some(stopgap)
      and state.has_ordered_releases()
      and state.has_dated_pictures()
      and state.releases.row(release) is not none {
    every shown in stopgap.choice.picture.wording {
      state.bars.row((release, shown.id)) is none
        or state.messages.row((release, stopgap.choice.language, shown.id)) == some(shown.text)
    }
  }

  // Nor any that was barred since the picture was taken.
  claim if result is some(stopgap) {
    every by: Text {
      if position_of(state, stopgap.choice.taken_in)
          < position_of(state, by)
          <= position_of(state, release) {
        every id in stopgap.changes { state.bars.row((by, id)) is none }
      }
    }
  }

  for at, language in chain {
    invariant is_true(memo, state, release)
    invariant every nearer in 0..at { not has_qualified(state, release, chain[nearer], figure) }

    if choose_in_language(state, edit memo, release, language, figure) is some(stopgap) {
      return stopgap
    }
  }

  none
}

// Adding a release changes neither which language supplies another's stopgap, nor which picture.
pub proof fn outlast_new_release(was: State, now: State, release: Text) {
  require now.only_adds_releases_to(was), was.releases.has(release)
  claim every chain: List<Text>, figure: Text, source: Text? {
    if is_source(was, release, chain, figure, source) {
      is_source(now, release, chain, figure, source)
    }
  }

  claim every language: Text, figure: Text, taken_in: Text {
    if wins(was, release, language, figure, taken_in) {
      wins(now, release, language, figure, taken_in)
    }
  }

  prove every language: Text, figure: Text, taken_in: Text {
    qualifies(now, release, language, figure, taken_in)
      == qualifies(was, release, language, figure, taken_in)
  }

  prove every language: Text, figure: Text {
    choice.has_current(now, release, language, figure)
      == choice.has_current(was, release, language, figure)
  }
}
