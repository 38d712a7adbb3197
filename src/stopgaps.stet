// Which outdated picture may fill a hole in a manual.
import ./bars { BarCache }
import ./changes { are_changes, changes_of, count_changes }
import ./choice { Choice, position, position_of }
import ./state { State }

pub data Stopgap { choice: Choice, changes: List<Text> }

// Whether the team has a picture from `taken_in` that's from this release or an earlier one, and is
// neither superseded nor barred.
spec fn qualifies(
  state: State,
  release: Text,
  language: Text,
  figure: Text,
  taken_in: Text,
) -> Bool {
  state.pictures.row((language, figure, taken_in)) is some(picture)
    and position_of(state, taken_in) <= position_of(state, release)
    and (every later: Text {
      not choice.supersedes(state, release, language, figure, later, taken_in)
    })
    and every by: Text {
      not bars.is_barred_by(state, release, language, by, taken_in, picture)
    }
}

spec fn has_qualified(state: State, release: Text, language: Text, figure: Text) -> Bool {
  any taken_in: Text { qualifies(state, release, language, figure, taken_in) }
}

// Whether the picture from `a` has fewer changes than the one from `b`, or as many and is later.
spec fn beats(state: State, release: Text, language: Text, figure: Text, a: Text, b: Text) -> Bool {
  first = state.pictures.row((language, figure, a)) else return false
  second = state.pictures.row((language, figure, b)) else return false
  lead = count_changes(state, release, language, second.wording)
    - count_changes(state, release, language, first.wording)
  lead > 0 or (lead == 0 and position_of(state, a) > position_of(state, b))
}

// Whether the picture from `taken_in` qualifies, and none of its language's that does beats it.
pub spec fn wins(
  state: State,
  release: Text,
  language: Text,
  figure: Text,
  taken_in: Text,
) -> Bool {
  qualifies(state, release, language, figure, taken_in) and every other: Text {
    if qualifies(state, release, language, figure, other) {
      not beats(state, release, language, figure, other, taken_in)
    }
  }
}

// Whether `source` is the first language of the chain that has a picture which qualifies. It's none
// if there's no such language.
spec fn is_nearest(
  state: State,
  release: Text,
  chain: [Text],
  figure: Text,
  source: Text?,
) -> Bool {
  language = source
    else return every tag in chain { not has_qualified(state, release, tag, figure) }
  has_qualified(state, release, language, figure) and any at in 0..chain.size {
    chain[at] == language
      and every nearer in 0..at { not has_qualified(state, release, chain[nearer], figure) }
  }
}

// Whether this is what the team of its language stored for the figure, with its true changes.
pub spec fn Stopgap.is_stored(self, state: State, release: Text, figure: Text) -> Bool {
  state.pictures.row((@choice.language, figure, @choice.taken_in)) == some(@choice.picture)
    and are_changes(@changes, state, release, @choice.language, @choice.picture)
}

fn choose_in_language(
  state: State,
  edit cache: BarCache,
  release: Text,
  language: Text,
  figure: Text,
) -> Stopgap? {
  proved require cache.is_valid(state, release)
  claim cache.is_valid(state, release)
  claim (result is not none) == has_qualified(state, release, language, figure)
  claim if result is some(stopgap) {
    stopgap.choice.language == language
      and stopgap.is_stored(state, release, figure)
      and wins(state, release, language, figure, stopgap.choice.taken_in)
  }

  var best: Stopgap? = none
  found = choice.candidates(state, release, language, figure)
  for at, candidate in found {
    invariant if best is some(leader) {
      leader.is_stored(state, release, figure)
        and leader.choice.language == language
        and qualifies(state, release, language, figure, leader.choice.taken_in)
        and any i in 0..at { found[i].choice.taken_in == leader.choice.taken_in }
    }

    invariant every i in 0..at {
      if qualifies(state, release, language, figure, found[i].choice.taken_in) {
        best is some(leader)
          and not beats(
            state,
            release,
            language,
            figure,
            found[i].choice.taken_in,
            leader.choice.taken_in,
          )
      }
    }

    is_later = position(state, candidate.choice.taken_in) > position(state, release)
    if is_later or candidate.superseded_by is not none { continue }

    // The latest release comes first, so it wins a tie.
    changes = changes_of(state, release, candidate.choice)
    if best is some(leader) and leader.changes.size <= changes.size { continue }
    if bars.barred_by(state, edit cache, release, candidate.choice) is none {
      best = Stopgap { choice: candidate.choice, changes }
    }
  }

  best
}

// Whether `source` is the language of the figure's stopgap. It's none if there's no stopgap, as
// when something along the chain is current.
pub spec fn is_source(
  state: State,
  release: Text,
  chain: [Text],
  figure: Text,
  source: Text?,
) -> Bool {
  if not choice.is_nearest(state, release, chain, figure, none) { return source is none }
  is_nearest(state, release, chain, figure, source)
}

// Returns the stopgap for a figure that has no current picture along the chain.
pub fn choose(
  state: State,
  edit cache: BarCache,
  release: Text,
  chain: [Text],
  figure: Text,
) -> Stopgap? {
  proved require cache.is_valid(state, release)
  proved require choice.is_nearest(state, release, chain, figure, none)
  claim cache.is_valid(state, release)
  claim is_source(state, release, chain, figure, result?.choice.language)
  claim if result is some(stopgap) {
    stopgap.is_stored(state, release, figure)
      and wins(state, release, stopgap.choice.language, figure, stopgap.choice.taken_in)
  }

  // A builder is always told of some old wording, and is never given any that this release bars.
  claim if result is some(stopgap) { stopgap.changes.size > 0 }
  claim if result is some(stopgap)
      and state.has_ordered_releases()
      and state.has_dated_pictures()
      and state.releases.row(release) is not none {
    every shown in stopgap.choice.picture.wording {
      state.bars.row((release, shown.id)) is none
        or state.messages.row((release, stopgap.choice.language, shown.id)) == some(shown.text)
    }
  }

  // Nor any that was barred since the picture was taken.
  claim if result is some(stopgap) {
    every by: Text {
      if position_of(state, stopgap.choice.taken_in)
          < position_of(state, by)
          <= position_of(state, release) {
        every id in stopgap.changes { state.bars.row((by, id)) is none }
      }
    }
  }

  for at, language in chain {
    invariant cache.is_valid(state, release)
    invariant every nearer in 0..at { not has_qualified(state, release, chain[nearer], figure) }

    if choose_in_language(state, edit cache, release, language, figure) is some(stopgap) {
      return stopgap
    }
  }

  none
}

// Adding a release changes neither which language supplies another's stopgap, nor which picture.
pub proof fn outlast_new_release(was: State, now: State, release: Text) {
  require now.only_adds_releases_to(was), was.releases.has(release)
  claim every chain: List<Text>, figure: Text, source: Text? {
    if is_source(was, release, chain, figure, source) {
      is_source(now, release, chain, figure, source)
    }
  }

  claim every language: Text, figure: Text, taken_in: Text {
    if wins(was, release, language, figure, taken_in) {
      wins(now, release, language, figure, taken_in)
    }
  }

  prove every language: Text, figure: Text, taken_in: Text {
    qualifies(now, release, language, figure, taken_in)
      == qualifies(was, release, language, figure, taken_in)
  }

  prove every language: Text, figure: Text {
    choice.has_current(now, release, language, figure)
      == choice.has_current(was, release, language, figure)
  }
}
