// Which picture a manual gets.
import ./sightings
import ./state { Picture, State }

// A picture, with the language that it's really in and the release that it was taken in.
pub data Choice { language: Text, taken_in: Text, picture: Picture }

pub spec fn shows(picture: Picture, id: Text) -> Bool {
  any shown in picture.wording { shown.id == id }
}

pub spec fn shows_more(picture: Picture, than: Picture) -> Bool {
  any shown in picture.wording { not shows(than, shown.id) }
}

// Whether, in this release, the team's picture from `later` supersedes its one from `taken_in`. It
// needn't be current to show that the screen has gained a message.
pub spec fn supersedes(
  state: State,
  release: Text,
  language: Text,
  figure: Text,
  later: Text,
  taken_in: Text,
) -> Bool {
  position_of(state, taken_in) < position_of(state, later) <= position_of(state, release)
    and state.pictures.row((language, figure, taken_in)) is some(picture)
    and state.pictures.row((language, figure, later)) is some(retake)
    and shows_more(retake, picture)
}

// Whether the team has a picture from `taken_in` that has this release's wording, and that nothing
// supersedes.
pub spec fn is_current_at(
  state: State,
  release: Text,
  language: Text,
  figure: Text,
  taken_in: Text,
) -> Bool {
  state.pictures.row((language, figure, taken_in)) is some(picture)
    and state.has_wording(release, language, picture.wording)
    and every later: Text {
      not supersedes(state, release, language, figure, later, taken_in)
    }
}

// Whether this language has a picture of the figure that's current in the release.
pub spec fn has_current(state: State, release: Text, language: Text, figure: Text) -> Bool {
  any taken_in: Text { is_current_at(state, release, language, figure, taken_in) }
}

// Whether `source` is the first language of the chain that has a current picture of the figure.
// It's none if there's no such language.
pub spec fn is_nearest(
  state: State,
  release: Text,
  chain: [Text],
  figure: Text,
  source: Text?,
) -> Bool {
  language = source else return every tag in chain { not has_current(state, release, tag, figure) }
  has_current(state, release, language, figure) and any at in 0..chain.size {
    chain[at] == language
      and every nearer in 0..at { not has_current(state, release, chain[nearer], figure) }
  }
}

// Whether this is what the team of its language stored for the figure, and is current.
pub spec fn Choice.is_right_for(self, state: State, release: Text, figure: Text) -> Bool {
  state.pictures.row((@language, figure, @taken_in)) == some(@picture)
    and is_current_at(state, release, @language, figure, @taken_in)
}

pub spec fn position_of(state: State, release: Text) -> Int {
  state.releases.row(release)?.position else 0
}

// Whether the release would rather have a picture that was taken in `a` than one from `b`. It wants
// its own, then earlier releases' from the newest, then later ones' from the oldest.
spec fn prefers(state: State, release: Text, a: Text, b: Text) -> Bool {
  (own, first, second) = (position_of(state, release), position_of(state, a), position_of(state, b))
  if first <= own { second > own or second < first } else { second > first }
}

// Whether no current picture that this language has of the figure is preferred to `taken_in`'s.
pub spec fn is_preferred(
  state: State,
  release: Text,
  language: Text,
  figure: Text,
  taken_in: Text,
) -> Bool {
  every other: Text {
    if is_current_at(state, release, language, figure, other) {
      not prefers(state, release, other, taken_in)
    }
  }
}

// Whether this is the picture that a manual with this chain should get.
pub spec fn Choice.is_best(self, state: State, release: Text, chain: [Text], figure: Text) -> Bool {
  @is_right_for(state, release, figure)
    and is_nearest(state, release, chain, figure, @language)
    and is_preferred(state, release, @language, figure, @taken_in)
}

pub fn position(state: State, release: Text) -> Size {
  claim result == position_of(state, release)

  state.releases.get(release)?.position else panic("a release is never removed")
}

// Whether these are just the language's pictures of the figure, with the preferred ones first.
spec fn is_ranking(
  choices: [Choice],
  state: State,
  release: Text,
  language: Text,
  figure: Text,
) -> Bool {
  (every choice in choices {
    choice.language == language
      and state.pictures.row((language, figure, choice.taken_in)) == some(choice.picture)
  })
    and (every taken_in: Text {
      if state.pictures.row((language, figure, taken_in)) is not none {
        any choice in choices { choice.taken_in == taken_in }
      }
    })
    and every j in 0..choices.size {
      every i in 0..j {
        not prefers(state, release, choices[j].taken_in, choices[i].taken_in)
      }
    }
}

// Returns a language's pictures of a figure, whether or not they're current, in the order that the
// release prefers them: its own, then earlier releases' from the newest, then later ones'.
fn ranked_pictures(state: State, release: Text, language: Text, figure: Text) -> List<Choice> {
  claim is_ranking(result, state, release, language, figure)

  wanted = position(state, release)
  rows = state.pictures.all().under((language, figure)).to_list()
  var choices = List<Choice>()
  for ((_, _, taken_in), picture) in take rows {  // `map` would copy each picture.
    choices.push(Choice { language, taken_in, picture })
  }

  choices.sort_by(choice => {
    taken = position(state, choice.taken_in)
    (taken > wanted, (taken - wanted).abs())
  })

  choices
}

// Whether `latest` is the latest release whose picture supersedes the one from `taken_in`. It's
// none if no picture does.
pub spec fn is_superseded_by(
  state: State,
  release: Text,
  language: Text,
  figure: Text,
  taken_in: Text,
  latest: Text?,
) -> Bool {
  (if latest is some(later) {
    supersedes(state, release, language, figure, later, taken_in)
  })
    and every other: Text {
      if supersedes(state, release, language, figure, other, taken_in) {
        latest is some(later) and position_of(state, other) <= position_of(state, later)
      }
    }
}

pub data Candidate { choice: Choice, superseded_by: Text? }

// Returns the pictures of `ranked_pictures`, each with the latest release that supersedes it.
pub fn candidates(state: State, release: Text, language: Text, figure: Text) -> List<Candidate> {
  claim every candidate in result {
    candidate.choice.language == language
      and state.pictures.row((language, figure, candidate.choice.taken_in))
        == some(candidate.choice.picture)
      and is_superseded_by(
        state, release, language, figure, candidate.choice.taken_in, candidate.superseded_by,
      )
  }

  claim every taken_in: Text {
    if state.pictures.row((language, figure, taken_in)) is not none {
      any candidate in result { candidate.choice.taken_in == taken_in }
    }
  }

  claim every j in 0..result.size {
    every i in 0..j {
      not prefers(state, release, result[j].choice.taken_in, result[i].choice.taken_in)
    }
  }

  ranked = ranked_pictures(state, release, language, figure)
  latest = superseders(state, release, language, figure, ranked)
  var found = List<Candidate>()
  for at, choice in take ranked { found.push(Candidate { choice, superseded_by: latest[at] }) }
  found
}

// Only a picture that's ranked ahead of another can supersede it, and the latest is ranked first.
fn superseders(
  state: State,
  release: Text,
  language: Text,
  figure: Text,
  ranked: [Choice],
) -> List<Text?> {
  proved require is_ranking(ranked, state, release, language, figure)
  claim result.size == ranked.size
  claim every at in 0..ranked.size {
    is_superseded_by(state, release, language, figure, ranked[at].taken_in, result[at])
  }

  firsts = sightings.first_with_more(ranked)
  List.filled_by(ranked.size, at => {
    other = ranked[try firsts[at]].taken_in
    if position(state, other) > position(state, ranked[at].taken_in) { some(other) } else { none }
  })
}

pub fn Candidate.is_current(self, state: State, release: Text) -> Bool {
  claim result
    == (@superseded_by is none
      and state.has_wording(release, @choice.language, @choice.picture.wording))

  if @superseded_by is not none { return false }
  for shown in @choice.picture.wording {
    if state.messages.get((release, @choice.language, shown.id)) != some(shown.text) {
      return false
    }
  }

  true
}

pub fn choose_in_language(state: State, release: Text, language: Text, figure: Text) -> Choice? {
  claim (result is not none) == has_current(state, release, language, figure)
  claim if result is some(choice) {
    choice.language == language and choice.is_right_for(state, release, figure)
  }

  claim if result is some(choice) {
    is_preferred(state, release, language, figure, choice.taken_in)
  }

  found = candidates(state, release, language, figure)
  for at, candidate in found {
    invariant every i in 0..at {
      not is_current_at(state, release, language, figure, found[i].choice.taken_in)
    }

    if candidate.is_current(state, release) { return candidate.choice }
  }

  none
}

// Returns a current picture from the first language of the chain that has one. Each is judged by
// the table of its own language.
pub fn choose(state: State, release: Text, chain: [Text], figure: Text) -> Choice? {
  claim if result is some(choice) { choice.is_best(state, release, chain, figure) }
  claim if result is none { is_nearest(state, release, chain, figure, none) }

  for language in chain {
    if choose_in_language(state, release, language, figure) is some(choice) { return choice }
  }

  none
}
