// Which picture a manual gets.
import ./state { Picture, State }

// A picture, with the language that it's really in and the release that it was taken in.
pub data Choice { language: Text, taken_in: Text, picture: Picture }

spec fn shows(picture: Picture, id: Text) -> Bool {
  any shown in picture.wording { shown.id == id }
}

// Whether, in this release, the team's picture from `later` supersedes its one from `taken_in`. It
// needn't be current to show that the screen has gained a message.
pub spec fn supersedes(
  state: State,
  release: Text,
  language: Text,
  figure: Text,
  later: Text,
  taken_in: Text,
) -> Bool {
  position_of(state, taken_in) < position_of(state, later) <= position_of(state, release)
    and state.pictures.row((language, figure, taken_in)) is some(picture)
    and state.pictures.row((language, figure, later)) is some(retake)
    and any shown in retake.wording { not shows(picture, shown.id) }
}

// Whether the team has a picture from `taken_in` that has this release's wording, and that nothing
// supersedes.
pub spec fn is_current_at(
  state: State,
  release: Text,
  language: Text,
  figure: Text,
  taken_in: Text,
) -> Bool {
  state.pictures.row((language, figure, taken_in)) is some(picture)
    and state.has_wording(release, language, picture.wording)
    and every later: Text {
      not supersedes(state, release, language, figure, later, taken_in)
    }
}

// Whether this language has a picture of the figure that's current in the release.
pub spec fn has_current(state: State, release: Text, language: Text, figure: Text) -> Bool {
  any taken_in: Text { is_current_at(state, release, language, figure, taken_in) }
}

// Whether `source` is the first language of the chain that has a current picture of the figure.
// It's none if there's no such language.
pub spec fn is_nearest(
  state: State,
  release: Text,
  chain: [Text],
  figure: Text,
  source: Text?,
) -> Bool {
  language = source else return every tag in chain { not has_current(state, release, tag, figure) }
  has_current(state, release, language, figure) and any at in 0..chain.size {
    chain[at] == language
      and every nearer in 0..at { not has_current(state, release, chain[nearer], figure) }
  }
}

// Whether this is what the team of its language stored for the figure, and is current.
pub spec fn Choice.is_right_for(self, state: State, release: Text, figure: Text) -> Bool {
  state.pictures.row((@language, figure, @taken_in)) == some(@picture)
    and is_current_at(state, release, @language, figure, @taken_in)
}

spec fn position_of(state: State, release: Text) -> Int {
  state.releases.row(release)?.position else 0
}

// Whether the release would rather have a picture that was taken in `a` than one from `b`. It wants
// its own, then earlier releases' from the newest, then later ones' from the oldest.
spec fn prefers(state: State, release: Text, a: Text, b: Text) -> Bool {
  (own, first, second) = (position_of(state, release), position_of(state, a), position_of(state, b))
  if first <= own { second > own or second < first } else { second > first }
}

// Whether no current picture that this language has of the figure is preferred to `taken_in`'s.
pub spec fn is_preferred(
  state: State,
  release: Text,
  language: Text,
  figure: Text,
  taken_in: Text,
) -> Bool {
  every other: Text {
    if is_current_at(state, release, language, figure, other) {
      not prefers(state, release, other, taken_in)
    }
  }
}

// Whether this is the picture that a manual with this chain should get.
pub spec fn Choice.is_best(self, state: State, release: Text, chain: [Text], figure: Text) -> Bool {
  @is_right_for(state, release, figure)
    and is_nearest(state, release, chain, figure, @language)
    and is_preferred(state, release, @language, figure, @taken_in)
}

pub fn is_current(state: State, release: Text, language: Text, picture: Picture) -> Bool {
  claim result == state.has_wording(release, language, picture.wording)

  for shown in picture.wording {
    if state.messages.get((release, language, shown.id)) != some(shown.text) { return false }
  }

  true
}

fn position(state: State, release: Text) -> Size {
  claim result == position_of(state, release)

  state.releases.get(release)?.position else panic("a release is never removed")
}

// Returns a language's pictures of a figure, whether or not they're current, in the order that the
// release prefers them: its own, then earlier releases' from the newest, then later ones'.
pub fn candidates(state: State, release: Text, language: Text, figure: Text) -> List<Choice> {
  claim every choice in result {
    choice.language == language
      and state.pictures.row((language, figure, choice.taken_in)) == some(choice.picture)
  }

  claim every taken_in: Text {
    if state.pictures.row((language, figure, taken_in)) is not none {
      any choice in result { choice.taken_in == taken_in }
    }
  }

  claim every j in 0..result.size {
    every i in 0..j {
      not prefers(state, release, result[j].taken_in, result[i].taken_in)
    }
  }

  wanted = position(state, release)
  rows = state.pictures.all().under((language, figure)).to_list()
  var choices = rows.map((((_, _, taken_in), picture)) => Choice { language, taken_in, picture })
  choices.sort_by(choice => {
    taken = position(state, choice.taken_in)
    (taken > wanted, (taken - wanted).abs())
  })

  choices
}

pub fn choose_in_language(state: State, release: Text, language: Text, figure: Text) -> Choice? {
  claim (result is not none) == has_current(state, release, language, figure)
  claim if result is some(choice) {
    choice.language == language and choice.is_right_for(state, release, figure)
  }

  claim if result is some(choice) {
    is_preferred(state, release, language, figure, choice.taken_in)
  }

  choices = candidates(state, release, language, figure)
  for at, choice in choices {
    invariant every i in 0..at {
      not state.has_wording(release, language, choices[i].picture.wording)
    }

    if is_current(state, release, language, choice.picture) { return choice }
  }

  none
}

// Returns a current picture from the first language of the chain that has one. Each is judged by
// the table of its own language.
pub fn choose(state: State, release: Text, chain: [Text], figure: Text) -> Choice? {
  claim if result is some(choice) { choice.is_right_for(state, release, figure) }
  claim if result is some(choice) {
    any at in 0..chain.size {
      chain[at] == choice.language
        and every nearer in 0..at { not has_current(state, release, chain[nearer], figure) }
    }
  }

  claim if result is some(choice) {
    is_preferred(state, release, choice.language, figure, choice.taken_in)
  }

  claim if result is none {
    every language in chain { not has_current(state, release, language, figure) }
  }

  for language in chain {
    if choose_in_language(state, release, language, figure) is some(choice) { return choice }
  }

  none
}
