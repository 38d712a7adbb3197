// Which outdated picture may fill a hole in a manual.
import ./choice { Choice, position }
import ./state { Message, State }

fn is_changed(state: State, release: Text, language: Text, shown: Message) -> Bool {
  state.messages.get((release, language, shown.id)) != some(shown.text)
}

// Of the releases that list a message, up to the requested one: the latest, and the latest whose
// text for it differs from that one's. No picture can agree with both, so the rest don't matter.
pub data Listers { latest: Text, other: Text? }

fn find_listers(state: State, release: Text, language: Text, id: Text) -> Listers? {
  wanted = position(state, release)
  var names = state.bars
    .all_with_key(it => it.message, id)
    .keys()
    .map(((name, _)) => name)
    .filter(name => position(state, name) <= wanted)
  names.sort_by(name => -position(state, name))
  latest = try names.first()
  text = state.messages.get((latest, language, id))
  other = names.first_where(name => state.messages.get((name, language, id)) != text)
  Listers { latest, other }
}

// What one read has found out about its release's bars, by language and message. It may ask about
// a message for thousands of pictures, and 1,000 releases may list it.
pub type Memo = Map<(Text, Text), Listers?>

// Returns the latest release, up to this one, that lists the message and doesn't word it as shown.
fn latest_against(
  state: State,
  edit memo: Memo,
  release: Text,
  language: Text,
  shown: Message,
) -> Text? {
  if state.bars.count_by(it => it.message, shown.id) == 0 { return none }
  listers = try memo.get_or_insert_by((language, shown.id), () => {
    find_listers(state, release, language, shown.id)
  })

  if is_changed(state, listers.latest, language, shown) { listers.latest } else { listers.other }
}

// Returns the latest release that bars the picture in this one.
pub fn barred_by(state: State, edit memo: Memo, release: Text, chosen: Choice) -> Text? {
  var latest: Text? = none
  for shown in chosen.picture.wording {
    by = latest_against(state, edit memo, release, chosen.language, shown) else continue
    if position(state, by) >= position(state, latest else chosen.taken_in)
        and is_changed(state, release, chosen.language, shown) {
      latest = by
    }
  }

  latest
}

fn changes_of(state: State, release: Text, chosen: Choice) -> List<Text> {
  var ids = List<Text>()
  for shown in chosen.picture.wording {
    if is_changed(state, release, chosen.language, shown) { ids.push(shown.id) }
  }

  ids.sort()
  ids
}

pub data Stopgap { choice: Choice, changes: List<Text> }

fn choose_in_language(
  state: State,
  edit memo: Memo,
  release: Text,
  language: Text,
  figure: Text,
) -> Stopgap? {
  var best: Stopgap? = none
  for candidate in choice.candidates(state, release, language, figure) {
    is_later = position(state, candidate.choice.taken_in) > position(state, release)
    if is_later or candidate.superseded_by is not none { continue }

    // The latest release comes first, so it wins a tie.
    changes = changes_of(state, release, candidate.choice)
    if best is some(leader) and leader.changes.size <= changes.size { continue }
    if barred_by(state, edit memo, release, candidate.choice) is none {
      best = Stopgap { choice: candidate.choice, changes }
    }
  }

  best
}

// Returns the stopgap for a figure that has no current picture along the chain.
pub fn choose(
  state: State,
  edit memo: Memo,
  release: Text,
  chain: [Text],
  figure: Text,
) -> Stopgap? {
  for language in chain {
    if choose_in_language(state, edit memo, release, language, figure) is some(stopgap) {
      return stopgap
    }
  }

  none
}
