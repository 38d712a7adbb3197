// A picture's changes in a release, which are the messages that it shows whose text there is
// different or missing.
import ./choice { Choice }
import ./state { Message, Picture, State }

pub spec fn differs(state: State, release: Text, language: Text, shown: Message) -> Bool {
  state.messages.row((release, language, shown.id)) != some(shown.text)
}

pub fn is_changed(state: State, release: Text, language: Text, shown: Message) -> Bool {
  claim result == differs(state, release, language, shown)

  state.messages.get((release, language, shown.id)) != some(shown.text)
}

pub spec fn count_changes(state: State, release: Text, language: Text, wording: [Message]) -> Int {
  wording.count(shown => differs(state, release, language, shown))
}

// Whether these are just the picture's changes, in order.
pub spec fn are_changes(
  ids: [Text],
  state: State,
  release: Text,
  language: Text,
  picture: Picture,
) -> Bool {
  ids.is_sorted()
    and ids.size == count_changes(state, release, language, picture.wording)
    and every id: Text {
      ids.has(id) == any shown in picture.wording {
        shown.id == id and differs(state, release, language, shown)
      }
    }
}

pub fn changes_of(state: State, release: Text, chosen: Choice) -> List<Text> {
  claim are_changes(result, state, release, chosen.language, chosen.picture)

  var ids = List<Text>()
  for at, shown in chosen.picture.wording {
    invariant ids.size
      == count_changes(state, release, chosen.language, chosen.picture.wording[..at])
    invariant every id: Text {
      ids.has(id) == any i in 0..at {
        chosen.picture.wording[i].id == id
          and differs(state, release, chosen.language, chosen.picture.wording[i])
      }
    }

    if is_changed(state, release, chosen.language, shown) { ids.push(shown.id) }
  }

  ids.sort()
  ids
}
