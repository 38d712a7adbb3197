// Finds, for each picture in a list, the first one before it that shows a message which it doesn't.
// A figure may have a picture from each of 1,000 releases, which is too many to compare in pairs.
import ./choice { Choice, shows, shows_more }
import ./state { Picture }

// A message, and the index of the first picture that shows it.
data Sighting { id: Text, at: Size }

// Whether `found` is the first picture before `at` that shows more than that one, if there's any.
pub spec fn is_first_with_more(found: Size?, choices: [Choice], at: Int) -> Bool {
  0 <= at < choices.size
    and (if found is some(first) {
      first < at and shows_more(choices[first].picture, choices[at].picture)
    })
    and every i in 0..(found else at) { not shows_more(choices[i].picture, choices[at].picture) }
}

spec fn is_sighted(picture: Picture, sightings: [Sighting], by: Int) -> Bool {
  every shown in picture.wording {
    any sighting in sightings { sighting.id == shown.id and sighting.at <= by }
  }
}

// Whether these are true, in order, and all of pictures before `end`.
spec fn are_sound(sightings: [Sighting], choices: [Choice], end: Int) -> Bool {
  end <= choices.size
    and (every sighting in sightings {
      sighting.at < end and shows(choices[sighting.at].picture, sighting.id)
    })
    and every j in 0..sightings.size {
      every i in 0..j { sightings[i].at <= sightings[j].at }
    }
}

pub fn first_with_more(choices: [Choice]) -> List<Size?> {
  claim result.size == choices.size
  claim every at in 0..choices.size { is_first_with_more(result[at], choices, at) }

  var found = List<Size?>(), sightings = List<Sighting>(), seen = Set<Text>()
  for at, choice in choices {
    invariant found.size == at
    invariant are_sound(sightings, choices, at)

    // Each message of an earlier picture was sighted in that one or before it.
    invariant every i in 0..at { is_sighted(choices[i].picture, sightings, i) }
    invariant every id: Text {
      if seen.has(id) {
        any sighting in sightings { sighting.id == id }
      }
    }

    found.push(first_lacked(sightings, choice.picture))
    for done, shown in choice.picture.wording {
      invariant are_sound(sightings, choices, at + 1)
      invariant every i in 0..at { is_sighted(choices[i].picture, sightings, i) }
      invariant every id: Text {
        if seen.has(id) {
          any sighting in sightings { sighting.id == id }
        }
      }

      invariant every i in 0..done { seen.has(choice.picture.wording[i].id) }

      if seen.add(shown.id) { sightings.push(Sighting { id: shown.id, at }) }
    }
  }

  found
}

// No two sightings have the same id, so this passes at most as many as the picture has messages.
fn first_lacked(sightings: [Sighting], picture: Picture) -> Size? {
  claim if result is some(first) {
    any j in 0..sightings.size {
      sightings[j].at == first
        and not shows(picture, sightings[j].id)
        and every i in 0..j { shows(picture, sightings[i].id) }
    }
  } else {
    every sighting in sightings { shows(picture, sighting.id) }
  }

  ids = Set.of(picture.wording.map(shown => shown.id[..]))
  sightings.first_where(sighting => not ids.has(sighting.id))?.at
}
