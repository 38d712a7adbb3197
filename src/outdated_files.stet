// Recognizes a stored file that's sent again, for a release in which it's outdated. Saving it would
// make it current there, since an upload is taken to show that release's wording.
import ./choice
import ./pictures { Address }
import ./state { State }

// Whether the team has these bytes stored for the figure, from any release.
pub spec fn has_copy(state: State, address: Address, sha256: Text) -> Bool {
  any taken_in: Text {
    state.pictures.row((address.language, address.figure, taken_in))?.file.sha256 == sha256
  }
}

pub spec fn has_current_copy(state: State, address: Address, sha256: Text) -> Bool {
  Address { release, language, figure } = address
  any taken_in: Text {
    state.pictures.row((language, figure, taken_in))?.file.sha256 == sha256
      and choice.is_current_at(state, release, language, figure, taken_in)
  }
}

// Whether the team has these bytes stored for the figure, but no copy is current in the release.
pub fn is_outdated(state: State, address: Address, sha256: Text) -> Bool {
  claim result
    == (has_copy(state, address, sha256) and not has_current_copy(state, address, sha256))

  Address { release, language, figure } = address
  var is_stored = false
  candidates = choice.candidates(state, release, language, figure)
  for at, candidate in candidates {
    invariant is_stored == any i in 0..at { candidates[i].choice.picture.file.sha256 == sha256 }
    invariant every i in 0..at {
      candidates[i].choice.picture.file.sha256 != sha256
        or not choice.is_current_at(state, release, language, figure, candidates[i].choice.taken_in)
    }

    if candidate.choice.picture.file.sha256 != sha256 { continue }
    if candidate.is_current(state, release) { return false }
    is_stored = true
  }

  is_stored
}
