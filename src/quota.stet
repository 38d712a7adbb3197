// How much a team may store.
import error
import server/attachments
import ./pictures { Address }
import ./state { State }

// A file's owner is its language's team.
pub const per_team = attachments.Options { max_bytes_per_owner: 16 << 30 }

// Fails as saving the file would if its team is out of room. The library only tests that for a file
// that's kept, but every other refusal has to come before an outdated file's.
pub fn require_room(
  state: State,
  address: Address,
  file: attachments.File,
  bytes_used: Size,
  limits: attachments.Options,
) {
  replaced = state.pictures.get(address.key())?.file.blob.size
  growth = file.blob.size - (replaced else 0)
  if growth > 0 and bytes_used + growth > limits.max_bytes_per_owner {
    fail error.forbidden(code: "over_quota")
  }

  if replaced is none
      and state.pictures.count_under(address.language) >= limits.max_files_per_owner {
    fail error.new(507, code: "too_many_files")
  }
}
