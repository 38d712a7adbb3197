import ./state { Picture }

test "a team has room for a file up to its quota, less the picture that it replaces" {
  var state = State {}
  for language in ["de", "fr"] {
    picture = Picture { wording: [], file: attachments.fake_file("old"), media_type: "image/png" }
    state.pictures.put((language, "menu", "46"), picture)
  }

  file = attachments.fake_file("newer")
  for (release, bytes, files, status) in [
    ("47", 8, 2, 200),
    ("47", 7, 2, 403),
    ("47", 8, 1, 507),
    ("46", 5, 1, 200),
    ("46", 4, 1, 403),
  ] {
    limits = attachments.Options { max_bytes_per_owner: bytes, max_files_per_owner: files }
    var refusal = 200
    address = Address { release, language: "de", figure: "menu" }
    require_room(state, address, file, 3, limits) catch e { refusal = e.status }
    expect refusal == status
  }
}
