import server/scenarios { TestClient }
import ./main
import ./scenes { add_language, log_in, post_language }

with scenarios

fn with_admin(scene: fn(TestClient)) {
  scenarios.run(main.main, settings: scenes.admin_settings, () => scene(log_in("admin")))
}

test "a language that names no fallback gets the nearest base that exists" {
  with_admin(admin => {
    for tag in ["sr", "sr-Latn", "as", "de-1996"] { add_language(admin, tag) }
    for (tag, chain) in [
      ("sr-Latn-RS", `["sr-Latn-RS","sr-Latn","sr"]`),
      ("sr-Cyrl-RS", `["sr-Cyrl-RS","sr"]`),
      ("ast", `["ast"]`),
      ("ast-ES", `["ast-ES","ast"]`),
      ("de-1996abc", `["de-1996abc"]`),
      ("de-CH-1996", `["de-CH-1996"]`),
    ] {
      expect post_language(admin, tag).json_at("chain") == chain
    }
  })
}

test "a fallback that's named is used in place of the base, and null names none" {
  with_admin(admin => {
    for tag in ["en", "es"] { add_language(admin, tag) }
    expect post_language(admin, "es-US", "en").json_at("chain") == `["es-US","en"]`
    expect post_language(admin, "es-AR", "gl").text_at("error") == "unknown_fallback"
    expect post_language(admin, "es-AR", "es-AR").text_at("error") == "loop"
    mexican = admin.post("/languages", `{"tag":"es-MX","name":"Mexican","fallback":null}`)
    expect mexican.json_at("chain") == `["es-MX","es"]`
  })
}
