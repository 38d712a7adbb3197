import server/scenarios { TestClient, anonymous }
import ./main
import ./scenes { add_language, log_in, post_language, set_fallback }

with scenarios

fn with_admin(scene: fn(TestClient)) {
  scenarios.run(main.main, settings: scenes.admin_settings, () => scene(log_in("admin")))
}

test "a language that names no fallback gets the nearest base that exists" {
  with_admin(admin => {
    for tag in ["sr", "sr-Latn", "as", "de-1996"] { add_language(admin, tag) }
    for (tag, expected) in [
      ("sr-Latn-RS", `["sr-Latn-RS","sr-Latn","sr"]`),
      ("sr-Cyrl-RS", `["sr-Cyrl-RS","sr"]`),
      ("ast", `["ast"]`),
      ("ast-ES", `["ast-ES","ast"]`),
      ("de-1996abc", `["de-1996abc"]`),
      ("de-CH-1996", `["de-CH-1996"]`),
    ] {
      expect post_language(admin, tag).json_at("chain") == expected
    }
  })
}

test "a fallback that's named is used in place of the base, and null names none" {
  with_admin(admin => {
    for tag in ["en", "es"] { add_language(admin, tag) }
    expect post_language(admin, "es-US", "en").json_at("chain") == `["es-US","en"]`
    expect post_language(admin, "es-AR", "gl").text_at("error") == "unknown_fallback"
    expect post_language(admin, "es-AR", "es-AR").text_at("error") == "loop"
    mexican = admin.post("/languages", `{"tag":"es-MX","name":"Mexican","fallback":null}`)
    expect mexican.json_at("chain") == `["es-MX","es"]`
  })
}

fn chain(tag: Str) -> Text {
  listed = anonymous().get("/languages")
  for at in 0..listed.int_at("languages.size") {
    if listed.text_at("languages.{at}.tag") == tag { return listed.json_at("languages.{at}.chain") }
  }

  "unlisted"
}

// Adds a language, and returns its `chain` and whom it `adopted`.
fn add(admin: TestClient, tag: Str, fallback: Str? = none) -> Text {
  reply = post_language(admin, tag, fallback)
  expect reply.status() == 201
  "{reply.json_at("chain")} {reply.json_at("adopted")}"
}

test "a new language adopts just those that have no fallback and whose base it is" {
  with_admin(admin => {
    for tag in ["ca-valencia", "ca-ES", "ca-Latn", "ca-419", "ca-FR", "ca-FR-1996", "cak-GT"] {
      add_language(admin, tag)
    }

    expect set_fallback(admin, "ca-FR", "ca-ES").status() == 200
    expect admin.delete("/languages/ca-FR-1996/fallback").status() == 200
    expect post_language(admin, "ca").body
      == `{"tag":"ca","name":"Language ca","chain":["ca"],`
        + `"adopted":["ca-419","ca-ES","ca-Latn","ca-valencia"]}`
    expect chain("ca-FR") == `["ca-FR","ca-ES","ca"]`
    expect chain("ca-FR-1996") == `["ca-FR-1996"]` and chain("cak-GT") == `["cak-GT"]`

    // Only that reply has `adopted`.
    expect set_fallback(admin, "ca-ES", "ca-419").body
      == `{"tag":"ca-ES","name":"Language ca-ES","chain":["ca-ES","ca-419","ca"]}`
  })
}

test "a language doesn't adopt the one that it names as its fallback" {
  with_admin(admin => {
    for tag in ["pt-AO", "pt-BR", "pt-PT"] { add_language(admin, tag) }
    expect add(admin, "pt", "pt-BR") == `["pt","pt-BR"] ["pt-AO","pt-PT"]`
    expect chain("pt-BR") == `["pt-BR"]` and chain("pt-PT") == `["pt-PT","pt","pt-BR"]`
  })
}

test "a language doesn't adopt one that its chain leads to, by a named fallback or its base" {
  with_admin(admin => {
    for tag in ["sr-Latn-BA", "sr-Latn-RS"] { add_language(admin, tag) }
    expect add(admin, "sr", "sr-Latn-RS") == `["sr","sr-Latn-RS"] ["sr-Latn-BA"]`
    expect admin.delete("/languages/sr-Latn-BA/fallback").status() == 200
    expect add(admin, "sr-Latn", each(none, some("sr")))
      == `["sr-Latn","sr","sr-Latn-RS"] ["sr-Latn-BA"]`
    expect chain("sr-Latn-RS") == `["sr-Latn-RS"]`
  })
}
