import json
import tasks
import server/scenarios { TestClient, anonymous, kill, start }
import ./editions { Edition }
import ./scenes {
  add_language, add_release, add_translator, post_language, put_picture, set_fallback, sign_up,
  with_admin,
}

with scenarios

test "a language that names no fallback gets the nearest base that exists" {
  with_admin(admin => {
    for tag in ["sr", "sr-Latn", "as", "de-1996"] { add_language(admin, tag) }
    for (tag, expected) in [
      ("sr-Latn-RS", `["sr-Latn-RS","sr-Latn","sr"]`),
      ("sr-Cyrl-RS", `["sr-Cyrl-RS","sr"]`),
      ("ast", `["ast"]`),
      ("ast-ES", `["ast-ES","ast"]`),
      ("de-1996abc", `["de-1996abc"]`),
      ("de-CH-1996", `["de-CH-1996"]`),
    ] {
      expect post_language(admin, tag).json_at("chain") == expected
    }
  })
}

test "a fallback that's named is used in place of the base, and null names none" {
  with_admin(admin => {
    for tag in ["en", "es"] { add_language(admin, tag) }
    expect post_language(admin, "es-US", "en").json_at("chain") == `["es-US","en"]`
    expect post_language(admin, "es-AR", "gl").text_at("error") == "unknown_fallback"
    expect post_language(admin, "es-AR", "es-AR").text_at("error") == "loop"
    mexican = admin.post("/languages", `{"tag":"es-MX","name":"Mexican","fallback":null}`)
    expect mexican.json_at("chain") == `["es-MX","es"]`
  })
}

fn chain(tag: Str) -> Text {
  listed = anonymous().get("/languages")
  for at in 0..listed.int_at("languages.size") {
    if listed.text_at("languages.{at}.tag") == tag { return listed.json_at("languages.{at}.chain") }
  }

  "unlisted"
}

// Adds a language, and returns its `chain` and whom it `adopted`.
fn add(admin: TestClient, tag: Str, fallback: Str? = none) -> Text {
  reply = post_language(admin, tag, fallback)
  expect reply.status() == 201
  "{reply.json_at("chain")} {reply.json_at("adopted")}"
}

test "a new language adopts just those that have no fallback and whose base it is" {
  with_admin(admin => {
    for tag in ["ca-valencia", "ca-ES", "ca-Latn", "ca-419", "ca-FR", "ca-FR-1996", "cak-GT"] {
      add_language(admin, tag)
    }

    expect set_fallback(admin, "ca-FR", "ca-ES").status() == 200
    expect admin.delete("/languages/ca-FR-1996/fallback").status() == 200
    expect post_language(admin, "ca").body
      == `{"tag":"ca","name":"Language ca","chain":["ca"],`
        + `"adopted":["ca-419","ca-ES","ca-Latn","ca-valencia"]}`
    expect chain("ca-FR") == `["ca-FR","ca-ES","ca"]`
    expect chain("ca-FR-1996") == `["ca-FR-1996"]` and chain("cak-GT") == `["cak-GT"]`

    // Only that reply has `adopted`.
    expect set_fallback(admin, "ca-ES", "ca-419").body
      == `{"tag":"ca-ES","name":"Language ca-ES","chain":["ca-ES","ca-419","ca"]}`
  })
}

test "a language doesn't adopt the one that it names as its fallback" {
  with_admin(admin => {
    for tag in ["pt-AO", "pt-BR", "pt-PT"] { add_language(admin, tag) }
    expect add(admin, "pt", "pt-BR") == `["pt","pt-BR"] ["pt-AO","pt-PT"]`
    expect chain("pt-BR") == `["pt-BR"]` and chain("pt-PT") == `["pt-PT","pt","pt-BR"]`
  })
}

test "a language doesn't adopt one that its chain leads to, by a named fallback or its base" {
  with_admin(admin => {
    for tag in ["sr-Latn-BA", "sr-Latn-RS"] { add_language(admin, tag) }
    expect add(admin, "sr", "sr-Latn-RS") == `["sr","sr-Latn-RS"] ["sr-Latn-BA"]`
    expect admin.delete("/languages/sr-Latn-BA/fallback").status() == 200
    expect add(admin, "sr-Latn", each(none, some("sr")))
      == `["sr-Latn","sr","sr-Latn-RS"] ["sr-Latn-BA"]`
    expect chain("sr-Latn-RS") == `["sr-Latn-RS"]`
  })
}

test "when a language and its regions are added at once, each region falls back on it" {
  with_admin(admin => {
    tags = ["pt-AO", "pt", "pt-BR"]
    replies = simulate(only: [], () => tasks.map_index(3, i => post_language(admin, tags[i])))
    adopted = json.decode<List<Text>>(replies[1].json_at("adopted"))
    for at in [0, 2] {
      expect chain(tags[at]) == "[\"{tags[at]}\",\"pt\"]"
      expect adopted.has(tags[at]) == (replies[at].int_at("chain.size") == 1)
    }
  })
}

test "an adoption that races with a coordinator's link neither replaces it nor closes a loop" {
  with_admin(admin => {
    for tag in ["es", "pt-AO", "pt-BR"] { add_language(admin, tag) }
    statuses = simulate(only: [], () => tasks.map_index(3, i => match i {
      0 => post_language(admin, "pt", "es").status()
      1 => set_fallback(admin, "pt-AO", "es").status()
      else => set_fallback(admin, "es", "pt-BR").status()
    }))

    if statuses == [201, 200, 200] {
      expect chain("pt-AO") == `["pt-AO","es","pt-BR"]` and chain("pt") == `["pt","es","pt-BR"]`
    } else {
      expect statuses == [201, 200, 409]
      expect chain("pt-AO") == `["pt-AO","es"]` and chain("pt-BR") == `["pt-BR","pt","es"]`
    }
  })
}

test "whatever fails, a language is saved with all its links or not at all" {
  set_time_limit(5m)
  with_admin(admin => {
    for tag in ["sr", "sr-Latn-BA", "sr-Latn-RS"] { add_language(admin, tag) }
    for tag in ["sr-Latn-BA", "sr-Latn-RS"] {
      expect admin.delete("/languages/{tag}/fallback").status() == 200
    }

    reply = simulate(() => post_language(admin, "sr-Latn"))
    is_saved = chain("sr-Latn") != "unlisted"
    expect is_saved or reply.end is not :status(201)
    for tag in ["sr-Latn-BA", "sr-Latn-RS"] {
      expect chain(tag) == if is_saved { "[\"{tag}\",\"sr-Latn\",\"sr\"]" } else { "[\"{tag}\"]" }
    }
  })
}

fn add_english_and_spanish(admin: TestClient) {
  add_language(admin, "en")
  expect add(admin, "en-GB") == `["en-GB","en"] []`
  add_language(admin, "ast")
  expect add(admin, "as") == `["as"] []` and chain("ast") == `["ast"]`

  expect add(admin, "es", "en") == `["es","en"] []`
  mexican = admin.post("/languages", `{"tag":"es-MX","name":"Mexican","fallback":null}`)
  expect mexican.json_at("chain") == `["es-MX","es","en"]`
  expect add(admin, "es-AR", "es-MX") == `["es-AR","es-MX","es","en"] []`
}

fn add_portuguese_after_its_regions(admin: TestClient) {
  expect add(admin, "pt-BR") == `["pt-BR"] []` and add(admin, "pt-AO") == `["pt-AO"] []`
  expect add(admin, "pt-MZ", "en") == `["pt-MZ","en"] []`
  unknown = post_language(admin, "pt", "gl")
  expect unknown.status() == 422 and unknown.text_at("error") == "unknown_fallback"
  expect post_language(sign_up("bo"), "pt").status() == 403
  expect chain("pt") == "unlisted" and chain("pt-BR") == `["pt-BR"]`

  expect add(admin, "pt", "es") == `["pt","es","en"] ["pt-AO","pt-BR"]`
  expect chain("pt-BR") == `["pt-BR","pt","es","en"]` and chain("pt-MZ") == `["pt-MZ","en"]`
}

fn borrow_a_portuguese_menu(admin: TestClient) {
  add_release(admin, "46", `{"intro":["menu"]}`)
  ann = add_translator(admin, "pt", "ann")
  path = "/releases/46/languages/pt/pictures/menu?textless=true"
  expect put_picture(ann, path, "menu").status() == 201

  brazilian = Edition { release: "46", language: "pt-BR" }
  expect brazilian.serves("menu", "menu", from: "pt")
  expect brazilian.entry("menu", ["picture.is_substitute"]) == "true"
  expect brazilian.retake("menu", ["reason", "substitute"]) == `"never_taken" "pt"`
}

fn unlink_brazilian_and_restart(admin: TestClient) {
  expect admin.delete("/languages/pt-BR/fallback").json_at("chain") == `["pt-BR"]`
  again = post_language(admin, "pt")
  expect again.status() == 409 and again.text_at("error") == "exists"
  expect add(admin, "pt-PT") == `["pt-PT","pt","es","en"] []`

  kill()
  start([])
  expect chain("pt-BR") == `["pt-BR"]` and chain("pt-AO") == `["pt-AO","pt","es","en"]`
}

fn add_serbian_in_two_scripts(admin: TestClient) {
  add_language(admin, "sr-Latn-RS")
  expect add(admin, "sr-Latn") == `["sr-Latn"] ["sr-Latn-RS"]`
  expect admin.delete("/languages/sr-Latn-RS/fallback").status() == 200
  add_language(admin, "sr-Cyrl-BA")
  expect add(admin, "sr") == `["sr"] ["sr-Cyrl-BA","sr-Latn"]`
  expect chain("sr-Latn-RS") == `["sr-Latn-RS"]`

  expect add(admin, "sr-Cyrl") == `["sr-Cyrl","sr"] []`
  expect chain("sr-Cyrl-BA") == `["sr-Cyrl-BA","sr"]`
  expect add(admin, "sr-Cyrl-RS") == `["sr-Cyrl-RS","sr-Cyrl","sr"] []`
}

test "regional languages fall back on their bases, whichever is added first" {
  with_admin(admin => {
    add_english_and_spanish(admin)
    add_portuguese_after_its_regions(admin)
    borrow_a_portuguese_menu(admin)
    unlink_brazilian_and_restart(admin)
    add_serbian_in_two_scripts(admin)
  })
}
