// An old screen mustn't pass as current, and so drop off its team's retake list.
import server/scenarios { Reply, TestClient, anonymous }
import ./main
import ./scenes { add_language, add_release, log_in, png, put_picture, set_fallback, set_messages }

with scenarios

// Ann is on the Spanish and the English team.
data Desktop { admin: TestClient, ann: TestClient }

fn with_desktop(scene: fn(Desktop)) {
  scenarios.run(main.main, settings: scenes.admin_settings, () => {
    (admin, ann) = (log_in("admin"), scenes.sign_up("ann"))
    for tag in ["ca", "es", "en"] { add_language(admin, tag) }
    for tag in ["es", "en"] {
      expect admin.put("/languages/{tag}/team/ann", "").status() == 204
    }

    expect set_fallback(admin, "ca", "es").status() == 200
    expect set_fallback(admin, "es", "en").status() == 200
    for (release, messages) in [
      ("45", `{"open":"Abrir","share":"Compartir","save":"Guardar","quit":"Salir"}`),
      ("46", `{"open":"Abrir","share":"Compartir","save":"Guardar…","quit":"Salir"}`),
      ("47", `{"open":"Abre","share":"Enviar","save":"Guardar","quit":"Salir"}`),
    ] {
      add_release(admin, release, `{"intro":["menu","note","bar","dock"]}`)
      expect set_messages(admin, release, "es", messages).status() == 204
    }

    scene(Desktop { admin, ann })
  })
}

fn Desktop.upload(self, file: Str, figure: Str, release: Str, query: Str) -> Reply {
  put_picture(@ann, "/releases/{release}/languages/es/pictures/{figure}?{query}", file)
}

fn download(figure: Str, release: Str, language: Str = "es") -> Reply {
  anonymous().get("/releases/{release}/languages/{language}/figures/{figure}")
}

fn is_served(file: Str, figure: Str, release: Str) -> Bool {
  reply = download(figure, release)
  reply.bytes() == png(file) and reply.header("content-language") == "es"
}

// Returns one field of the figure's retake, or none if it isn't listed.
fn retake(field: Str, figure: Str, release: Str, language: Str = "es") -> Text? {
  reply = anonymous().get("/releases/{release}/languages/{language}/retakes")
  for at in 0..reply.int_at("retakes.size") {
    if reply.text_at("retakes.{at}.figure") == figure {
      return reply.text_at("retakes.{at}.{field}")
    }
  }

  none
}

fn review(figure: Str, release: Str) -> Reply {
  anonymous().get("/releases/{release}/languages/es/figures/{figure}/review")
}

// Returns each picture's `taken_in`, `is_current` and `superseded_by`.
fn verdicts(figure: Str, release: Str) -> List<Text> {
  reply = review(figure, release)
  List.filled_by(reply.int_at("pictures.size"), at => {
    ["taken_in", "is_current", "superseded_by"]
      .map(field => reply.json_at("pictures.{at}.{field}"))
      .join(" ")
  })
}

fn is_refused(reply: Reply) -> Bool {
  reply.status() == 409 and reply.text_at("error") == "outdated_file"
}

fn Desktop.send_one_menu_for_every_release(self) {
  for release in ["45", "46"] {
    expect @upload("F", "menu", release, "message=open").status() == 201
  }

  for query in ["message=open", "textless=true"] {
    expect is_refused(@upload("F", "menu", "47", query))
  }

  expect @upload("F", "menu", "47", "message=nope").status() == 422
  expect download("menu", "47").status() == 404 and retake("reason", "menu", "47") == "outdated"
}

fn Desktop.confirm_the_menu(self) {
  expect @upload("F", "menu", "47", "message=open&confirm=true").status() == 201
  expect @upload("F", "menu", "47", "message=open").status() == 200
  for release in ["46", "47"] {
    expect is_served("F", "menu", release) and retake("reason", "menu", release) is none
  }
}

fn Desktop.send_a_note_again_after_a_correction(self) {
  expect @upload("F", "note", "46", "message=quit").status() == 201
  corrected = `{"open":"Abrir","share":"Compartir","save":"Guardar…","quit":"Cerrar"}`
  expect set_messages(@admin, "46", "es", corrected).status() == 204
  expect is_refused(@upload("F", "note", "46", "message=quit"))
  expect review("note", "46").text_at("pictures.0.messages.0.shown") == "Salir"
  expect @upload("G", "note", "46", "message=quit").status() == 200
}

fn Desktop.retake_a_bar_that_gained_a_button(self) {
  expect @upload("F", "bar", "45", "textless=true").status() == 201
  expect @upload("G", "bar", "46", "message=share").status() == 201
  expect is_served("F", "bar", "45") and is_served("G", "bar", "46")
  expect download("bar", "47").status() == 404 and retake("reason", "bar", "47") == "outdated"
  expect verdicts("bar", "47") == [`"46" false null`, `"45" false "46"`]
  expect verdicts("bar", "45") == [`"45" true null`, `"46" true null`]
}

fn Desktop.add_an_english_bar(self) {
  expect put_picture(@ann, "/releases/45/languages/en/pictures/bar?textless=true", "H").status()
    == 201
  for language in ["es", "ca"] {
    reply = download("bar", "47", language)
    expect reply.bytes() == png("H") and reply.header("content-language") == "en"
    expect retake("substitute", "bar", "47", language) == "en"
  }
}

fn Desktop.withdraw_the_retaken_bar(self) {
  expect is_refused(@upload("F", "bar", "47", "textless=true"))
  expect @ann.delete("/releases/46/languages/es/pictures/bar").status() == 204
  expect is_served("F", "bar", "47") and retake("reason", "bar", "47") is none
}

fn Desktop.retake_a_dock_whose_rewording_is_reverted(self) {
  expect @upload("F", "dock", "45", "message=save").status() == 201
  expect @upload("G", "dock", "46", "message=save").status() == 201
  expect is_served("F", "dock", "47") and retake("reason", "dock", "47") is none
  expect verdicts("dock", "47") == [`"46" false null`, `"45" true null`]
}

test "over three releases, no old screen passes as current" {
  with_desktop(desktop => {
    desktop.send_one_menu_for_every_release()
    desktop.confirm_the_menu()
    desktop.send_a_note_again_after_a_correction()
    desktop.retake_a_bar_that_gained_a_button()
    desktop.add_an_english_bar()
    desktop.withdraw_the_retaken_bar()
    desktop.retake_a_dock_whose_rewording_is_reverted()
  })
}
