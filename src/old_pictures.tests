// An old screen mustn't pass as current, and so drop off its team's retake list.
import io
import tasks
import server/scenarios { Reply, TestClient, anonymous }
import ./scenes {
  add_language, add_release, log_in, png, put_picture, set_fallback, set_messages, with_server,
}

with scenarios

// Ann is on the Spanish and the English team.
data Desktop { admin: TestClient, ann: TestClient }

fn with_desktop(scene: fn(Desktop)) {
  with_server(() => {
    (admin, ann) = (log_in("admin"), scenes.sign_up("ann"))
    for tag in ["ca", "es", "en"] { add_language(admin, tag) }
    for tag in ["es", "en"] {
      expect admin.put("/languages/{tag}/team/ann", "").status() == 204
    }

    expect set_fallback(admin, "ca", "es").status() == 200
    expect set_fallback(admin, "es", "en").status() == 200
    for (release, messages) in [
      ("45", `{"open":"Abrir","share":"Compartir","save":"Guardar","quit":"Salir"}`),
      ("46", `{"open":"Abrir","share":"Compartir","save":"Guardar…","quit":"Salir"}`),
      ("47", `{"open":"Abre","share":"Enviar","save":"Guardar","quit":"Salir"}`),
    ] {
      add_release(admin, release, `{"intro":["menu","note","bar","dock"]}`)
      expect set_messages(admin, release, "es", messages).status() == 204
    }

    scene(Desktop { admin, ann })
  })
}

fn Desktop.upload(self, file: Str, figure: Str, release: Str, query: Str) -> Reply {
  put_picture(@ann, "/releases/{release}/languages/es/pictures/{figure}?{query}", file)
}

fn download(figure: Str, release: Str, language: Str = "es") -> Reply {
  anonymous().get("/releases/{release}/languages/{language}/figures/{figure}")
}

fn is_served(file: Str, figure: Str, release: Str) -> Bool {
  reply = download(figure, release)
  reply.bytes() == png(file) and reply.header("content-language") == "es"
}

// Returns one field of the figure's retake, or none if it isn't listed.
fn retake(field: Str, figure: Str, release: Str, language: Str = "es") -> Text? {
  reply = anonymous().get("/releases/{release}/languages/{language}/retakes")
  for at in 0..reply.int_at("retakes.size") {
    if reply.text_at("retakes.{at}.figure") == figure {
      return reply.text_at("retakes.{at}.{field}")
    }
  }

  none
}

fn review(figure: Str, release: Str) -> Reply {
  anonymous().get("/releases/{release}/languages/es/figures/{figure}/review")
}

// Returns each picture's `taken_in`, `is_current` and `superseded_by`.
fn verdicts(figure: Str, release: Str) -> List<Text> {
  reply = review(figure, release)
  List.filled_by(reply.int_at("pictures.size"), at => {
    ["taken_in", "is_current", "superseded_by"]
      .map(field => reply.json_at("pictures.{at}.{field}"))
      .join(" ")
  })
}

fn is_refused(reply: Reply) -> Bool {
  reply.status() == 409 and reply.text_at("error") == "outdated_file"
}

fn Desktop.send_one_menu_for_every_release(self) {
  for release in ["45", "46"] {
    expect @upload("F", "menu", release, "message=open").status() == 201
  }

  for query in ["message=open", "textless=true"] {
    expect is_refused(@upload("F", "menu", "47", query))
  }

  expect @upload("F", "menu", "47", "message=nope").status() == 422
  expect download("menu", "47").status() == 404 and retake("reason", "menu", "47") == "outdated"
}

fn Desktop.confirm_the_menu(self) {
  expect @upload("F", "menu", "47", "message=open&confirm=true").status() == 201
  expect @upload("F", "menu", "47", "message=open").status() == 200
  for release in ["46", "47"] {
    expect is_served("F", "menu", release) and retake("reason", "menu", release) is none
  }
}

fn Desktop.send_a_note_again_after_a_correction(self) {
  expect @upload("F", "note", "46", "message=quit").status() == 201
  corrected = `{"open":"Abrir","share":"Compartir","save":"Guardar…","quit":"Cerrar"}`
  expect set_messages(@admin, "46", "es", corrected).status() == 204
  expect is_refused(@upload("F", "note", "46", "message=quit"))
  expect review("note", "46").text_at("pictures.0.messages.0.shown") == "Salir"
  expect @upload("G", "note", "46", "message=quit").status() == 200
}

fn Desktop.retake_a_bar_that_gained_a_button(self) {
  expect @upload("F", "bar", "45", "textless=true").status() == 201
  expect @upload("G", "bar", "46", "message=share").status() == 201
  expect is_served("F", "bar", "45") and is_served("G", "bar", "46")
  expect download("bar", "47").status() == 404 and retake("reason", "bar", "47") == "outdated"
  expect verdicts("bar", "47") == [`"46" false null`, `"45" false "46"`]
  expect verdicts("bar", "45") == [`"45" true null`, `"46" true null`]
}

fn Desktop.add_an_english_bar(self) {
  expect put_picture(@ann, "/releases/45/languages/en/pictures/bar?textless=true", "H").status()
    == 201
  for language in ["es", "ca"] {
    reply = download("bar", "47", language)
    expect reply.bytes() == png("H") and reply.header("content-language") == "en"
    expect retake("substitute", "bar", "47", language) == "en"
  }
}

fn Desktop.withdraw_the_retaken_bar(self) {
  expect is_refused(@upload("F", "bar", "47", "textless=true"))
  expect @ann.delete("/releases/46/languages/es/pictures/bar").status() == 204
  expect is_served("F", "bar", "47") and retake("reason", "bar", "47") is none
}

fn Desktop.retake_a_dock_whose_rewording_is_reverted(self) {
  expect @upload("F", "dock", "45", "message=save").status() == 201
  expect @upload("G", "dock", "46", "message=save").status() == 201
  expect is_served("F", "dock", "47") and retake("reason", "dock", "47") is none
  expect verdicts("dock", "47") == [`"46" false null`, `"45" true null`]
}

test "over three releases, no old screen passes as current" {
  with_desktop(desktop => {
    desktop.send_one_menu_for_every_release()
    desktop.confirm_the_menu()
    desktop.send_a_note_again_after_a_correction()
    desktop.retake_a_bar_that_gained_a_button()
    desktop.add_an_english_bar()
    desktop.withdraw_the_retaken_bar()
    desktop.retake_a_dock_whose_rewording_is_reverted()
  })
}

// Runs a scene in which F is stored for the menu of 46, and is outdated in 47.
fn with_outdated_menu(scene: fn(Desktop)) {
  with_desktop(desktop => {
    expect desktop.upload("F", "menu", "46", "message=open").status() == 201
    scene(desktop)
  })
}

test "a refusal says where to look and how to confirm, and keeps nothing" {
  with_outdated_menu(desktop => {
    files = io.list_names("data/blobs")
    refusal = desktop.upload("F", "menu", "47", "message=save")
    expect is_refused(refusal)
    expect refusal.text_at("message").contains(" /releases/47/languages/es/figures/menu/review ")
    expect refusal.text_at("message").contains("confirm=true")
    expect verdicts("menu", "47") == [`"46" false null`] and is_served("F", "menu", "46")
    expect scenarios.becomes_true(1m, () => io.list_names("data/blobs") == files)
  })
}

test "confirm takes the values that textless does, and is harmless where it isn't needed" {
  with_outdated_menu(desktop => {
    value = each("true", "false", "1", "0", "on", "off", "yes", "TRUE", "")
    textless = desktop.upload("G", "note", "47", "textless={value}")
    confirmed = desktop.upload("F", "menu", "47", "message=open&confirm={value}")
    if textless.status() == 400 and textless.text_at("error") == "messages_needed" {
      expect is_refused(confirmed)  // The value means false.
    } else {
      expect textless.status() is 201 | 400 and confirmed.status() == textless.status()
    }

    expect desktop.upload("H", "dock", "47", "message=open&confirm=true").status() == 201
  })
}

test "an outdated file is refused last, and confirming it gets past no other refusal" {
  with_outdated_menu(desktop => {
    confirm = "confirm={each(false, true)}"
    for (query, error) in [
      ("message=nope", "unknown_message"),
      ("textless=false", "messages_needed"),
      ("message=open&mesage=save", "unknown_parameter"),
    ] {
      expect desktop.upload("F", "menu", "47", "{query}&{confirm}").text_at("error") == error
    }

    path = "/releases/47/languages/es/pictures/menu?message=open&{confirm}"
    expect put_picture(desktop.admin, path, "F").text_at("error") == "not_on_team"
    expect scenes.set_pages(desktop.admin, "47", `{}`).status() == 204
    expect put_picture(desktop.ann, path, "F").text_at("error") == "unknown_figure"
  })
}

test "a file isn't recognized for another figure or language, or once it's no longer stored" {
  with_outdated_menu(desktop => {
    expect desktop.upload("F", "note", "47", "message=open").status() == 201
    english = "/releases/47/languages/en/pictures/menu?textless=true"
    expect put_picture(desktop.ann, english, "F").status() == 201
    expect is_refused(desktop.upload("F", "menu", "47", "message=open"))
    expect desktop.upload("G", "menu", "46", "message=open").status() == 200
    expect desktop.upload("F", "menu", "47", "message=open").status() == 201
  })
}

test "a stored file that's outdated while it's being sent again is refused" {
  with_outdated_menu(desktop => {
    path = "/releases/46/languages/es/pictures/menu?message=open"
    statuses = tasks.map_index(2, i => {
      if i == 0 {
        return put_picture(desktop.ann.with_slow_body(10s), path, "F").status()
      }

      scenarios.wait(2s)
      set_messages(desktop.admin, "46", "es", `{"open":"Abre"}`).status()
    })

    expect statuses == [409, 204] and retake("reason", "menu", "46") == "outdated"
  })
}

test "when one file is sent at once for two releases that word it differently, one is refused" {
  with_desktop(desktop => {
    releases = ["46", "47"]
    statuses = simulate(only: [], () => {
      tasks.map_index(2, i => desktop.upload("F", "menu", releases[i], "message=open").status())
    })

    expect statuses.sorted() == [201, 409]
    for i, release in releases {
      expect (retake("reason", "menu", release) is none) == (statuses[i] == 201)
    }
  })
}
