import server/scenarios { anonymous, kill, start }
import ./editions { Edition, catalan, english, spanish }
import ./scenes { Project, add_release, png, set_barred, with_languages, with_project }

with scenarios

test "a stopgap is labeled as a picture is, with its changes, and its url outlasts a bar" {
  with_project(project => {
    project.take_picture(spanish("1"), "applet", "message=save&message=quit&message=open")
    label = catalan("2").manifest().json_at("figures.0.picture")
    project.set_table(spanish("2"), `{"quit":"es quit","save":"Guardar"}`)

    manifest = catalan("2").manifest()
    expect manifest.json_at("figures.0.picture") == "null"
    expect manifest.json_at("figures.0.stopgap")
      == label.replace("}", `,"changes":["open","save"]}`)

    project.bar("2", ["open"])
    expect catalan("2").manifest().json_at("figures.0.stopgap") == "null"
    expect anonymous().get(manifest.text_at("figures.0.stopgap.url")).bytes() == png("es applet 1")
  })
}

test "stopgap takes the values that textless does, and only true gets a stopgap or a status" {
  with_project(project => {
    project.take_picture(catalan("1"), "menu", "message=open")
    project.reword(catalan("2"), "open")
    value = each("true", "false", "1", "0", "on", "off", "yes", "TRUE", "")
    textless = project.upload(catalan("1"), "dock", "textless={value}", "dock")
    current = catalan("1").download("menu", "?stopgap={value}")
    outdated = catalan("2").download("menu", "?stopgap={value}")
    if textless.status() == 201 {
      expect current.contains("picture-status") and current.header("picture-status") == "current"
      expect outdated.header("picture-status") == "stopgap"
    } else if textless.text_at("error") == "messages_needed" {  // The value means false.
      expect current.status() == 200 and not current.contains("picture-status")
      expect outdated.text_at("error") == "no_current_picture"
    } else {
      expect current.status() == 400 and outdated.status() == 400
    }
  })
}

test "a builder's cached copy is relabeled once it's only a stopgap, and refused once it's barred" {
  with_project(project => {
    project.take_picture(catalan("1"), "menu", "message=open")
    path = "/releases/2/languages/ca/figures/menu?stopgap=true"
    cached = anonymous().with_header("if-none-match", anonymous().get(path).header("etag"))
    project.reword(catalan("2"), "open")
    expect cached.get(path).header("picture-status") == "stopgap"
    project.bar("2", ["open"])
    expect cached.get(path).text_at("error") == "no_current_picture"
  })
}

// The steps below fill a manual's holes over three releases, as wording changes and is barred.
fn add_three_releases(project: Project) {
  for release in ["45", "46", "47"] {
    add_release(project.admin, release, `{"intro":["menu","note","bar","dock"]}`)
  }

  for (language, release, messages) in [
    ("es", "45", `{"open":"Abrir","quit":"Salir","save":"Guardar","wipe":"Borrar"}`),
    ("es", "46", `{"open":"Abre","quit":"Cerrar","save":"Guardar…","wipe":"Archivar"}`),
    ("es", "47", `{"open":"Abrir","quit":"Salir","save":"Guardar…","wipe":"Archivar…"}`),
    ("en", "45", `{"open":"Open","quit":"Quit","save":"Save","wipe":"Delete"}`),
    ("en", "46", `{"open":"Open","quit":"Quit","save":"Save…","wipe":"Archive"}`),
    ("en", "47", `{"open":"Open","quit":"Quit","save":"Save…","wipe":"Archive"}`),
  ] {
    project.set_table(Edition { release, language }, messages)
  }
}

fn reword_a_menu(project: Project) {
  project.take_picture(spanish("45"), "menu", "message=save&message=open", "F")
  project.take_picture(english("45"), "menu", "message=save&message=open", "H")
  expect spanish("45").serves("menu", "F")
  expect spanish("45").served_as("menu", "F") == "es current"
  expect spanish("46").stopgap_label("menu", "F") == `"es" false "45" ["open","save"]`
  expect catalan("46").stopgap_label("menu", "F") == `"es" true "45" ["open","save"]`
}

fn download_the_old_menu(project: Project) {
  for query in ["", "?stopgap=false"] { expect spanish("46").refuses_download("menu", query) }
  expect spanish("46").download("menu", "?stopgap=maybe").status() == 400
  for edition in [spanish("46"), catalan("46")] {
    expect edition.served_as("menu", "F") == "es stopgap"
  }

  expect spanish("46").retake("menu", ["reason", "substitute", "stopgap"]) == `"outdated" null "es"`
  again = project.upload(spanish("46"), "menu", "message=save&message=open", "F")
  expect again.status() == 409 and again.text_at("error") == "outdated_file"
}

fn retake_the_menu(project: Project) {
  project.take_picture(spanish("46"), "menu", "message=save&message=open", "G")
  expect spanish("47").stopgap_label("menu", "G") == `"es" false "46" ["open"]`
  project.take_picture(english("47"), "menu", "message=save&message=open", "J")
  expect spanish("47").serves("menu", "J", from: "en")
  expect spanish("47").retake("menu", ["reason", "substitute", "stopgap"]) == `"outdated" "en" null`
}

fn bar_a_dock_from_an_earlier_release(project: Project) {
  project.take_picture(spanish("45"), "dock", "message=open&message=quit&message=wipe", "F")
  project.take_picture(spanish("46"), "dock", "message=open&message=quit&message=wipe", "G")
  expect spanish("47").stopgap_label("dock", "F") == `"es" false "45" ["wipe"]`
  project.bar("46", ["wipe"])
  expect spanish("47").stopgap_label("dock", "G") == `"es" false "46" ["open","quit","wipe"]`
  expect spanish("47").verdicts("dock", ["taken_in", "is_current", "barred_by"])
    == [`"46" false null`, `"45" false "46"`]
  expect anonymous().get("/releases/47/barred").json_at("messages") == "[]"
}

fn bar_a_rewording_that_is_reverted(project: Project) {
  project.bar("46", ["quit"])
  expect spanish("47").stopgap_label("dock", "F") == `"es" false "45" ["wipe"]`
  expect spanish("46").verdicts("dock", ["taken_in", "is_current", "barred_by"])
    == [`"46" true null`, `"45" false "46"`]
  expect spanish("46").download("dock").bytes() == png("G")
  project.bar("46", [])
}

fn bar_each_language_in_turn(project: Project) {
  project.take_picture(spanish("45"), "bar", "message=save", "F")
  project.take_picture(spanish("46"), "bar", "message=open&message=quit&message=save", "G")
  project.take_picture(english("45"), "bar", "message=open&message=quit&message=save", "H")
  expect spanish("47").stopgap_label("bar", "G") == `"es" false "46" ["open","quit"]`
  project.bar("47", ["quit"])
  expect spanish("47").stopgap_label("bar", "H") == `"en" true "45" ["save"]`
  project.bar("47", ["save", "quit", "save"])
  expect spanish("47").is_hole("bar") and spanish("47").served_as("menu", "J") == "en current"
}

fn correct_the_table_of_a_note(project: Project) {
  project.take_picture(spanish("47"), "note", "message=wipe", "F")
  expect spanish("46").is_hole("note")
  corrected = `{"open":"Abrir","quit":"Salir","save":"Guardar…"}`
  project.set_table(spanish("47"), corrected)
  expect spanish("47").stopgap_label("note", "F") == `"es" false "47" ["wipe"]`
}

fn refuse_lists_and_restart(project: Project) {
  expect set_barred(project.translator, "47", []).status() == 403
  expect set_barred(anonymous(), "47", []).status() == 401
  expect set_barred(project.admin, "47", [""]).status() == 400
  too_many = set_barred(project.admin, "47", List.filled_by(1_001, n => "{n}"))
  expect too_many.status() == 422 and too_many.text_at("error") == "too_many"
  expect set_barred(project.admin, "99", []).status() == 404

  kill()
  start([])
  expect anonymous().get("/releases/47/barred").body == `{"messages":["quit","save"]}`
  expect spanish("47").is_hole("bar")
  project.bar("47", List.filled_by(1_000, n => n.zero_pad(4).repeat(128)))
}

test "over three releases, each hole gets the best stopgap that isn't barred" {
  with_languages(["ca", "es", "en"], project => {
    add_three_releases(project)
    reword_a_menu(project)
    download_the_old_menu(project)
    retake_the_menu(project)
    bar_a_dock_from_an_earlier_release(project)
    bar_a_rewording_that_is_reverted(project)
    bar_each_language_in_turn(project)
    correct_the_table_of_a_note(project)
    refuse_lists_and_restart(project)
  })
}
