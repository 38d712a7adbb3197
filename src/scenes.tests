// Steps that the scenes share. A scene runs the real server on a simulated network, disk and clock.
import json
import server/scenarios { Reply, TestClient, anonymous, as_user, start }
import ./editions { Edition, spanish }
import ./main

// Runs a scene on a new server, whose administrator is called admin.
pub fn with_server(scene: fn()) {
  scenarios.run(main.main, settings: ["ADMIN_NAME=admin", "ADMIN_PASSWORD=admin password"], scene)
}

pub fn with_admin(scene: fn(TestClient)) { with_server(() => scene(log_in("admin"))) }

pub fn restart_with_admin(name: Str) {
  start(["ADMIN_NAME={name}", "ADMIN_PASSWORD={name} password"])
}

pub fn sign_up(name: Str) -> TestClient {
  as_user(name).with_login(anonymous().post("/join", "name={name}&password={name}+password", :form))
}

pub fn log_in(name: Str) -> TestClient {
  as_user(name)
    .with_login(anonymous().post("/login", "name={name}&password={name}+password", :form))
}

pub fn post_language(client: TestClient, tag: Str, fallback: Str? = none) -> Reply {
  var body = json.object().put("tag", tag).put("name", "Language {tag}")
  if fallback is some(next) { body = body.put("fallback", next) }
  client.post("/languages", body.finish())
}

pub fn add_language(coordinator: TestClient, tag: Str) {
  expect post_language(coordinator, tag).status() == 201
}

pub fn add_translator(coordinator: TestClient, language: Str, name: Str) -> TestClient {
  translator = sign_up(name)
  expect coordinator.put("/languages/{language}/team/{name}", "").status() == 204
  translator
}

pub fn set_fallback(coordinator: TestClient, language: Str, fallback: Str) -> Reply {
  coordinator.put(
    "/languages/{language}/fallback",
    json.object().put("fallback", fallback).finish(),
  )
}

pub fn post_release(client: TestClient, name: Str, after: Str? = none) -> Reply {
  var body = json.object().put("name", name)
  if after is some(earlier) { body = body.put("after", earlier) }
  client.post("/releases", body.finish())
}

pub fn add_release(coordinator: TestClient, name: Str, pages: Str, after: Str? = none) {
  expect post_release(coordinator, name, after).status() == 201
  expect set_pages(coordinator, name, pages).status() == 204
}

pub fn set_pages(coordinator: TestClient, release: Str, pages: Str) -> Reply {
  coordinator.put("/releases/{release}/pages", "\{\"pages\":{pages}}")
}

pub fn set_messages(coordinator: TestClient, release: Str, language: Str, messages: Str) -> Reply {
  coordinator.put("/releases/{release}/languages/{language}/messages", "\{\"messages\":{messages}}")
}

pub fn set_barred(coordinator: TestClient, release: Str, ids: List<Text>) -> Reply {
  coordinator.put("/releases/{release}/barred", json.object().put("messages", ids).finish())
}

// Returns a file that begins as a PNG does. `content` tells it from others.
pub fn png(content: Str) -> List<u8> {
  signature: List<u8> = [
    0x89, 'P', 'N', 'G', '\r', '\n', 0x1a, '\n', 0, 0, 0, 13, 'I', 'H', 'D', 'R',
  ]
  concat([signature, content])
}

// These begin as files of their formats do.
pub const gif: List<u8> = concat(["GIF89a", "a dock"])
pub const jpeg: List<u8> = [0xff, 0xd8, 0xff, 0xe0, 0, 16, 'J', 'F', 'I', 'F', 0, 1, 1]
pub const webp: List<u8> = concat(["RIFF\0\0\0\0WEBPVP8 ", "a note"])

// `path` ends with the query that names the visible messages.
pub fn put_picture(translator: TestClient, path: Str, content: Str) -> Reply {
  translator.call_with_bytes("PUT", path, png(content))
}

// The translator is Ann.
pub data Project { admin: TestClient, translator: TestClient }

// Runs a scene in which each of these languages falls back on the next, and has the translator on
// its team. There are no releases yet.
pub fn with_languages(chain: [Str], scene: fn(Project)) {
  with_admin(admin => {
    translator = sign_up("ann")
    for language in chain {
      add_language(admin, language)
      expect admin.put("/languages/{language}/team/ann", "").status() == 204
    }

    for at in 1..chain.size {
      expect set_fallback(admin, chain[at - 1], chain[at]).status() == 200
    }

    scene(Project { admin, translator })
  })
}

const project_pages =
  `{"intro":["menu","dock"],"files":["menu","saver"],"wifi":["menu","saver","applet"]}`

// Runs a scene in which Catalan falls back on Spanish, and that on English. Releases 1, 2 and 3
// begin with the same pages and tables, and there are no pictures yet.
pub fn with_project(scene: fn(Project)) {
  languages = ["ca", "es", "en"]
  with_languages(languages, project => {
    for release in ["1", "2", "3"] {
      add_release(project.admin, release, project_pages)
      for language in languages {
        project.set_table(Edition { release, language }, project_table(language, ""))
      }
    }

    scene(project)
  })
}

fn project_table(language: Str, reworded: Str) -> Text {
  json.encode(Map.of(["open", "save", "quit"], id => {
    ("{id}", if id == reworded { "{language} new {id}" } else { "{language} {id}" })
  }))
}

// Uploads a table in which just this message differs from the one that `with_project` began with.
pub fn Project.reword(self, edition: Edition, id: Str) {
  @set_table(edition, project_table(edition.language, id))
}

pub fn Project.set_table(self, edition: Edition, messages: Str) {
  expect set_messages(@admin, edition.release, edition.language, messages).status() == 204
}

pub fn Project.bar(self, release: Str, ids: List<Text>) {
  expect set_barred(@admin, release, ids).status() == 204
}

pub fn Project.upload(self, edition: Edition, figure: Str, query: Str, file: Str) -> Reply {
  put_picture(@translator, edition.path("pictures/{figure}?{query}"), file)
}

// Uploads a picture where there's none yet. By default the file's content is its language, figure
// and release, as in "ca menu 1".
pub fn Project.take_picture(self, edition: Edition, figure: Str, query: Str, file: Str? = none) {
  usual = "{edition.language} {figure} {edition.release}"
  expect @upload(edition, figure, query, file else usual).status() == 201
}

table spanish_table(release: Str) -> Str {
  "47" => `{"open":"Abrir","share":"Compartir","wipe":"Borrar"}`
  "48" => `{"open":"Abrir","share":"Compartir","wipe":"Archivar"}`
  else => `{"open":"Abrir","wipe":"Borrar"}`
}

// Adds a release with three figures and a Spanish table. Release 47 adds `share` to that of 46 and
// its maintenance releases, and 48 rewords `wipe`.
pub fn Project.add_spanish_release(self, release: Str, after: Str? = none) {
  add_release(@admin, release, `{"intro":["menu","note","dock"]}`, after)
  @set_table(spanish(release), spanish_table(release))
}

// Runs a scene with the languages of `with_project`, and only Spanish tables. Release 46 rewords
// `save`, and 47 reverts that, but rewords `open` and `share`.
pub fn with_reworded_releases(scene: fn(Project)) {
  with_languages(["ca", "es", "en"], project => {
    for (release, messages) in [
      ("45", `{"open":"Abrir","share":"Compartir","save":"Guardar","quit":"Salir"}`),
      ("46", `{"open":"Abrir","share":"Compartir","save":"Guardar…","quit":"Salir"}`),
      ("47", `{"open":"Abre","share":"Enviar","save":"Guardar","quit":"Salir"}`),
    ] {
      add_release(project.admin, release, `{"intro":["menu","note","bar","dock"]}`)
      project.set_table(spanish(release), messages)
    }

    scene(project)
  })
}

// Runs a scene in which the Spanish manual of release 46 has a GIF for `dock`, a JPEG for `menu`
// and a WebP for `note`. Each shows `open`.
pub fn with_illustrated_manual(scene: fn(Project)) {
  with_languages(["es"], project => {
    project.add_spanish_release("46")
    for (figure, file) in [("dock", gif), ("menu", jpeg), ("note", webp)] {
      path = spanish("46").path("pictures/{figure}?message=open")
      expect project.translator.call_with_bytes("PUT", path, file).status() == 201
    }

    scene(project)
  })
}

pub const german_menu = "/releases/46/languages/de/pictures/menu"

// Runs a scene for the administrator and Ann, who is on the German team but not the French one.
// Release 46 has just a menu.
pub fn with_german_team(scene: fn(TestClient, TestClient)) {
  with_languages(["de"], project => {
    add_language(project.admin, "fr")
    add_release(project.admin, "46", `{"intro":["menu"]}`)
    german = Edition { release: "46", language: "de" }
    project.set_table(german, `{"open":"Öffnen","Save & quit":"Fertig"}`)
    scene(project.admin, project.translator)
  })
}
