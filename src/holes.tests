// A manual's holes are filled over three releases, as wording changes and is barred.
import codec
import json
import sha256
import server/scenarios { Reply, TestClient, anonymous, kill, start }
import ./scenes {
  add_language, add_release, log_in, png, put_picture, set_barred, set_fallback, set_messages,
  with_server,
}

with scenarios

// Ann is on the Spanish and the English team.
data Desktop { admin: TestClient, ann: TestClient }

fn Desktop.new() -> Desktop {
  (admin, ann) = (log_in("admin"), scenes.sign_up("ann"))
  for tag in ["ca", "es", "en"] { add_language(admin, tag) }
  for tag in ["es", "en"] {
    expect admin.put("/languages/{tag}/team/ann", "").status() == 204
  }

  expect set_fallback(admin, "ca", "es").status() == 200
  expect set_fallback(admin, "es", "en").status() == 200
  for release in ["45", "46", "47"] {
    add_release(admin, release, `{"intro":["menu","note","bar","dock"]}`)
  }

  for (language, release, messages) in [
    ("es", "45", `{"open":"Abrir","quit":"Salir","save":"Guardar","wipe":"Borrar"}`),
    ("es", "46", `{"open":"Abre","quit":"Cerrar","save":"Guardar…","wipe":"Archivar"}`),
    ("es", "47", `{"open":"Abrir","quit":"Salir","save":"Guardar…","wipe":"Archivar…"}`),
    ("en", "45", `{"open":"Open","quit":"Quit","save":"Save","wipe":"Delete"}`),
    ("en", "46", `{"open":"Open","quit":"Quit","save":"Save…","wipe":"Archive"}`),
    ("en", "47", `{"open":"Open","quit":"Quit","save":"Save…","wipe":"Archive"}`),
  ] {
    expect set_messages(admin, release, language, messages).status() == 204
  }

  Desktop { admin, ann }
}

fn Desktop.upload(self, file: Str, figure: Str, release: Str, ids: [Str], language: Str = "es") {
  query = ids.map(id => "message={id}").join("&")
  path = "/releases/{release}/languages/{language}/pictures/{figure}?{query}"
  expect put_picture(@ann, path, file).status() == 201
}

fn Desktop.bar(self, release: Str, ids: List<Text>) {
  expect set_barred(@admin, release, ids).status() == 204
}

// Returns, as JSON, some fields of the item in a reply's list whose `key` is `value`.
fn fields_of(path: Str, list: Str, key: Str, value: Str, fields: [Str]) -> Text {
  reply = anonymous().get(path)
  for at in 0..reply.int_at("{list}.size") {
    if reply.text_at("{list}.{at}.{key}") == value {
      return fields.map(field => reply.json_at("{list}.{at}.{field}")).join(" ")
    }
  }

  panic("it isn't listed")
}

fn entry(figure: Str, release: Str, fields: [Str], language: Str = "es") -> Text {
  fields_of(
    "/releases/{release}/languages/{language}/manifest",
    "figures",
    "figure",
    figure,
    fields,
  )
}

fn retake(figure: Str, release: Str) -> Text {
  path = "/releases/{release}/languages/es/retakes"
  fields_of(path, "retakes", "figure", figure, ["reason", "substitute", "stopgap"])
}

fn verdict(figure: Str, release: Str, taken_in: Str) -> Text {
  path = "/releases/{release}/languages/es/figures/{figure}/review"
  fields_of(path, "pictures", "taken_in", taken_in, ["is_current", "barred_by"])
}

fn hash_of(file: Str) -> Text { json.quote(codec.hex(sha256.sha256(png(file)))) }

// Checks that the manifest has no picture, and has this file as its stopgap. Returns the stopgap's
// `language`, `is_substitute`, `taken_in` and `changes`.
fn stopgap_label(file: Str, figure: Str, release: Str, language: Str = "es") -> Text {
  expect entry(figure, release, ["picture", "stopgap.sha256"], language) == "null {hash_of(file)}"
  url = json.decode<Text>(entry(figure, release, ["stopgap.url"], language))
  expect anonymous().get(url).bytes() == png(file)
  fields = ["stopgap.language", "stopgap.is_substitute", "stopgap.taken_in", "stopgap.changes"]
  entry(figure, release, fields, language)
}

fn is_hole(figure: Str, release: Str) -> Bool {
  entry(figure, release, ["picture", "stopgap"]) == "null null"
    and is_missing(download(figure, release, "?stopgap=true"))
}

fn download(figure: Str, release: Str, query: Str, language: Str = "es") -> Reply {
  anonymous().get("/releases/{release}/languages/{language}/figures/{figure}{query}")
}

fn is_missing(reply: Reply) -> Bool {
  reply.status() == 404 and reply.text_at("error") == "no_current_picture"
}

// Checks that a builder who would take a stopgap gets this file. Returns its language and status.
fn served_as(file: Str, figure: Str, release: Str, language: Str = "es") -> Text {
  reply = download(figure, release, "?stopgap=true", language)
  expect reply.bytes() == png(file)
  "{reply.header("content-language")} {reply.header("picture-status")}"
}

fn Desktop.reword_a_menu(self) {
  @upload("F", "menu", "45", ["save", "open"])
  @upload("H", "menu", "45", ["save", "open"], "en")
  expect entry("menu", "45", ["picture.sha256", "stopgap"]) == "{hash_of("F")} null"
  expect served_as("F", "menu", "45") == "es current"
  expect stopgap_label("F", "menu", "46") == `"es" false "45" ["open","save"]`
  expect stopgap_label("F", "menu", "46", "ca") == `"es" true "45" ["open","save"]`
}

fn Desktop.download_the_old_menu(self) {
  for query in ["", "?stopgap=false"] { expect is_missing(download("menu", "46", query)) }
  expect download("menu", "46", "?stopgap=maybe").status() == 400
  for language in ["es", "ca"] {
    expect served_as("F", "menu", "46", language) == "es stopgap"
  }

  expect retake("menu", "46") == `"outdated" null "es"`
  again =
    put_picture(@ann, "/releases/46/languages/es/pictures/menu?message=save&message=open", "F")
  expect again.status() == 409 and again.text_at("error") == "outdated_file"
}

fn Desktop.retake_the_menu(self) {
  @upload("G", "menu", "46", ["save", "open"])
  expect stopgap_label("G", "menu", "47") == `"es" false "46" ["open"]`
  @upload("J", "menu", "47", ["save", "open"], "en")
  expect entry("menu", "47", ["picture.sha256", "picture.language", "stopgap"])
    == "{hash_of("J")} \"en\" null"
  expect retake("menu", "47") == `"outdated" "en" null`
}

fn Desktop.bar_a_dock_from_an_earlier_release(self) {
  @upload("F", "dock", "45", ["open", "quit", "wipe"])
  @upload("G", "dock", "46", ["open", "quit", "wipe"])
  expect stopgap_label("F", "dock", "47") == `"es" false "45" ["wipe"]`
  @bar("46", ["wipe"])
  expect stopgap_label("G", "dock", "47") == `"es" false "46" ["open","quit","wipe"]`
  expect verdict("dock", "47", "46") == "false null" and verdict("dock", "47", "45") == `false "46"`
  expect anonymous().get("/releases/47/barred").json_at("messages") == "[]"
}

fn Desktop.bar_a_rewording_that_is_reverted(self) {
  @bar("46", ["quit"])
  expect stopgap_label("F", "dock", "47") == `"es" false "45" ["wipe"]`
  expect verdict("dock", "46", "45") == `false "46"` and verdict("dock", "46", "46") == "true null"
  expect download("dock", "46", "").bytes() == png("G")
  @bar("46", [])
}

fn Desktop.bar_each_language_in_turn(self) {
  @upload("F", "bar", "45", ["save"])
  @upload("G", "bar", "46", ["open", "quit", "save"])
  @upload("H", "bar", "45", ["open", "quit", "save"], "en")
  expect stopgap_label("G", "bar", "47") == `"es" false "46" ["open","quit"]`
  @bar("47", ["quit"])
  expect stopgap_label("H", "bar", "47") == `"en" true "45" ["save"]`
  @bar("47", ["save", "quit", "save"])
  expect is_hole("bar", "47") and served_as("J", "menu", "47") == "en current"
}

fn Desktop.correct_the_table_of_a_note(self) {
  @upload("F", "note", "47", ["wipe"])
  expect is_hole("note", "46")
  corrected = `{"open":"Abrir","quit":"Salir","save":"Guardar…"}`
  expect set_messages(@admin, "47", "es", corrected).status() == 204
  expect stopgap_label("F", "note", "47") == `"es" false "47" ["wipe"]`
}

fn Desktop.refuse_lists_and_restart(self) {
  expect set_barred(@ann, "47", []).status() == 403
  expect set_barred(anonymous(), "47", []).status() == 401
  expect set_barred(@admin, "47", [""]).status() == 400
  too_many = set_barred(@admin, "47", List.filled_by(1_001, n => "{n}"))
  expect too_many.status() == 422 and too_many.text_at("error") == "too_many"
  expect set_barred(@admin, "99", []).status() == 404

  kill()
  start([])
  expect anonymous().get("/releases/47/barred").body == `{"messages":["quit","save"]}`
  expect is_hole("bar", "47")
  @bar("47", List.filled_by(1_000, n => n.zero_pad(4).repeat(128)))
}

test "over three releases, each hole gets the best stopgap that isn't barred" {
  with_server(() => {
    desktop = Desktop.new()
    desktop.reword_a_menu()
    desktop.download_the_old_menu()
    desktop.retake_the_menu()
    desktop.bar_a_dock_from_an_earlier_release()
    desktop.bar_a_rewording_that_is_reverted()
    desktop.bar_each_language_in_turn()
    desktop.correct_the_table_of_a_note()
    desktop.refuse_lists_and_restart()
  })
}
