// One server goes through maintenance releases, late bars, a removal and changes of administrator.
import codec
import json
import sha256
import server/scenarios { TestClient, anonymous, kill, start }
import ./scenes {
  log_in, png, post_release, put_picture, restart_with_admin, set_messages, with_server,
}

with scenarios

// Everything is in Spanish, and Ann is on its team.
data Desktop { admin: TestClient, ann: TestClient }

fn Desktop.new() -> Desktop {
  admin = log_in("admin")
  scenes.add_language(admin, "es")
  Desktop { admin, ann: scenes.add_translator(admin, "es", "ann") }
}

table messages_of(release: Str) -> Str {
  "47" => `{"open":"Abrir","share":"Compartir","wipe":"Borrar"}`
  "48" => `{"open":"Abrir","share":"Compartir","wipe":"Archivar"}`
  else => `{"open":"Abrir","wipe":"Borrar"}`
}

fn Desktop.add(self, release: Str, after: Str? = none) {
  scenes.add_release(@admin, release, `{"intro":["menu","note","dock"]}`, after)
  expect set_messages(@admin, release, "es", messages_of(release)).status() == 204
}

fn Desktop.upload(self, file: Str, figure: Str, release: Str, query: Str) {
  path = "/releases/{release}/languages/es/pictures/{figure}?{query}"
  expect put_picture(@ann, path, file).status() == 201
}

fn Desktop.bar(self, release: Str, ids: List<Text>) {
  expect scenes.set_barred(@admin, release, ids).status() == 204
}

fn releases() -> Text { anonymous().get("/releases").json_at("releases") }

// Returns a field of the figure's entry in a manifest, as JSON.
fn entry(figure: Str, release: Str, field: Str) -> Text {
  at = ["dock", "menu", "note"].find(figure) else panic("every release has these figures")
  anonymous().get("/releases/{release}/languages/es/manifest").json_at("figures.{at}.{field}")
}

// Returns a field of each picture in the figure's review, as JSON.
fn verdicts(figure: Str, release: Str, field: Str) -> Text {
  review = anonymous().get("/releases/{release}/languages/es/figures/{figure}/review")
  List
    .filled_by(review.int_at("pictures.size"), at => review.json_at("pictures.{at}.{field}"))
    .join(" ")
}

fn hash_of(file: Str) -> Text { codec.hex(sha256.sha256(png(file))) }

fn serves(file: Str, figure: Str, release: Str) -> Bool {
  entry(figure, release, "picture.sha256") == json.quote(hash_of(file))
    and entry(figure, release, "stopgap") == "null"
    and anonymous().get("/releases/{release}/languages/es/figures/{figure}").bytes() == png(file)
}

fn offers_stopgap(file: Str, figure: Str, release: Str) -> Bool {
  entry(figure, release, "stopgap.sha256") == json.quote(hash_of(file))
}

fn is_hole(figure: Str, release: Str) -> Bool {
  entry(figure, release, "picture") == "null" and entry(figure, release, "stopgap") == "null"
}

fn Desktop.add_a_maintenance_release(self) {
  for release in ["46", "47"] { @add(release) }
  @upload("F", "menu", "46", "message=open")
  @upload("G", "menu", "47", "message=open&message=share")
  @add("46.1", after: "46")
  expect releases() == `["46","46.1","47"]`
  expect serves("F", "menu", "46.1") and entry("menu", "46.1", "picture.taken_in") == `"46"`
  expect not anonymous().get("/releases/46.1/languages/es/retakes").contains("menu")
  expect serves("G", "menu", "47")
}

fn Desktop.send_the_old_menu_again(self) {
  @upload("F", "menu", "46.1", "message=open")
  @add("48")
  @add("46.2", after: "46.1")
  expect releases() == `["46","46.1","46.2","47","48"]`
  expect serves("F", "menu", "46.2") and entry("menu", "46.2", "picture.taken_in") == `"46.1"`
  expect serves("G", "menu", "48") and verdicts("menu", "48", "superseded_by") == `null "47" "47"`
}

fn Desktop.refuse_releases_and_restart(self) {
  (unknown, again) = (post_release(@admin, "49", "99"), post_release(@admin, "47", "46"))
  expect unknown.status() == 422 and unknown.text_at("error") == "unknown_release"
  expect again.status() == 409 and again.text_at("error") == "exists"
  kill()
  start([])
  expect releases() == `["46","46.1","46.2","47","48"]`
}

fn Desktop.bar_before_the_translation(self) {
  @upload("F", "note", "46", "message=wipe")
  @upload("G", "dock", "47", "message=wipe")
  @bar("47", ["wipe"])
  for (file, figure) in [("F", "note"), ("G", "dock")] {
    expect serves(file, figure, "47") and verdicts(figure, "47", "barred_by") == "null"
  }

  expect is_hole("note", "48") and verdicts("note", "48", "barred_by") == `"47"`
  expect offers_stopgap("G", "dock", "48") and entry("dock", "48", "stopgap.changes") == `["wipe"]`
  @bar("48", ["wipe"])
  expect is_hole("dock", "48") and verdicts("dock", "48", "barred_by") == `"48"`
}

fn Desktop.bar_in_a_maintenance_release(self) {
  expect set_messages(@admin, "46.2", "es", `{"open":"Abrir","wipe":"Eliminar"}`).status() == 204
  expect offers_stopgap("F", "note", "46.2")
  for release in ["47", "48"] { @bar(release, []) }
  @bar("46.2", ["wipe"])
  for release in ["46.2", "48"] {
    expect is_hole("note", release) and verdicts("note", release, "barred_by") == `"46.2"`
  }

  expect serves("F", "note", "47") and offers_stopgap("G", "dock", "48")
}

fn Desktop.remove_the_note(self) {
  path = "/releases/46/languages/es/pictures/note"
  for (query, status, code) in [
    ("sha=00", 400, "unknown_parameter"),
    ("sha256={hash_of("F")}&x=1", 400, "unknown_parameter"),
    ("sha256=00", 409, "replaced"),
  ] {
    reply = @ann.delete("{path}?{query}")
    expect reply.status() == status and reply.text_at("error") == code
    expect anonymous().get(path).bytes() == png("F")
  }

  expect @ann.delete("{path}?sha256={hash_of("F")}").status() == 204
}

fn join_and_leave() {
  bo = scenes.sign_up("bo")
  expect bo.call("DELETE", "/me", `{"password":"not the password"}`).status() == 403
  expect bo.delete("/me").status() == 403
  expect log_in("bo").call("DELETE", "/me", `{"password":"bo password"}`).status() == 204
}

fn Desktop.change_administrators(self) {
  restart_with_admin("root")
  root = log_in("root")
  for client in [@admin, root] { expect client.delete("/coordinators/root").status() == 403 }
  expect root.delete("/coordinators/admin").status() == 204
  expect post_release(@admin, "49").status() == 403
  restart_with_admin("admin")
  expect post_release(@admin, "49").status() == 403

  restart_with_admin("third")
  expect root.delete("/coordinators/third").status() == 403
  expect log_in("third").delete("/coordinators/root").status() == 204
}

test "late releases, late bars, removals and new administrators, in turn on one server" {
  with_server(() => {
    desktop = Desktop.new()
    desktop.add_a_maintenance_release()
    desktop.send_the_old_menu_again()
    desktop.refuse_releases_and_restart()
    desktop.bar_before_the_translation()
    desktop.bar_in_a_maintenance_release()
    desktop.remove_the_note()
    join_and_leave()
    desktop.change_administrators()
  })
}
