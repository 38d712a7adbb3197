// One server goes through maintenance releases, late bars, a removal and changes of administrator.
import server/scenarios { anonymous, kill, start }
import ./editions { hash_of, spanish }
import ./scenes {
  Project, add_release, log_in, png, post_release, restart_with_admin, sign_up, with_languages,
}

with scenarios

table messages_of(release: Str) -> Str {
  "47" => `{"open":"Abrir","share":"Compartir","wipe":"Borrar"}`
  "48" => `{"open":"Abrir","share":"Compartir","wipe":"Archivar"}`
  else => `{"open":"Abrir","wipe":"Borrar"}`
}

fn add_in_spanish(project: Project, release: Str, after: Str? = none) {
  add_release(project.admin, release, `{"intro":["menu","note","dock"]}`, after)
  project.set_table(spanish(release), messages_of(release))
}

fn releases() -> Text { anonymous().get("/releases").json_at("releases") }

fn add_a_maintenance_release(project: Project) {
  for release in ["46", "47"] { add_in_spanish(project, release) }
  project.take_picture(spanish("46"), "menu", "message=open", "F")
  project.take_picture(spanish("47"), "menu", "message=open&message=share", "G")
  add_in_spanish(project, "46.1", after: "46")
  expect releases() == `["46","46.1","47"]`
  expect spanish("46.1").serves("menu", "F")
  expect spanish("46.1").entry("menu", ["picture.taken_in"]) == `"46"`
  expect not spanish("46.1").retakes().contains("menu")
  expect spanish("47").serves("menu", "G")
}

fn send_the_old_menu_again(project: Project) {
  project.take_picture(spanish("46.1"), "menu", "message=open", "F")
  add_in_spanish(project, "48")
  add_in_spanish(project, "46.2", after: "46.1")
  expect releases() == `["46","46.1","46.2","47","48"]`
  expect spanish("46.2").serves("menu", "F")
  expect spanish("46.2").entry("menu", ["picture.taken_in"]) == `"46.1"`
  expect spanish("48").serves("menu", "G")
  expect spanish("48").verdicts("menu", ["superseded_by"]) == ["null", `"47"`, `"47"`]
}

fn refuse_releases_and_restart(project: Project) {
  (unknown, again) =
    (post_release(project.admin, "49", "99"), post_release(project.admin, "47", "46"))
  expect unknown.status() == 422 and unknown.text_at("error") == "unknown_release"
  expect again.status() == 409 and again.text_at("error") == "exists"
  kill()
  start([])
  expect releases() == `["46","46.1","46.2","47","48"]`
}

fn bar_before_the_translation(project: Project) {
  project.take_picture(spanish("46"), "note", "message=wipe", "F")
  project.take_picture(spanish("47"), "dock", "message=wipe", "G")
  project.bar("47", ["wipe"])
  for (file, figure) in [("F", "note"), ("G", "dock")] {
    expect spanish("47").serves(figure, file)
    expect spanish("47").verdicts(figure, ["barred_by"]) == ["null"]
  }

  expect spanish("48").is_hole("note")
  expect spanish("48").verdicts("note", ["barred_by"]) == [`"47"`]
  expect spanish("48").stopgap_label("dock", "G") == `"es" false "47" ["wipe"]`
  project.bar("48", ["wipe"])
  expect spanish("48").is_hole("dock")
  expect spanish("48").verdicts("dock", ["barred_by"]) == [`"48"`]
}

fn bar_in_a_maintenance_release(project: Project) {
  project.set_table(spanish("46.2"), `{"open":"Abrir","wipe":"Eliminar"}`)
  expect spanish("46.2").stopgap_label("note", "F") == `"es" false "46" ["wipe"]`
  for release in ["47", "48"] { project.bar(release, []) }
  project.bar("46.2", ["wipe"])
  for release in ["46.2", "48"] {
    expect spanish(release).is_hole("note")
    expect spanish(release).verdicts("note", ["barred_by"]) == [`"46.2"`]
  }

  expect spanish("47").serves("note", "F")
  expect spanish("48").stopgap_label("dock", "G") == `"es" false "47" ["wipe"]`
}

fn remove_the_note(project: Project) {
  path = "/releases/46/languages/es/pictures/note"
  for (query, status, code) in [
    ("sha=00", 400, "unknown_parameter"),
    ("sha256={hash_of("F")}&x=1", 400, "unknown_parameter"),
    ("sha256=00", 409, "replaced"),
  ] {
    reply = project.translator.delete("{path}?{query}")
    expect reply.status() == status and reply.text_at("error") == code
    expect anonymous().get(path).bytes() == png("F")
  }

  expect project.translator.delete("{path}?sha256={hash_of("F")}").status() == 204
}

fn join_and_leave() {
  bo = sign_up("bo")
  expect bo.call("DELETE", "/me", `{"password":"not the password"}`).status() == 403
  expect bo.delete("/me").status() == 403
  expect log_in("bo").call("DELETE", "/me", `{"password":"bo password"}`).status() == 204
}

fn change_administrators(project: Project) {
  restart_with_admin("root")
  root = log_in("root")
  for client in [project.admin, root] { expect client.delete("/coordinators/root").status() == 403 }
  expect root.delete("/coordinators/admin").status() == 204
  expect post_release(project.admin, "49").status() == 403
  restart_with_admin("admin")
  expect post_release(project.admin, "49").status() == 403

  restart_with_admin("third")
  expect root.delete("/coordinators/third").status() == 403
  expect log_in("third").delete("/coordinators/root").status() == 204
}

test "late releases, late bars, removals and new administrators, in turn on one server" {
  with_languages(["es"], project => {
    add_a_maintenance_release(project)
    send_the_old_menu_again(project)
    refuse_releases_and_restart(project)
    bar_before_the_translation(project)
    bar_in_a_maintenance_release(project)
    remove_the_note(project)
    join_and_leave()
    change_administrators(project)
  })
}
