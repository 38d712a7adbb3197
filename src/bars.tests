import server/scenarios { anonymous, kill, start }
import ./editions { Edition, catalan, spanish }
import ./scenes { Project, set_barred, with_languages, with_project }

with scenarios

fn barred(release: Str) -> List<Text> {
  json.decode<SavedList>(anonymous().get("/releases/{release}/barred").bytes()).messages
}

test "a list replaces just its release's, is sorted by bytes, and survives a restart" {
  with_project(project => {
    expect anonymous().get("/releases/1/barred").body == `{"messages":[]}`
    for release in ["1", "2"] { project.bar(release, ["open", "save"]) }

    ids: List<Text> = ["é", "save", "a b", "Z", "a\0", "save", "a", "z"]
    project.bar("2", ids)
    kill()
    start([])
    expect barred("2") == ["Z", "a", "a\0", "a b", "save", "z", "é"]

    project.bar("2", [])
    expect barred("1") == ["open", "save"] and barred("2").is_empty() and barred("3").is_empty()
  })
}

test "a list may have 1,000 different ids, and one that's refused changes nothing" {
  with_project(project => {
    ids = List.filled_by(1_000, n => n.zero_pad(4))
    project.bar("1", ids + ids)

    expect set_barred(project.admin, "1", ids + ["more"]).text_at("error") == "too_many"
    expect set_barred(project.admin, "1", ["x".repeat(513)]).status() == 400
    for bad in [`{}`, `{"messages":null}`, `{"messages":[1]}`, `{"messages":[],"more":[]}`] {
      expect project.admin.put("/releases/1/barred", bad).status() == 400
    }

    expect set_barred(project.admin, "4", []).text_at("error") == "unknown_release"
    expect anonymous().get("/releases/4/barred").text_at("error") == "unknown_release"
    expect barred("1") == ids
  })
}

test "whatever fails, a list is saved whole or not at all, and is kept once acknowledged" {
  set_time_limit(5m)
  with_project(project => {
    project.bar("1", ["open", "quit"])
    reply = simulate(() => set_barred(project.admin, "1", ["quit", "save"]))
    if barred("1") != ["quit", "save"] {
      expect barred("1") == ["open", "quit"] and reply.end is not :status(204)
    }
  })
}

fn menu_barred_by(release: Str) -> Text {
  catalan(release).review("menu").json_at("pictures.0.barred_by")
}

test "a picture's own release only bars wording that its table no longer has" {
  with_project(project => {
    project.take_picture(catalan("1"), "menu", "message=open&message=save")
    project.reword(catalan("3"), "open")
    project.bar("1", ["open"])
    expect menu_barred_by("3") == "null"

    // Release 2 still has the picture's wording, which mustn't hide the bar in the one before.
    project.reword(catalan("1"), "open")
    expect menu_barred_by("3") == `"1"` and menu_barred_by("2") == "null"

    project.bar("2", ["open"])
    project.set_table(catalan("2"), `{}`)
    expect menu_barred_by("3") == `"2"` and menu_barred_by("1") == `"1"`
  })
}

test "a bar reaches a language that only rewords the message in a later release" {
  with_project(project => {
    project.take_picture(catalan("1"), "menu", "message=open")
    project.bar("2", ["open"])
    project.reword(catalan("3"), "open")
    expect menu_barred_by("2") == "null" and menu_barred_by("3") == `"2"`
    expect catalan("3").download("menu", "?stopgap=true").status() == 404
  })
}

test "each language's picture is barred by its own tables" {
  with_project(project => {
    for language in ["ca", "es"] {
      project.take_picture(Edition { release: "1", language }, "applet", "message=open")
      project.reword(Edition { release: "3", language }, "open")
    }

    project.reword(catalan("1"), "open")
    project.bar("1", ["open"])
    expect catalan("3").manifest().text_at("figures.0.stopgap.language") == "es"
  })
}

fn bar_before_the_translation(project: Project) {
  project.take_picture(spanish("46"), "note", "message=wipe", "F")
  project.take_picture(spanish("47"), "dock", "message=wipe", "G")
  project.bar("47", ["wipe"])
  for (file, figure) in [("F", "note"), ("G", "dock")] {
    expect spanish("47").serves(figure, file)
    expect spanish("47").verdicts(figure, ["barred_by"]) == ["null"]
  }

  expect spanish("48").is_hole("note")
  expect spanish("48").verdicts("note", ["barred_by"]) == [`"47"`]
  expect spanish("48").stopgap_label("dock", "G") == `"es" false "47" ["wipe"]`
  project.bar("48", ["wipe"])
  expect spanish("48").is_hole("dock")
  expect spanish("48").verdicts("dock", ["barred_by"]) == [`"48"`]
}

fn bar_in_a_maintenance_release(project: Project) {
  project.set_table(spanish("46.2"), `{"open":"Abrir","wipe":"Eliminar"}`)
  expect spanish("46.2").stopgap_label("note", "F") == `"es" false "46" ["wipe"]`
  for release in ["47", "48"] { project.bar(release, []) }
  project.bar("46.2", ["wipe"])
  for release in ["46.2", "48"] {
    expect spanish(release).is_hole("note")
    expect spanish(release).verdicts("note", ["barred_by"]) == [`"46.2"`]
  }

  expect spanish("47").serves("note", "F")
  expect spanish("48").stopgap_label("dock", "G") == `"es" false "47" ["wipe"]`
}

test "a bar covers the pictures from before its release, even if that's a maintenance release" {
  with_languages(["es"], project => {
    for release in ["46", "47", "48"] { project.add_spanish_release(release) }
    project.add_spanish_release("46.1", after: "46")
    project.add_spanish_release("46.2", after: "46.1")
    kill()
    start([])
    bar_before_the_translation(project)
    bar_in_a_maintenance_release(project)
  })
}
