import tasks
import server/scenarios { anonymous, kill, power_loss, start }
import ./editions { catalan, spanish }
import ./scenes {
  add_language, add_release, post_release, set_pages, with_admin, with_languages, with_project,
}

with scenarios

fn listed() -> Text { anonymous().get("/releases").json_at("releases") }

test "releases are listed by their places, and not by their names" {
  with_admin(admin => {
    for name in ["9", "10"] { add_release(admin, name, `{}`) }
    expect admin.post("/releases", `{"name":"9"}`).text_at("error") == "exists"
    expect listed() == `["9","10"]`
  })
}

test "a maintenance release gets the screens of its own line, and passes none to a later one" {
  with_project(project => {
    project.take_picture(catalan("1"), "menu", "message=open")
    project.take_picture(catalan("2"), "menu", "message=open&message=save")
    add_release(project.admin, "1.1", `{"intro":["menu"]}`, after: "1")
    project.set_table(catalan("1.1"), `{"open":"ca open"}`)
    expect listed() == `["1","1.1","2","3"]` and catalan("1.1").serves("menu", "ca menu 1")

    project.take_picture(catalan("1.1"), "menu", "message=open", "ca menu 1")
    expect catalan("3").serves("menu", "ca menu 2")
  })
}

test "a line of maintenance releases keeps its place, through later releases and a restart" {
  with_languages(["es"], project => {
    for release in ["46", "47"] { project.add_spanish_release(release) }
    project.take_picture(spanish("46"), "menu", "message=open", "F")
    project.take_picture(spanish("47"), "menu", "message=open&message=share", "G")
    project.add_spanish_release("46.1", after: "46")
    expect listed() == `["46","46.1","47"]`
    expect spanish("46.1").serves("menu", "F")
    expect spanish("46.1").entry("menu", ["picture.taken_in"]) == `"46"`
    expect not spanish("46.1").retakes().contains("menu")
    expect spanish("47").serves("menu", "G")

    project.take_picture(spanish("46.1"), "menu", "message=open", "F")
    project.add_spanish_release("48")
    project.add_spanish_release("46.2", after: "46.1")
    expect listed() == `["46","46.1","46.2","47","48"]`
    expect spanish("46.2").serves("menu", "F")
    expect spanish("46.2").entry("menu", ["picture.taken_in"]) == `"46.1"`
    expect spanish("48").serves("menu", "G")
    expect spanish("48").verdicts("menu", ["superseded_by"]) == ["null", `"47"`, `"47"`]

    (unknown, again) =
      (post_release(project.admin, "49", "99"), post_release(project.admin, "47", "46"))
    expect unknown.status() == 422 and unknown.text_at("error") == "unknown_release"
    expect again.status() == 409 and again.text_at("error") == "exists"
    kill()
    start([])
    expect listed() == `["46","46.1","46.2","47","48"]`
  })
}

test "a release goes last unless it names another, and a refused one changes nothing" {
  with_project(project => {
    admin = project.admin
    expect admin.post("/releases", `{"name":"4","after":null}`).status() == 201
    expect post_release(admin, "5", "4").body == `{"name":"5"}`
    for after in ["99", "6"] {
      reply = post_release(admin, "6", after)
      expect reply.status() == 422 and reply.text_at("error") == "unknown_release"
    }

    for after in ["1", "99"] {
      expect post_release(admin, "3", after).text_at("error") == "exists"
    }

    expect post_release(admin, "6", "").status() == 400
    expect admin.post("/releases", `{"name":"6","afer":"1"}`).status() == 400
    expect post_release(project.translator, "6", "1").status() == 403
    expect listed() == `["1","2","3","4","5"]`
  })
}

test "releases that are added at the same time each find their place" {
  with_project(project => {
    added = [("a", "1"), ("b", "1"), ("c", "2")]
    statuses = simulate(only: [], () => {
      tasks.map_index(3, i => post_release(project.admin, added[i].0, added[i].1).status())
    })

    expect statuses == [201, 201, 201]
    expect listed() is `["1","a","b","2","c","3"]` | `["1","b","a","2","c","3"]`
  })
}

test "whatever fails, a release is added in its place or not at all" {
  set_time_limit(5m)
  with_admin(admin => {
    for name in ["9", "10", "1"] { add_release(admin, name, `{}`) }
    reply = simulate(() => post_release(admin, "9.1", "9"))

    add_release(admin, "10.1", `{}`, after: "10")
    power_loss()
    start([])
    if listed() != `["9","9.1","10","10.1","1"]` {
      expect listed() == `["9","10","10.1","1"]` and reply.end is not :status(201)
    }
  })
}

test "an upload of pages replaces that release's, and counts a figure once on each" {
  with_admin(admin => {
    for name in ["4", "46"] { add_release(admin, name, `{"intro":["dock"]}`) }
    expect set_pages(admin, "4", `{"net/wifi":["menu","menu"]}`).status() == 204
    expect set_pages(admin, "4", `{"intro":["../dock"]}`).status() == 400
    expect set_pages(admin, "4", `{"intro":["dock"],"intro":["menu"]}`).status() == 400
    expect set_pages(admin, "5", `{}`).text_at("error") == "unknown_release"
    expect anonymous().get("/releases/4/pages").json_at("pages") == `{"net/wifi":["menu"]}`
    expect anonymous().get("/releases/46/pages").json_at("pages") == `{"intro":["dock"]}`
  })
}

test "a page that shows no figure isn't kept" {
  with_admin(admin => {
    add_release(admin, "46", `{"intro":["dock","menu","note"],"legal":[]}`)
    saved = anonymous().get("/releases/46/pages")
    expect saved.json_at("pages") == `{"intro":["dock","menu","note"]}`
  })
}

test "whatever fails, an upload of pages is saved whole or not at all, and is kept once acknowledged" {
  set_time_limit(5m)
  with_admin(admin => {
    // The upload drops a figure, keeps one, moves one and adds one.
    earlier = `{"intro":["dock","menu"],"wifi":["saver"]}`
    later = `{"wifi":["applet"],"intro":["menu"],"files":["saver"]}`
    for name in ["4", "46"] { add_release(admin, name, earlier) }
    reply = simulate(() => set_pages(admin, "4", later))

    saved = anonymous().get("/releases/4/pages").json_at("pages")
    if saved != later { expect saved == earlier and reply.end is not :status(204) }

    // A failed sync can leave bytes that only seem to be saved, until the power fails.
    add_language(admin, "de")
    power_loss()
    start([])
    expect anonymous().get("/releases/4/pages").json_at("pages") == saved
    expect anonymous().get("/releases/46/pages").json_at("pages") == earlier
  })
}
