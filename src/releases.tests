import tasks
import server/scenarios { anonymous, power_loss, start }
import ./editions { catalan }
import ./scenes { add_release, post_release, with_admin, with_project }

with scenarios

fn listed() -> Text { anonymous().get("/releases").json_at("releases") }

test "a maintenance release gets the screens of its own line, and passes none to a later one" {
  with_project(project => {
    project.take_picture(catalan("1"), "menu", "message=open")
    project.take_picture(catalan("2"), "menu", "message=open&message=save")
    add_release(project.admin, "1.1", `{"intro":["menu"]}`, after: "1")
    project.set_table(catalan("1.1"), `{"open":"ca open"}`)
    expect listed() == `["1","1.1","2","3"]` and catalan("1.1").serves("menu", "ca menu 1")

    project.take_picture(catalan("1.1"), "menu", "message=open", "ca menu 1")
    expect catalan("3").serves("menu", "ca menu 2")
  })
}

test "a release goes last unless it names another, and a refused one changes nothing" {
  with_project(project => {
    admin = project.admin
    expect admin.post("/releases", `{"name":"4","after":null}`).status() == 201
    expect post_release(admin, "5", "4").body == `{"name":"5"}`
    for after in ["99", "6"] {
      reply = post_release(admin, "6", after)
      expect reply.status() == 422 and reply.text_at("error") == "unknown_release"
    }

    for after in ["1", "99"] {
      expect post_release(admin, "3", after).text_at("error") == "exists"
    }

    expect post_release(admin, "6", "").status() == 400
    expect admin.post("/releases", `{"name":"6","afer":"1"}`).status() == 400
    expect post_release(project.translator, "6", "1").status() == 403
    expect listed() == `["1","2","3","4","5"]`
  })
}

test "releases that are added at the same time each find their place" {
  with_project(project => {
    added = [("a", "1"), ("b", "1"), ("c", "2")]
    statuses = simulate(only: [], () => {
      tasks.map_index(3, i => post_release(project.admin, added[i].0, added[i].1).status())
    })

    expect statuses == [201, 201, 201]
    expect listed() is `["1","a","b","2","c","3"]` | `["1","b","a","2","c","3"]`
  })
}

test "whatever fails, a release is added in its place or not at all" {
  set_time_limit(5m)
  with_admin(admin => {
    for name in ["9", "10", "1"] { add_release(admin, name, `{}`) }
    reply = simulate(() => post_release(admin, "9.1", "9"))

    add_release(admin, "10.1", `{}`, after: "10")
    power_loss()
    start([])
    if listed() != `["9","9.1","10","10.1","1"]` {
      expect listed() == `["9","10","10.1","1"]` and reply.end is not :status(201)
    }
  })
}
