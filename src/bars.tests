import server/scenarios { anonymous, kill, start }
import ./scenes { set_barred, with_project }

with scenarios

fn barred(release: Str) -> List<Text> {
  json.decode<SavedList>(anonymous().get("/releases/{release}/barred").bytes()).messages
}

test "a list replaces just its release's, is sorted by bytes, and survives a restart" {
  with_project(project => {
    expect anonymous().get("/releases/1/barred").body == `{"messages":[]}`
    for release in ["1", "2"] { project.bar(release, ["open", "save"]) }

    ids: List<Text> = ["é", "save", "a b", "Z", "a\0", "save", "a", "z"]
    project.bar("2", ids)
    kill()
    start([])
    expect barred("2") == ["Z", "a", "a\0", "a b", "save", "z", "é"]

    project.bar("2", [])
    expect barred("1") == ["open", "save"] and barred("2").is_empty() and barred("3").is_empty()
  })
}

test "a list may have 1,000 different ids, and one that's refused changes nothing" {
  with_project(project => {
    ids = List.filled_by(1_000, n => n.zero_pad(4))
    project.bar("1", ids + ids)

    expect set_barred(project.admin, "1", ids + ["more"]).text_at("error") == "too_many"
    expect set_barred(project.admin, "1", ["x".repeat(513)]).status() == 400
    for bad in [`{}`, `{"messages":null}`, `{"messages":[1]}`, `{"messages":[],"more":[]}`] {
      expect project.admin.put("/releases/1/barred", bad).status() == 400
    }

    expect set_barred(project.admin, "4", []).text_at("error") == "unknown_release"
    expect anonymous().get("/releases/4/barred").text_at("error") == "unknown_release"
    expect barred("1") == ids
  })
}

test "whatever fails, a list is saved whole or not at all, and is kept once acknowledged" {
  set_time_limit(5m)
  with_project(project => {
    project.bar("1", ["open", "quit"])
    reply = simulate(() => set_barred(project.admin, "1", ["quit", "save"]))
    if barred("1") != ["quit", "save"] {
      expect barred("1") == ["open", "quit"] and reply.end is not :status(204)
    }
  })
}
