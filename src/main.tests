// These tests run the real server on a simulated network, disk and clock.
import json
import tasks
import server/access_test { Customer }
import server/request_search
import server/scenarios { Reply, anonymous, day, kill, power_loss, start, wait }
import ./editions { catalan }
import ./scenes {
  add_language, add_release, add_translator, log_in, png, put_picture, set_barred, set_fallback,
  set_messages, set_pages, sign_up, with_admin, with_project, with_server,
}

with scenarios

test "a coordinator adds a language once, and it survives a crash" {
  with_admin(admin => {
    add_language(admin, "pt-BR")
    expect admin.post("/languages", `{"tag":"pt-BR","name":"Again"}`).status() == 409
    expect admin.post("/languages", `{"tag":"pt_BR","name":"Again"}`).status() == 400
    expect sign_up("ann").post("/languages", `{"tag":"de","name":"German"}`).status() == 403
    expect anonymous().post("/languages", `{"tag":"de","name":"German"}`).status() == 401

    kill()
    start([])
    listed = anonymous().get("/languages")
    expect listed.int_at("languages.size") == 1 and listed.text_at("languages.0.tag") == "pt-BR"
  })
}

test "a language can't be added again with its subtags in another order" {
  with_admin(admin => {
    add_language(admin, "sr-Latn-RS")
    expect admin.post("/languages", `{"tag":"sr-RS-Latn","name":"Again"}`).status() == 400
    expect anonymous().get("/languages").int_at("languages.size") == 1
  })
}

test "of all the ways to arrange and repeat a tag's subtags, only the standard ones are accepted" {
  with_admin(admin => {
    standard = ["", "-Latn"].flat_map(script => ["", "-ES", "-419"].flat_map(region => {
      ["", "-valencia"].map(variant => "ca{script}{region}{variant}")
    }))

    subtags = ["", "-Latn", "-ES", "-419", "-valencia"]
    tags = subtags.flat_map(a => subtags.flat_map(b => subtags.map(c => "ca{a}{b}{c}")))
    for tag in Set.of(tags) {
      reply = admin.post("/languages", json.object().put("tag", tag).put("name", "Català").finish())
      expect (tag, reply.status()) == (tag, if standard.has(tag) { 201 } else { 400 })
    }
  })
}

test "an old session needs the password to delete the account" {
  with_server(() => {
    ann = sign_up("ann")
    wait(day)
    expect ann.delete("/me").status() == 403
    expect ann.call("DELETE", "/me", `{"password":"ann password"}`).status() == 204
  })
}

test "only an administrator appoints and dismisses coordinators" {
  with_server(() => {
    (admin, cora, ann) = (log_in("admin"), sign_up("cora"), sign_up("ann"))
    expect ann.put("/coordinators/ann", "").status() == 403
    expect admin.put("/coordinators/nobody", "").text_at("error") == "unknown_member"
    expect admin.put("/coordinators/cora", "").status() == 204
    add_language(cora, "de")
    expect cora.put("/coordinators/ann", "").status() == 403
    expect cora.delete("/coordinators/admin").status() == 403
    expect admin.delete("/coordinators/admin").status() == 403

    expect admin.delete("/coordinators/cora").status() == 204
    expect cora.post("/languages", `{"tag":"fr","name":"French"}`).status() == 403
  })
}

test "a coordinator who is dismissed during an upload saves nothing" {
  with_server(() => {
    (admin, cora) = (log_in("admin"), sign_up("cora"))
    add_release(admin, "46", `{}`)
    expect admin.put("/coordinators/cora", "").status() == 204
    statuses = tasks.map_index(2, i => {
      if i == 0 {
        return set_pages(cora.with_slow_body(10s), "46", `{"intro":["menu"]}`).status()
      }

      wait(5s)
      admin.delete("/coordinators/cora").status()
    })

    // The store finds that the request's sign-in is out of date, which it answers with 401.
    expect statuses == [401, 204] and anonymous().get("/releases/46/pages").json_at("pages") == `{}`
  })
}

test "a team has those whom a coordinator added, until they're removed or leave" {
  with_admin(admin => {
    add_language(admin, "de")
    (ann, bo) = (add_translator(admin, "de", "ann"), add_translator(admin, "de", "bo"))
    expect admin.get("/languages/de/team").json_at("translators") == `["ann","bo"]`
    expect admin.put("/languages/fr/team/ann", "").text_at("error") == "unknown_language"
    expect ann.delete("/languages/de/team/bo").status() == 403

    expect admin.delete("/languages/de/team/ann").status() == 204
    expect bo.call("DELETE", "/me", `{"password":"bo password"}`).status() == 204
    _ = sign_up("bo")  // Someone else takes the name, but not the seat.
    expect admin.get("/languages/de/team").json_at("translators") == "[]"
  })
}

test "a member who signed up with an e-mail address can join a team, and coordinate" {
  with_admin(admin => {
    add_language(admin, "de")
    ann = add_translator(admin, "de", "ann@example.org")
    expect admin.get("/languages/de/team").json_at("translators") == `["ann@example.org"]`
    expect admin.put("/coordinators/ann@example.org", "").status() == 204
    add_language(ann, "fr")
  })
}

test "a chain follows each fallback, and can't be closed into a loop" {
  with_admin(admin => {
    for tag in ["en", "es"] { add_language(admin, tag) }
    catalan = admin.post("/languages", `{"tag":"ca","name":"Català","fallback":"es"}`)
    expect catalan.json_at("chain") == `["ca","es"]`
    expect set_fallback(admin, "es", "en").status() == 200
    expect anonymous().get("/languages").json_at("languages.0.chain") == `["ca","es","en"]`

    for tag in ["ca", "es", "en"] {
      expect set_fallback(admin, "en", tag).text_at("error") == "loop"
    }

    expect set_fallback(admin, "en", "fr").text_at("error") == "unknown_fallback"
    expect admin.post("/languages", `{"tag":"fr","name":"F","fallback":"fr"}`).status() == 409
    expect anonymous().get("/languages").int_at("languages.size") == 3

    expect admin.delete("/languages/es/fallback").json_at("chain") == `["es"]`
    expect set_fallback(admin, "en", "ca").json_at("chain") == `["en","ca","es"]`
  })
}

test "when three requests would close a loop between them, just one is refused" {
  with_server(() => {
    (admin, tags) = (log_in("admin"), ["ca", "es", "pt"])
    for tag in tags { add_language(admin, tag) }
    statuses = simulate(only: [], () => {
      tasks.map_index(3, i => set_fallback(admin, tags[i], tags[(i + 1) % 3]).status())
    })

    expect statuses.sorted() == [200, 200, 409]
  })
}

test "releases are listed in the order that they were added" {
  with_admin(admin => {
    for name in ["9", "10"] { add_release(admin, name, `{}`) }
    expect admin.post("/releases", `{"name":"9"}`).text_at("error") == "exists"
    expect anonymous().get("/releases").json_at("releases") == `["9","10"]`
  })
}

test "an upload of pages replaces that release's, and counts a figure once on each" {
  with_admin(admin => {
    for name in ["4", "46"] { add_release(admin, name, `{"intro":["dock"]}`) }
    expect set_pages(admin, "4", `{"net/wifi":["menu","menu"]}`).status() == 204
    expect set_pages(admin, "4", `{"intro":["../dock"]}`).status() == 400
    expect set_pages(admin, "4", `{"intro":["dock"],"intro":["menu"]}`).status() == 400
    expect set_pages(admin, "5", `{}`).text_at("error") == "unknown_release"
    expect anonymous().get("/releases/4/pages").json_at("pages") == `{"net/wifi":["menu"]}`
    expect anonymous().get("/releases/46/pages").json_at("pages") == `{"intro":["dock"]}`
  })
}

test "an upload replaces one whole message table, and a bad one changes nothing" {
  with_admin(admin => {
    add_release(admin, "46", `{}`)
    for tag in ["pt", "pt-BR"] {
      add_language(admin, tag)
      expect set_messages(admin, "46", tag, `{"a":"1","b":"2","c":"3"}`).status() == 204
    }

    expect set_messages(admin, "46", "pt", `{"d":"4","b":"two","a":"1"}`).status() == 204
    for bad in [`{"a":""}`, `{"":"1"}`, `{"a":"1","a":"2"}`, `{"a":null}`] {
      expect set_messages(admin, "46", "pt", bad).status() == 400
    }

    expect set_messages(admin, "47", "pt", `{}`).text_at("error") == "unknown_release"
    expect set_messages(admin, "46", "de", `{}`).text_at("error") == "unknown_language"

    kill()
    start([])
    portuguese = anonymous().get("/releases/46/languages/pt/messages")
    brazilian = anonymous().get("/releases/46/languages/pt-BR/messages")
    expect portuguese.json_at("messages") == `{"a":"1","b":"two","d":"4"}`
    expect brazilian.json_at("messages") == `{"a":"1","b":"2","c":"3"}`
  })
}

// This runs many times, with a crash, a power loss, a full disk or a failed sync at each write.
test "whatever fails, an upload is saved whole or not at all, and is kept once acknowledged" {
  set_time_limit(5m)
  with_project(project => {
    project.take_picture(catalan("1"), "menu", "message=open")
    path = "/releases/1/languages/ca/pictures/menu"
    replies: List<Reply> = simulate(() => tasks.map_index(2, i => {
      if i == 0 {
        return put_picture(project.translator, "{path}?message=save", "retaken")
      }

      set_messages(project.admin, "2", "ca", `{"help":"Ajuda","open":"Obre"}`)
    }))

    // The file and its list of messages are never from different uploads.
    review = anonymous().get("/releases/1/languages/ca/figures/menu/review")
    picture = (anonymous().get(path).bytes(), review.text_at("pictures.0.messages.0.id"))
    if picture != (png("retaken"), "save") {
      expect picture == (png("ca menu 1"), "open") and replies[0].end is not :status(200)
    }

    messages = anonymous().get("/releases/2/languages/ca/messages").json_at("messages")
    if messages != `{"help":"Ajuda","open":"Obre"}` {
      expect messages == `{"open":"ca open","quit":"ca quit","save":"ca save"}`
      expect replies[1].end is not :status(204)
    }
  })
}

test "whatever fails, an upload of pages is saved whole or not at all, and is kept once acknowledged" {
  set_time_limit(5m)
  with_admin(admin => {
    // The upload drops a figure, keeps one, moves one and adds one.
    earlier = `{"intro":["dock","menu"],"wifi":["saver"]}`
    later = `{"wifi":["applet"],"intro":["menu"],"files":["saver"]}`
    for name in ["4", "46"] { add_release(admin, name, earlier) }
    reply = simulate(() => set_pages(admin, "4", later))

    saved = anonymous().get("/releases/4/pages").json_at("pages")
    if saved != later { expect saved == earlier and reply.end is not :status(204) }

    // A failed sync can leave bytes that only seem to be saved, until the power fails.
    add_language(admin, "de")
    power_loss()
    start([])
    expect anonymous().get("/releases/4/pages").json_at("pages") == saved
    expect anonymous().get("/releases/46/pages").json_at("pages") == earlier
  })
}

test "uploads at the same time are never mixed, and a reader never sees half of one" {
  with_admin(admin => {
    pages = [`{"a":["dock"]}`, `{"b":["menu","saver"]}`, `{"c":["applet","menu"]}`]
    tables = [`{"a":"0"}`, `{"a":"1","b":"1"}`, `{"b":"2","c":"2"}`]
    lists = [`[]`, `["a","b"]`, `["b","c"]`]
    add_language(admin, "de")
    add_release(admin, "46", pages[0])
    expect set_messages(admin, "46", "de", tables[0]).status() == 204

    (path, field, versions) = each(
      ("/releases/46/pages", "pages", pages),
      ("/releases/46/languages/de/messages", "messages", tables),
      ("/releases/46/barred", "messages", lists),
    )
    replies = simulate(only: [], () => tasks.map_index(3, i => {
      if i == 0 { anonymous().get(path) } else { admin.put(path, "\{\"{field}\":{versions[i]}}") }
    }))

    expect replies.map(reply => reply.status()) == [200, 204, 204]
    expect versions.any(version => version == replies[0].json_at(field))
    expect versions[1..].any(version => version == anonymous().get(path).json_at(field))
  })
}

// A "customer" is a language's team. This passes through every route, so that the next two tests
// have a working request for each.
fn set_up_team(name: Str) -> Customer {
  admin = log_in("admin")
  (language, release) = (name.first_bytes(3), "for-{name}")
  for tag in [language, "{language}-XX"] { add_language(admin, tag) }
  expect admin.delete("/languages/{language}-XX/fallback").status() == 200
  expect set_fallback(admin, language, "{language}-XX").status() == 200
  add_release(admin, release, `{"intro":["menu","dock"]}`)
  add_release(admin, "{release}.1", `{}`, after: release)
  expect set_messages(admin, release, language, `{"open":"Open"}`).status() == 204
  expect set_barred(admin, release, ["open"]).status() == 204

  translator = add_translator(admin, language, name)
  spare = add_translator(admin, language, "{name}-spare")

  // The tests send these again, so they mustn't name the spare, who has to stay a plain translator.
  _ = sign_up("{name}-deputy")
  expect admin.put("/coordinators/{name}-deputy", "").status() == 204
  expect admin.delete("/coordinators/{name}-deputy").status() == 204

  guest = add_translator(admin, language, "{name}-guest")
  expect guest.call("DELETE", "/me", "password={name}-guest+password", :form).status() == 204

  edition = "/releases/{release}/languages/{language}"
  for picture in ["menu?message=open&confirm=true", "dock?textless=true"] {
    expect put_picture(translator, "{edition}/pictures/{picture}", name).status() == 201
  }

  Customer {
    people: [translator],
    staff: [admin],
    staff_only: [
      "/coordinators/*",
      "POST /languages",
      "/languages/:language/*",
      "POST /releases",
      "PUT /releases/:release/pages",
      "PUT /releases/:release/barred",
      "PUT /releases/:release/languages/:language/messages",
    ],
    leavers: [(spare, admin.new_request("DELETE", "/languages/{language}/team/{name}-spare", ""))],
  }
}

test "no route lets one team change another's data, or a translator do a coordinator's job" {
  set_time_limit(5m)

  // Anyone may read, and every team works on the same releases.
  access_test.run(with_server, set_up_team, [
    :shared("GET /languages"),
    :shared("GET /releases/*"),
    :shared_input("/releases/*", "release"),
  ])
}

test "no sequence of requests breaks a rule or panics" (seed: request_search.Seed) {
  set_time_limit(5m)
  request_search.run(with_server, seed, set_up_team)
}
