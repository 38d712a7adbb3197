// Tests that span several modules' routes. A test of one subject is in that module's own file.
import tasks
import server/access_test { Customer }
import server/request_search
import server/scenarios { Reply, anonymous }
import ./editions { catalan }
import ./scenes {
  add_language, add_release, add_translator, log_in, png, put_picture, set_barred, set_fallback,
  set_messages, sign_up, with_admin, with_project, with_server,
}

with scenarios

test "anyone may ask whether the server is ready" {
  with_server(() => { expect anonymous().get("/healthz").status() == 200 })
}

// This runs many times, with a crash, a power loss, a full disk or a failed sync at each write.
test "whatever fails, an upload is saved whole or not at all, and is kept once acknowledged" {
  set_time_limit(5m)
  with_project(project => {
    project.take_picture(catalan("1"), "menu", "message=open")
    path = "/releases/1/languages/ca/pictures/menu"
    replies: List<Reply> = simulate(() => tasks.map_index(2, i => {
      if i == 0 {
        return put_picture(project.translator, "{path}?message=save", "retaken")
      }

      set_messages(project.admin, "2", "ca", `{"help":"Ajuda","open":"Obre"}`)
    }))

    // The file and its list of messages are never from different uploads.
    review = anonymous().get("/releases/1/languages/ca/figures/menu/review")
    picture = (anonymous().get(path).bytes(), review.text_at("pictures.0.messages.0.id"))
    if picture != (png("retaken"), "save") {
      expect picture == (png("ca menu 1"), "open") and replies[0].end is not :status(200)
    }

    messages = anonymous().get("/releases/2/languages/ca/messages").json_at("messages")
    if messages != `{"help":"Ajuda","open":"Obre"}` {
      expect messages == `{"open":"ca open","quit":"ca quit","save":"ca save"}`
      expect replies[1].end is not :status(204)
    }
  })
}

test "uploads at the same time are never mixed, and a reader never sees half of one" {
  with_admin(admin => {
    pages = [`{"a":["dock"]}`, `{"b":["menu","saver"]}`, `{"c":["applet","menu"]}`]
    tables = [`{"a":"0"}`, `{"a":"1","b":"1"}`, `{"b":"2","c":"2"}`]
    lists = [`[]`, `["a","b"]`, `["b","c"]`]
    add_language(admin, "de")
    add_release(admin, "46", pages[0])
    expect set_messages(admin, "46", "de", tables[0]).status() == 204

    (path, field, versions) = each(
      ("/releases/46/pages", "pages", pages),
      ("/releases/46/languages/de/messages", "messages", tables),
      ("/releases/46/barred", "messages", lists),
    )
    replies = simulate(only: [], () => tasks.map_index(3, i => {
      if i == 0 { anonymous().get(path) } else { admin.put(path, "\{\"{field}\":{versions[i]}}") }
    }))

    expect replies.map(reply => reply.status()) == [200, 204, 204]
    expect versions.any(version => version == replies[0].json_at(field))
    expect versions[1..].any(version => version == anonymous().get(path).json_at(field))
  })
}

// A "customer" is a language's team. This passes through every route, so that the next two tests
// have a working request for each.
fn set_up_team(name: Str) -> Customer {
  admin = log_in("admin")
  (language, release) = (name.first_bytes(3), "for-{name}")
  for tag in [language, "{language}-XX"] { add_language(admin, tag) }
  expect admin.delete("/languages/{language}-XX/fallback").status() == 200
  expect set_fallback(admin, language, "{language}-XX").status() == 200
  add_release(admin, release, `{"intro":["menu","dock"]}`)
  add_release(admin, "{release}.1", `{}`, after: release)
  expect set_messages(admin, release, language, `{"open":"Open"}`).status() == 204
  expect set_barred(admin, release, ["open"]).status() == 204

  translator = add_translator(admin, language, name)
  spare = add_translator(admin, language, "{name}-spare")

  // The tests send these again, so they mustn't name the spare, who has to stay a plain translator.
  _ = sign_up("{name}-deputy")
  expect admin.put("/coordinators/{name}-deputy", "").status() == 204
  expect admin.delete("/coordinators/{name}-deputy").status() == 204

  guest = add_translator(admin, language, "{name}-guest")
  expect guest.call("DELETE", "/me", "password={name}-guest+password", :form).status() == 204

  edition = "/releases/{release}/languages/{language}"
  for picture in ["menu?message=open&confirm=true", "dock?textless=true"] {
    expect put_picture(translator, "{edition}/pictures/{picture}", name).status() == 201
  }

  Customer {
    people: [translator],
    staff: [admin],
    staff_only: [
      "/coordinators/*",
      "POST /languages",
      "/languages/:language/*",
      "POST /releases",
      "PUT /releases/:release/pages",
      "PUT /releases/:release/barred",
      "PUT /releases/:release/languages/:language/messages",
    ],
    leavers: [(spare, admin.new_request("DELETE", "/languages/{language}/team/{name}-spare", ""))],
  }
}

test "no route lets one team change another's data, or a translator do a coordinator's job" {
  set_time_limit(5m)

  // Anyone may read, and every team works on the same releases.
  access_test.run(with_server, set_up_team, [
    :shared("GET /languages"),
    :shared("GET /releases/*"),
    :shared_input("/releases/*", "release"),
  ])
}

test "no sequence of requests breaks a rule or panics" (seed: request_search.Seed) {
  set_time_limit(5m)
  request_search.run(with_server, seed, set_up_team)
}
