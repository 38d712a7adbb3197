import tasks
import server/scenarios { anonymous, kill, start }
import ./scenes { add_language, log_in, post_language, sign_up, with_admin, with_server }

with scenarios

test "a coordinator adds a language once, and it survives a crash" {
  with_admin(admin => {
    add_language(admin, "pt-BR")
    expect admin.post("/languages", `{"tag":"pt-BR","name":"Again"}`).status() == 409
    expect admin.post("/languages", `{"tag":"pt_BR","name":"Again"}`).status() == 400
    expect sign_up("ann").post("/languages", `{"tag":"de","name":"German"}`).status() == 403
    expect anonymous().post("/languages", `{"tag":"de","name":"German"}`).status() == 401

    kill()
    start([])
    listed = anonymous().get("/languages")
    expect listed.int_at("languages.size") == 1 and listed.text_at("languages.0.tag") == "pt-BR"
  })
}

test "a language can't be added again with its subtags in another order" {
  with_admin(admin => {
    add_language(admin, "sr-Latn-RS")
    expect admin.post("/languages", `{"tag":"sr-RS-Latn","name":"Again"}`).status() == 400
    expect anonymous().get("/languages").int_at("languages.size") == 1
  })
}

test "of all the ways to arrange and repeat a tag's subtags, only the standard ones are accepted" {
  with_admin(admin => {
    standard = ["", "-Latn"].flat_map(script => ["", "-ES", "-419"].flat_map(region => {
      ["", "-valencia"].map(variant => "ca{script}{region}{variant}")
    }))

    subtags = ["", "-Latn", "-ES", "-419", "-valencia"]
    tags = subtags.flat_map(a => subtags.flat_map(b => subtags.map(c => "ca{a}{b}{c}")))
    for tag in Set.of(tags) {
      reply = post_language(admin, tag)
      expect (tag, reply.status()) == (tag, if standard.has(tag) { 201 } else { 400 })
    }
  })
}

test "a chain follows each fallback, and can't be closed into a loop" {
  with_admin(admin => {
    for tag in ["en", "es"] { add_language(admin, tag) }
    catalan = admin.post("/languages", `{"tag":"ca","name":"Català","fallback":"es"}`)
    expect catalan.json_at("chain") == `["ca","es"]`
    expect scenes.set_fallback(admin, "es", "en").status() == 200
    expect anonymous().get("/languages").json_at("languages.0.chain") == `["ca","es","en"]`

    for tag in ["ca", "es", "en"] {
      expect scenes.set_fallback(admin, "en", tag).text_at("error") == "loop"
    }

    expect scenes.set_fallback(admin, "en", "fr").text_at("error") == "unknown_fallback"
    expect admin.post("/languages", `{"tag":"fr","name":"F","fallback":"fr"}`).status() == 409
    expect anonymous().get("/languages").int_at("languages.size") == 3

    expect admin.delete("/languages/es/fallback").json_at("chain") == `["es"]`
    expect scenes.set_fallback(admin, "en", "ca").json_at("chain") == `["en","ca","es"]`
  })
}

test "when three requests would close a loop between them, just one is refused" {
  with_server(() => {
    (admin, tags) = (log_in("admin"), ["ca", "es", "pt"])
    for tag in tags { add_language(admin, tag) }
    statuses = simulate(only: [], () => {
      tasks.map_index(3, i => scenes.set_fallback(admin, tags[i], tags[(i + 1) % 3]).status())
    })

    expect statuses.sorted() == [200, 200, 409]
  })
}
