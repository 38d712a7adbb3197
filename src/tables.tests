import server/scenarios { anonymous, kill, start }
import ./scenes { add_language, add_release, set_messages, with_admin }

with scenarios

test "an upload replaces one whole message table, and a bad one changes nothing" {
  with_admin(admin => {
    add_release(admin, "46", `{}`)
    for tag in ["pt", "pt-BR"] {
      add_language(admin, tag)
      expect set_messages(admin, "46", tag, `{"a":"1","b":"2","c":"3"}`).status() == 204
    }

    expect set_messages(admin, "46", "pt", `{"d":"4","b":"two","a":"1"}`).status() == 204
    for bad in [`{"a":""}`, `{"":"1"}`, `{"a":"1","a":"2"}`, `{"a":null}`] {
      expect set_messages(admin, "46", "pt", bad).status() == 400
    }

    expect set_messages(admin, "47", "pt", `{}`).text_at("error") == "unknown_release"
    expect set_messages(admin, "46", "de", `{}`).text_at("error") == "unknown_language"

    kill()
    start([])
    portuguese = anonymous().get("/releases/46/languages/pt/messages")
    brazilian = anonymous().get("/releases/46/languages/pt-BR/messages")
    expect portuguese.json_at("messages") == `{"a":"1","b":"two","d":"4"}`
    expect brazilian.json_at("messages") == `{"a":"1","b":"2","c":"3"}`
  })
}
