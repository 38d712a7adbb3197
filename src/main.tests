// These tests run the real server on a simulated network, disk and clock.
import server/scenarios { anonymous, day, kill, start, wait }
import ./scenes { add_language, log_in, sign_up }

with scenarios

fn with_server(scene: fn()) { scenarios.run(main, settings: scenes.admin_settings, scene) }

test "a coordinator adds a language once, and it survives a crash" {
  with_server(() => {
    admin = log_in("admin")
    add_language(admin, "pt-BR")
    expect admin.post("/languages", `{"tag":"pt-BR","name":"Again"}`).status() == 409
    expect admin.post("/languages", `{"tag":"pt_BR","name":"Again"}`).status() == 400
    expect sign_up("ann").post("/languages", `{"tag":"de","name":"German"}`).status() == 403
    expect anonymous().post("/languages", `{"tag":"de","name":"German"}`).status() == 401

    kill()
    start([])
    listed = anonymous().get("/languages")
    expect listed.int_at("languages.size") == 1 and listed.text_at("languages.0.tag") == "pt-BR"
  })
}

test "an old session needs the password to delete the account" {
  with_server(() => {
    ann = sign_up("ann")
    wait(day)
    expect ann.delete("/me").status() == 403
    expect ann.call("DELETE", "/me", `{"password":"ann password"}`).status() == 204
  })
}
