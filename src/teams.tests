import server/scenarios
import ./main
import ./scenes { log_in, post_release, sign_up }

with scenarios

fn with_server(scene: fn()) {
  scenarios.run(main.main, settings: scenes.admin_settings, scene)
}

test "a new administrator stops an earlier one whose account was stolen" {
  with_server(() => {
    thief = log_in("admin")
    scenes.restart_with_admin("root")
    root = log_in("root")
    expect thief.delete("/coordinators/root").status() == 403
    expect root.delete("/coordinators/admin").status() == 204
    expect post_release(thief, "46").status() == 403
    expect thief.put("/coordinators/admin", "").status() == 403
  })
}
