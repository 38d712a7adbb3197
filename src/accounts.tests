import server/scenarios { anonymous }
import ./main
import ./scenes { sign_up }

with scenarios

fn with_server(scene: fn()) {
  scenarios.run(main.main, settings: scenes.admin_settings, scene)
}

test "just after logging in, a wrong password or none doesn't delete the account" {
  with_server(() => {
    (ann, admin) = (sign_up("ann"), scenes.log_in("admin"))
    expect ann.call("DELETE", "/me", `{"password":"not the password"}`).status() == 403
    expect admin.delete("/me").status() == 403
    expect admin.put("/coordinators/ann", "").status() == 204
  })
}
