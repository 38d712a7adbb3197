import json
import server/scenarios { anonymous, day, wait }
import ./editions { spanish }
import ./scenes { put_picture, sign_up, with_illustrated_manual, with_server }

with scenarios

test "logging out ends that session, and no other" {
  with_illustrated_manual(project => {
    path = spanish("46").path("pictures/menu?message=open")
    expect put_picture(project.translator, path, "new").status() == 200

    (first, second) = (project.translator, scenes.log_in("ann"))
    expect first.post("/logout", "").status() == 204
    expect put_picture(first, path, "new").status() == 401
    expect put_picture(second, path, "new").status() == 200
  })
}

test "a team's pictures stay when their translator deletes the account" {
  with_illustrated_manual(project => {
    edition = spanish("46")
    expect project.upload(edition, "menu", "message=open", "new").status() == 200
    manifest = edition.manifest().body

    expect project.translator.call("DELETE", "/me", `{"password":"ann password"}`).status() == 204
    expect edition.manifest().body == manifest
    expect edition.retakes().json_at("retakes") == "[]" and edition.serves("menu", "new")
  })
}

test "just after logging in, a wrong password or none doesn't delete the account" {
  with_server(() => {
    (ann, admin) = (sign_up("ann"), scenes.log_in("admin"))
    expect ann.call("DELETE", "/me", `{"password":"not the password"}`).status() == 403
    expect admin.delete("/me").status() == 403
    expect admin.put("/coordinators/ann", "").status() == 204
  })
}

test "after a refused deletion, a member can log in again and leave" {
  with_server(() => {
    bo = sign_up("bo")
    expect bo.call("DELETE", "/me", `{"password":"not the password"}`).status() == 403
    expect bo.delete("/me").status() == 403
    expect scenes.log_in("bo").call("DELETE", "/me", `{"password":"bo password"}`).status() == 204
  })
}

test "an old session needs the password to delete the account" {
  with_server(() => {
    ann = sign_up("ann")
    wait(day)
    expect ann.delete("/me").status() == 403
    expect ann.call("DELETE", "/me", `{"password":"ann password"}`).status() == 204
  })
}

type Age = Int where 0 <= it <= 1_200  // in seconds

test "only its own password deletes an account, however old the session is" (
  age: Age,
  guess: Text,
) {
  with_server(() => {
    _ = sign_up("bo")
    (name, client) = if each(true, false) {
      ("ann", sign_up("ann"))
    } else {
      ("admin", scenes.log_in("admin"))
    }

    wait(Duration.from_seconds(age))
    right = json.object().put("password", "{name} password").finish()
    wrong = json.object().put("password", "{name} password {guess}").finish()
    for body in ["", `{}`, `{"password":""}`, `{"password":"bo password"}`, wrong] {
      expect (body, client.call("DELETE", "/me", body).status()) == (body, 403)
    }

    expect client.call("DELETE", "/me", right).status() == 204
    expect anonymous().post("/login", "name={name}&password={name}+password", :form).status() == 401
  })
}
