import tasks
import server/scenarios { TestClient, anonymous, start, wait }
import ./scenes {
  add_language, add_release, log_in, post_release, restart_with_admin, set_pages, sign_up,
  with_admin, with_server,
}

with scenarios

test "a team has those whom a coordinator added, until they're removed or leave" {
  with_admin(admin => {
    add_language(admin, "de")
    (ann, bo) =
      (scenes.add_translator(admin, "de", "ann"), scenes.add_translator(admin, "de", "bo"))
    expect admin.get("/languages/de/team").json_at("translators") == `["ann","bo"]`
    expect admin.put("/languages/fr/team/ann", "").text_at("error") == "unknown_language"
    expect ann.delete("/languages/de/team/bo").status() == 403

    expect admin.delete("/languages/de/team/ann").status() == 204
    expect bo.call("DELETE", "/me", `{"password":"bo password"}`).status() == 204
    _ = sign_up("bo")  // Someone else takes the name, but not the seat.
    expect admin.get("/languages/de/team").json_at("translators") == "[]"
  })
}

test "a member who signed up with an e-mail address can join a team, and coordinate" {
  with_admin(admin => {
    add_language(admin, "de")
    ann = scenes.add_translator(admin, "de", "ann@example.org")
    expect admin.get("/languages/de/team").json_at("translators") == `["ann@example.org"]`
    expect admin.put("/coordinators/ann@example.org", "").status() == 204
    add_language(ann, "fr")
  })
}

test "only an administrator appoints and dismisses coordinators" {
  with_server(() => {
    (admin, cora, ann) = (log_in("admin"), sign_up("cora"), sign_up("ann"))
    expect ann.put("/coordinators/ann", "").status() == 403
    expect admin.put("/coordinators/nobody", "").text_at("error") == "unknown_member"
    expect admin.put("/coordinators/cora", "").status() == 204
    add_language(cora, "de")
    expect cora.put("/coordinators/ann", "").status() == 403
    expect cora.delete("/coordinators/admin").status() == 403
    expect admin.delete("/coordinators/admin").status() == 403

    expect admin.delete("/coordinators/cora").status() == 204
    expect cora.post("/languages", `{"tag":"fr","name":"French"}`).status() == 403
  })
}

test "a coordinator who is dismissed during an upload saves nothing" {
  with_server(() => {
    (admin, cora) = (log_in("admin"), sign_up("cora"))
    add_release(admin, "46", `{}`)
    expect admin.put("/coordinators/cora", "").status() == 204
    statuses = tasks.map_index(2, i => {
      if i == 0 {
        return set_pages(cora.with_slow_body(10s), "46", `{"intro":["menu"]}`).status()
      }

      wait(5s)
      admin.delete("/coordinators/cora").status()
    })

    // The store finds that the request's sign-in is out of date, which it answers with 401.
    expect statuses == [401, 204] and anonymous().get("/releases/46/pages").json_at("pages") == `{}`
  })
}

test "a new administrator stops an earlier one whose account was stolen" {
  with_server(() => {
    thief = log_in("admin")
    restart_with_admin("root")
    root = log_in("root")
    expect thief.delete("/coordinators/root").status() == 403
    expect root.delete("/coordinators/admin").status() == 204
    expect post_release(thief, "46").status() == 403
    expect thief.put("/coordinators/admin", "").status() == 403
  })
}

test "each administrator can dismiss the one before, and a restart doesn't undo that" {
  with_admin(admin => {
    restart_with_admin("root")
    root = log_in("root")
    for client in [admin, root] { expect client.delete("/coordinators/root").status() == 403 }
    expect root.delete("/coordinators/admin").status() == 204
    expect post_release(admin, "49").status() == 403
    restart_with_admin("admin")
    expect post_release(admin, "49").status() == 403

    restart_with_admin("third")
    expect root.delete("/coordinators/third").status() == 403
    expect log_in("third").delete("/coordinators/root").status() == 204
  })
}

test "a new ADMIN_PASSWORD changes nothing, and dismissing an administrator undoes no appointment" {
  with_admin(admin => {
    cora = sign_up("cora")
    expect admin.put("/coordinators/cora", "").status() == 204

    start(["ADMIN_NAME=admin", "ADMIN_PASSWORD=another password"])
    for (password, status) in [("another+password", 401), ("admin+password", 200)] {
      expect anonymous().post("/login", "name=admin&password={password}", :form).status() == status
    }

    restart_with_admin("root")
    expect log_in("root").delete("/coordinators/admin").status() == 204
    expect post_release(cora, "47").status() == 201
  })
}

test "when two administrators dismiss each other at once, the later one wins" {
  with_server(() => {
    restart_with_admin("root")
    (names, clients) = (["admin", "root"], [log_in("admin"), log_in("root")])
    statuses = simulate(only: [], () => {
      tasks.map_index(2, i => clients[i].delete("/coordinators/{names[1 - i]}").status())
    })

    expect statuses == [403, 204]
    expect clients.map(client => post_release(client, "46").status()) == [403, 201]
  })
}

// Cora signs up by herself, so the operator can't use her name unless she has left.
type Person = admin | root | third | fourth | cora

type Step =
  | restart_with(Person)
  | appoint(by: Person, Person)
  | dismiss(by: Person, Person)
  | leave(Person)

// A plain model of who may do what. An administrator is a coordinator too.
data Roster {
  used: List<Person> = [],                   // the names that the operator has tried
  clients: Map<Person, TestClient> = Map(),  // for those who have an account
  coordinators: Set<Person> = Set(),
  administrators: List<Person> = [],  // in the order that the operator added them
}

fn Roster.add_administrator(edit self, person: Person) {
  @clients[person] = log_in(person.name)
  @coordinators.add(person)
  @administrators.push(person)
}

fn Roster.take_rights(edit self, person: Person) {
  _ = @coordinators.swap_remove(person)
  @administrators.retain(other => other != person)
}

// Returns the status for `by`'s request about `person`, if an administrator `may` make it.
fn Roster.status_for(self, by: Person, person: Person, may: Bool) -> Int {
  if not @administrators.has(by) { return 403 }
  if not @clients.has(person) { 404 } else if may { 204 } else { 403 }
}

fn Roster.take_step(edit self, step: Step) {
  match step {
    :restart_with(person) => {
      restart_with_admin(person.name)
      if not @used.has(person) and not @clients.has(person) { @add_administrator(person) }
      @used.push(person)
    }
    :appoint(by, person) => if @clients.has(by) {
      status = @clients[by].put("/coordinators/{person.name}", "").status()
      expect status == @status_for(by, person, not @administrators.has(person))
      if status == 204 { @coordinators.add(person) }
    }
    :dismiss(by, person) => if @clients.has(by) {
      from_caller_on = @administrators[(@administrators.find(by) else 0)..]
      status = @clients[by].delete("/coordinators/{person.name}").status()
      expect status == @status_for(by, person, not from_caller_on.has(person))
      if status == 204 { @take_rights(person) }
    }
    :leave(person) => if @clients.swap_remove(person) is some(client) {
      expect client.call("DELETE", "/me", "\{\"password\":\"{person.name} password\"}").status()
        == 204
      @take_rights(person)
    }
  }
}

// Each request here changes nothing, and gets 404 just if its caller has the right to make it.
fn Roster.check(self) {
  for person, client in @clients {
    expect client.get("/languages/de/team").status()
      == if @coordinators.has(person) { 404 } else { 403 }
    expect client.delete("/coordinators/nobody").status()
      == if @administrators.has(person) { 404 } else { 403 }
  }
}

test "just the later administrators can take one's rights, however they come and go" (
  opening: [Person; 3],
  steps: [Step; 20],
) {
  set_time_limit(2m)
  with_server(() => {
    var roster = Roster { used: [:admin] }
    roster.clients[:cora] = sign_up("cora")
    roster.add_administrator(:admin)
    for person in opening { roster.take_step(:restart_with(person)) }
    for step in steps {
      roster.take_step(step)
      roster.check()
    }

    // Whatever went before, one more administrator can dismiss everybody.
    restart_with_admin("last")
    last = log_in("last")
    for person in roster.clients.keys() {
      expect last.delete("/coordinators/{person.name}").status() == 204
      roster.take_rights(person)
    }

    roster.check()
  })
}
