// The routes that say who coordinates, and who is on each language's team.
import error
import json { Json }
import server/http { Request, Response, Staff }
import server/members
import server/saved_state { Tx }
import server/verbs { Verbs }
import ./access
import ./names { Tag }
import ./state { database, Seat }

pub fn add_routes(edit router: http.Router<Text>) {
  router.write("PUT /coordinators/:name", appoint)
  router.write("DELETE /coordinators/:name", dismiss)
  router.read("GET /languages/:language/team", list_team)
  router.write("PUT /languages/:language/team/:name", add_translator)
  router.write("DELETE /languages/:language/team/:name", remove_translator)
}

// `by_name` skips a name with an @ until it's confirmed as an address, which never happens here,
// since the service sends no mail. Like any name, it only says which account is meant.
fn member_id(tx: Tx, name: Str) -> Text {
  member = tx.members.any_by_name(name)
    else fail error.new(404, "Nobody has that name.", code: "unknown_member")
  member.id
}

fn appoint(caller: Staff<Text>, request: Request, name: Str) -> Response {
  set_role(caller, request, name, access.coordinator_role)
}

fn dismiss(caller: Staff<Text>, request: Request, name: Str) -> Response {
  set_role(caller, request, name, 0)
}

fn set_role(caller: Staff<Text>, request: Request, name: Str, role: Int) -> Response {
  database.write(request, caller, (_, tx) => {
    access.require_administrator(tx)
    members.set_role(edit tx, member_id(tx, name), role, members.as_staff(caller), database)
    http.empty(204)
  })
}

data Team is Json { translators: List<Text> }

fn list_team(_: Staff<Text>, request: Request, language: Tag) -> Team {
  ids = database.read(request, state => {
    state.require_language(language)
    state.seats.all().under(language).map(row => row.key().1)
  })

  // A member who has just left has no name, and their seat is about to be removed.
  accounts = database.members()
  Team { translators: ids.filter_map(id => accounts.get(id)?.name).sorted() }
}

fn add_translator(caller: Staff<Text>, request: Request, language: Tag, name: Str) -> Response {
  database.write(request, caller, (state, tx) => {
    state.require_language(language)
    state.seats.put((language, member_id(tx, name)), Seat {})
    http.empty(204)
  })
}

fn remove_translator(caller: Staff<Text>, request: Request, language: Tag, name: Str) -> Response {
  database.write(request, caller, (state, tx) => {
    state.require_language(language)
    state.seats.remove((language, member_id(tx, name)))
    http.empty(204)
  })
}
