// The routes that say who coordinates, and who is on each language's team.
import error
import json { Json }
import server/http { Request, Response, Staff }
import server/members { Member }
import server/saved_state { Tx }
import server/verbs { Verbs }
import ./access
import ./names { Tag }
import ./state { database, Seat }

pub fn add_routes(edit router: http.Router<Text>) {
  router.write("PUT /coordinators/:name", appoint)
  router.write("DELETE /coordinators/:name", dismiss)
  router.read("GET /languages/:language/team", list_team)
  router.write("PUT /languages/:language/team/:name", add_translator)
  router.write("DELETE /languages/:language/team/:name", remove_translator)
}

// `by_name` skips a name with an @ until it's confirmed as an address, which never happens here,
// since the service sends no mail. Like any name, it only says which account is meant.
fn find_member(tx: Tx, name: Str) -> Member {
  tx.members.any_by_name(name)
    else fail error.new(404, "Nobody has that name.", code: "unknown_member")
}

fn appoint(caller: Staff<Text>, request: Request, name: Str) -> Response {
  database.write(request, caller, (_, tx) => {
    access.require_administrator(tx)
    member = find_member(tx, name)
    access.require_appointable(member)
    permission = members.as_staff(caller)
    members.set_role(edit tx, member.id, access.coordinator_role, permission, database)
    http.empty(204)
  })
}

// server/members refuses this unless the caller outranks the member.
fn dismiss(caller: Staff<Text>, request: Request, name: Str) -> Response {
  database.write(request, caller, (_, tx) => {
    access.require_administrator(tx)
    member = find_member(tx, name)
    permission = members.as_staff(caller)
    members.set_role(edit tx, member.id, access.member_role, permission, database)
    http.empty(204)
  })
}

data Team is Json { translators: List<Text> }

fn list_team(_: Staff<Text>, request: Request, language: Tag) -> Team {
  ids = database.read(request, state => {
    state.require_language(language)
    state.seats.all().under(language).map(row => row.key().1)
  })

  // A member who has just left has no name, and their seat is about to be removed.
  accounts = database.members()
  Team { translators: ids.filter_map(id => accounts.get(id)?.name).sorted() }
}

fn add_translator(caller: Staff<Text>, request: Request, language: Tag, name: Str) -> Response {
  database.write(request, caller, (state, tx) => {
    state.require_language(language)
    state.seats.put((language, find_member(tx, name).id), Seat {})
    http.empty(204)
  })
}

fn remove_translator(caller: Staff<Text>, request: Request, language: Tag, name: Str) -> Response {
  database.write(request, caller, (state, tx) => {
    state.require_language(language)
    state.seats.remove((language, find_member(tx, name).id))
    http.empty(204)
  })
}
