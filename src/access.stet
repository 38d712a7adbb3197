// Who may do what. Anyone may read, and a route that takes `Staff` is for coordinators.
import error
import server/members { Member, Members }
import server/saved_state { Tx }
import ./state { State }

pub const member_role = 0  // A translator's rights come from their seats, and not from a role.
pub const coordinator_role = 1

// An administrator is a coordinator who may also appoint and dismiss the others. This is the lowest
// role that one has.
const administrator_role = 2

// server/members only lets staff change a role that's lower than their own. So each administrator
// gets one above all that there are, and can dismiss just those who came earlier.
pub fn next_administrator_role(accounts: Members) -> Int {
  highest = accounts.list().items.map(member => member.role).max() else 0
  max(highest + 1, administrator_role)
}

pub fn require_administrator(tx: Tx) {
  if tx.role < administrator_role {
    fail error.forbidden("Only an administrator may do that.", code: "not_administrator")
  }
}

// Appointing an administrator would lower their role, which only a dismissal may do.
pub fn require_appointable(member: Member) {
  if member.role >= administrator_role { fail error.forbidden(code: "outranked") }
}

// This goes for coordinators too, who can join a team if they need to.
pub fn require_translator(state: State, tx: Tx, language: Text) {
  claim succeeds == state.seats.has((language, tx.user_id))

  if not state.seats.has((language, tx.user_id)) {
    fail error.forbidden("You aren't on this language's team.", code: "not_on_team")
  }
}
