// Who may do what. Anyone may read, and a route that takes `Staff` is for coordinators.
import error
import server/saved_state { Tx }
import ./state { State }

pub const coordinator_role = 1

// An administrator is a coordinator who may also appoint and dismiss the others.
pub const administrator_role = 2

pub fn require_administrator(tx: Tx) {
  if tx.role < administrator_role {
    fail error.forbidden("Only an administrator may do that.", code: "not_administrator")
  }
}

// This goes for coordinators too, who can join a team if they need to.
pub fn require_translator(state: State, tx: Tx, language: Text) {
  claim succeeds == state.seats.has((language, tx.user_id))

  if not state.seats.has((language, tx.user_id)) {
    fail error.forbidden("You aren't on this language's team.", code: "not_on_team")
  }
}
