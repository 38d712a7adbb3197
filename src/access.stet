// Who may do what. Anyone may read, and a route that takes `Staff` is for coordinators.
import error
import server/saved_state { Tx }

pub const coordinator_role = 1

// An administrator is a coordinator who may also appoint and dismiss the others.
pub const administrator_role = 2

pub fn require_administrator(tx: Tx) {
  if tx.role < administrator_role {
    fail error.forbidden("Only an administrator may do that.", code: "not_administrator")
  }
}
