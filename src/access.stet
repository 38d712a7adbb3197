// Who may do what. Anyone may read, and a route that takes `Staff` is for coordinators.

pub const coordinator_role = 1

// An administrator is a coordinator who may also appoint and dismiss the others.
pub const administrator_role = 2
