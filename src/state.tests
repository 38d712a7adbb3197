// These tests break each rule in `State.rules` on purpose. The routes never do, so nothing else
// would notice if a rule were weakened or removed.
import ./chains { Language }

fn picture(contents: Str) -> Picture {
  Picture { wording: [], file: attachments.fake_file(contents), media_type: "image/png" }
}

fn sample() -> State {
  var state = State {}
  for tag in ["de", "fr"] { state.languages.put(tag, Language { name: tag }) }
  state.languages.put("de-AT", Language { name: "de-AT", fallback: "de" })
  state.releases.put("46", Release { position: 0 })
  state.releases.put("47", Release { position: 1 })
  state.seats.put(("de", "ann"), Seat {})
  state.seats.put(("fr", "bo"), Seat {})
  state.pictures.put(("de", "menu", "46"), picture("old"))
  state.bars.put(("46", "wipe"), Bar {})
  state
}

// Returns whether the rules let `user_id` make this edit to the sample. Cora is a coordinator.
fn is_allowed(user_id: Str, make_edit: fn(edit State)) -> Bool {
  before = sample()
  role = if user_id == "cora" { access.coordinator_role } else { access.member_role }
  var after = copy before, tx = saved_state.fake_tx(user_id, Moment.epoch(), role)
  make_edit(edit after)
  saved_state.run_rules(before, after, edit tx)
  tx.broken_rule is none
}

fn only_coordinators_may(make_edit: fn(edit State)) -> Bool {
  is_allowed("cora", make_edit)
    and not is_allowed("ann", make_edit)
    and not is_allowed("", make_edit)
}

test "only a coordinator changes the catalog" {
  expect only_coordinators_may(state => state.languages.put("es", Language { name: "Spanish" }))
  expect only_coordinators_may(state => state.releases.put("48", Release { position: 2 }))
  expect only_coordinators_may(state => state.figures.put(("46", "dock"), Figure { pages: ["a"] }))
  expect only_coordinators_may(state => state.messages.put(("46", "de", "ok"), "Gut"))
}

test "only a coordinator changes what's barred" {
  expect only_coordinators_may(state => state.bars.put(("46", "ok"), Bar {}))
  expect only_coordinators_may(state => state.bars.remove(("46", "wipe")))
}

test "not even a coordinator reorders or removes releases, though one may go between two" {
  expect not is_allowed("cora", state => state.releases.put("46", Release { position: each(1, 2) }))
  expect not is_allowed("cora", state => state.releases.remove("46"))
  expect only_coordinators_may(state => {
    state.releases.put("47", Release { position: 2 })
    state.releases.put("46.1", Release { position: 1 })
  })
}

test "a change that adds a language may give another a fallback, but not replace or remove one" {
  (tag, fallback) = each(("fr", some("de")), ("de-AT", some("fr")), ("de-AT", none))
  expect is_allowed("cora", state => state.languages.put(tag, Language { name: tag, fallback }))
  expect (tag == "fr") == is_allowed("cora", state => {
    state.languages.put("es", Language { name: "Spanish" })
    state.languages.put(tag, Language { name: tag, fallback })
  })
}

test "only a coordinator chooses a team, though a member may leave" {
  expect only_coordinators_may(state => state.seats.put(("fr", "ann"), Seat {}))
  expect only_coordinators_may(state => state.seats.remove(("fr", "bo")))
  expect is_allowed("ann", state => state.seats.remove(("de", "ann")))
}

test "a removed member loses their seats, and nobody else does" {
  var state = sample(), tx = saved_state.fake_tx("ann", Moment.epoch())
  state.remove_member(edit tx, "ann")
  expect state.seats.all().keys() == [("fr", "bo")]
}

test "only a language's team changes its pictures" {
  user = each("ann", "bo", "cora", "")
  release = each("46", "47")
  is_on_team = user == "ann"
  expect is_allowed(user, state => state.pictures.put(("de", "menu", release), picture("new")))
    == is_on_team
  expect is_allowed(user, state => state.pictures.remove(("de", "menu", "46"))) == is_on_team
}
