// A release bars a message whose old wording would mislead. These are the routes for each release's
// list, and the rule for which pictures that keeps from being stopgaps.
import error
import json { Json }
import server/http { Anyone, Request, Response, Staff }
import server/verbs { Verbs }
import ./changes { differs, is_changed }
import ./choice { Choice, position, position_of }
import ./names { MessageId, Name }
import ./state { Bar, database, Picture, State }

const max_barred = 1_000

pub fn add_routes(edit router: http.Router<Text>) {
  router.read("GET /releases/:release/barred", show_list)
  router.with(http.Options { max_body: 2 << 20, cpu: 2s }, group => {
    group.write("PUT /releases/:release/barred", replace_list)
  })
}

data NewList is Json { messages: List<MessageId> }

fn replace_list(caller: Staff<Text>, request: Request, release: Name, new: NewList) -> Response {
  ids = Set.of(new.messages).keys()
  if ids.size > max_barred {
    fail error.new(422, "A release may bar {max_barred} messages.", code: "too_many")
  }

  database.write(request, caller, (state, _) => {
    claim succeeds == (old state).releases.has(release)
    claim if succeeds { has_list(state, release, ids) }

    state.require_release(release)
    save_list(edit state, release, ids)
    http.empty(204)
  })
}

// Whether the release lists these ids, and no others.
spec fn has_list(state: State, release: Text, ids: [MessageId]) -> Bool {
  every id: Text {
    (state.bars.row((release, id)) is not none) == any listed in ids { listed == id }
  }
}

fn save_list(edit state: State, release: Text, ids: [MessageId]) {
  claim has_list(state, release, ids)
  claim every key: (Text, Text) {
    key.0 == release or state.bars.row(key) == (old state).bars.row(key)
  }

  claim identical(state, State { ..old state, bars: state.bars })

  _ = state.bars.remove_range(:under(release))
  for id in ids { state.bars.put((release, id), Bar {}) }
}

data SavedList is Json { messages: List<Text> }

fn show_list(_: Anyone, request: Request, release: Name) -> SavedList {
  database.read(request, state => {
    state.require_release(release)
    SavedList { messages: state.bars.all().under(release).map(row => row.key().1) }
  })
}

// Whether release `by` bars, in this one, a picture that was taken in `taken_in`. A picture's own
// release only bars wording that its table no longer has.
pub spec fn is_barred_by(
  state: State,
  release: Text,
  language: Text,
  by: Text,
  taken_in: Text,
  picture: Picture,
) -> Bool {
  position_of(state, taken_in) <= position_of(state, by) <= position_of(state, release)
    and any shown in picture.wording {
      state.bars.row((by, shown.id)) is not none
        and differs(state, release, language, shown)
        and (position_of(state, taken_in) < position_of(state, by)
          or differs(state, taken_in, language, shown))
    }
}

// Returns the latest release that bars the picture in this one.
pub fn barred_by(state: State, edit cache: BarCache, release: Text, chosen: Choice) -> Text? {
  proved require cache.is_valid(state, release)
  claim cache.is_valid(state, release)
  claim if result is some(by) {
    is_barred_by(state, release, chosen.language, by, chosen.taken_in, chosen.picture)
  }

  claim every name: Text {
    if is_barred_by(state, release, chosen.language, name, chosen.taken_in, chosen.picture) {
      result is some(by) and position_of(state, name) <= position_of(state, by)
    }
  }

  var latest: Text? = none
  for shown in chosen.picture.wording {
    by = latest_bar(state, edit cache, release, shown.id) else continue
    if position(state, by) < position(state, latest else chosen.taken_in) { continue }
    is_later = position(state, by) > position(state, chosen.taken_in)
    if (is_later or is_changed(state, chosen.taken_in, chosen.language, shown))
        and is_changed(state, release, chosen.language, shown) {
      latest = by
    }
  }

  latest
}

// Whether the release `name` lists the message, and is no later than this one.
spec fn is_bar_in_force(state: State, release: Text, id: Text, name: Text) -> Bool {
  state.bars.row((name, id)) is not none and position_of(state, name) <= position_of(state, release)
}

// Whether `found` is the latest release, up to this one, that lists the message. It's none if no
// such release does.
spec fn is_latest_bar(found: Text?, state: State, release: Text, id: Text) -> Bool {
  (if found is some(latest) { is_bar_in_force(state, release, id, latest) }) and every name: Text {
    if is_bar_in_force(state, release, id, name) {
      found is some(latest) and position_of(state, name) <= position_of(state, latest)
    }
  }
}

fn find_latest_bar(state: State, release: Text, id: Text) -> Text? {
  claim is_latest_bar(result, state, release, id)

  wanted = position(state, release)
  keys = state.bars.all_with_key(it => it.message, id).keys()
  var latest: Text? = none
  for at, (name, _) in keys {
    invariant if latest is some(kept) { is_bar_in_force(state, release, id, kept) }
    invariant every i in 0..at {
      if is_bar_in_force(state, release, id, keys[i].0) {
        latest is some(kept) and position_of(state, keys[i].0) <= position_of(state, kept)
      }
    }

    if position(state, latest else name) <= position(state, name) <= wanted { latest = name }
  }

  latest
}

// Each message's latest bar, as far as one read has looked them up. It may ask about a message for
// thousands of pictures, and 1,000 releases may list it.
pub type BarCache { latest_bars: Map<Text, Text?> }

pub fn BarCache.new() -> BarCache { BarCache { latest_bars: Map() } }

// Whether all that it holds is true of this state and release.
pub spec fn BarCache.is_valid(self, state: State, release: Text) -> Bool {
  every id: Text {
    if @latest_bars.get(id) is some(found) { is_latest_bar(found, state, release, id) }
  }
}

fn latest_bar(state: State, edit cache: BarCache, release: Text, id: Text) -> Text? {
  proved require cache.is_valid(state, release)
  claim cache.is_valid(state, release)
  claim is_latest_bar(result, state, release, id)

  if state.bars.count_by(it => it.message, id) == 0 { return none }
  cache.latest_bars.get_or_insert_by(id, () => find_latest_bar(state, release, id))
}
