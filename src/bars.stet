// The routes for each release's list of messages whose old wording would mislead.
import error
import json { Json }
import server/http { Anyone, Request, Response, Staff }
import server/verbs { Verbs }
import ./names { MessageId, Name }
import ./state { Bar, database, State }

const max_barred = 1_000

pub fn add_routes(edit router: http.Router<Text>) {
  router.read("GET /releases/:release/barred", show_list)
  router.with(http.Options { max_body: 2 << 20, cpu: 2s }, group => {
    group.write("PUT /releases/:release/barred", replace_list)
  })
}

data NewList is Json { messages: List<MessageId> }

fn replace_list(caller: Staff<Text>, request: Request, release: Name, new: NewList) -> Response {
  ids = Set.of(new.messages).keys()
  if ids.size > max_barred {
    fail error.new(422, "A release may bar {max_barred} messages.", code: "too_many")
  }

  database.write(request, caller, (state, _) => {
    claim succeeds == (old state).releases.has(release)
    claim if succeeds { has_list(state, release, ids) }

    state.require_release(release)
    save_list(edit state, release, ids)
    http.empty(204)
  })
}

// Whether the release lists these ids, and no others.
spec fn has_list(state: State, release: Text, ids: [MessageId]) -> Bool {
  every id: Text {
    (state.bars.row((release, id)) is not none) == any listed in ids { listed == id }
  }
}

fn save_list(edit state: State, release: Text, ids: [MessageId]) {
  claim has_list(state, release, ids)
  claim every key: (Text, Text) {
    key.0 == release or state.bars.row(key) == (old state).bars.row(key)
  }

  claim identical(state, State { ..old state, bars: state.bars })

  _ = state.bars.remove_range(:under(release))
  for id in ids { state.bars.put((release, id), Bar {}) }
}

data SavedList is Json { messages: List<Text> }

fn show_list(_: Anyone, request: Request, release: Name) -> SavedList {
  database.read(request, state => {
    state.require_release(release)
    SavedList { messages: state.bars.all().under(release).map(row => row.key().1) }
  })
}
