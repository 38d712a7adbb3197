// The routes for message tables, which say what the desktop displays in one release and language.
import error
import json { Json }
import server/http { Anyone, Request, Response, Staff }
import server/verbs { Verbs }
import ./names { MessageId, MessageText, Name, Tag }
import ./state { database, State }

const max_messages = 50_000
const page_size = 1_000

pub fn add_routes(edit router: http.Router<Text>) {
  router.read("GET /releases/:release/languages/:language/messages", list)
  router.with(http.Options { max_body: 16 << 20, cpu: 10s, memory: 512 << 20 }, group => {
    group.write("PUT /releases/:release/languages/:language/messages", replace_table)
  })
}

data NewTable is Json { messages: Map<MessageId, MessageText> }

fn replace_table(
  caller: Staff<Text>,
  request: Request,
  release: Name,
  language: Tag,
  new: NewTable,
) -> Response {
  if new.messages.size > max_messages {
    fail error.new(422, "A table may have {max_messages} messages.", code: "too_many")
  }

  database.write(request, caller, (state, _) => {
    claim succeeds == (old state).has_edition(release, language)
    claim if succeeds { has_table(state, release, language, new) }

    state.require_edition(release, language)
    save_table(edit state, release, language, new)
    http.empty(204)
  })
}

// Whether the edition has these messages, with these texts, and no others.
spec fn has_table(state: State, release: Text, language: Text, new: NewTable) -> Bool {
  every id: Text {
    state.messages.row((release, language, id)) == new.messages.get(id)
  }
}

// A corrected table is mostly the same as the last one, so this writes only what differs.
fn save_table(edit state: State, release: Text, language: Text, new: NewTable) {
  claim has_table(state, release, language, new)
  claim every key: (Text, Text, Text) {
    (key.0, key.1) == (release, language)
      or state.messages.row(key) == (old state).messages.row(key)
  }

  claim identical(state, State { ..old state, messages: state.messages })

  var unchanged = Set<Text>(), dropped = List<Text>()
  for row in state.messages.all().under((release, language)) {
    invariant every id in dropped { not new.messages.has(id) }
    invariant every id: Text {
      if unchanged.has(id) {
        new.messages.has(id) and state.messages.row((release, language, id)) == new.messages.get(id)
      }
    }

    invariant every id: Text {
      if state.messages.row((release, language, id)) is not none and not new.messages.has(id) {
        dropped.has(id) or _rest.rows_left().get((release, language, id)) is not none
      }
    }

    (_, _, id) = row.key()
    text = new.messages.get(id)
    if text is none { dropped.push(id) } else if text == row.value() { unchanged.add(id) }
  }

  for id in dropped { state.messages.remove((release, language, id)) }

  for id, text in new.messages {
    invariant every other: Text {
      if unchanged.has(other) or not _rest.has(other) {
        state.messages.row((release, language, other)) == new.messages.get(other)
      }
    }

    if not unchanged.has(id) { state.messages.put((release, language, id), text) }
  }
}

data Cursor is http.Query { from: Text = "" }
data TablePage is Json { messages: Map<Text, Text>, next: Text? }

fn list(_: Anyone, request: Request, release: Name, language: Tag, cursor: Cursor) -> TablePage {
  database.read(request, state => {
    state.require_edition(release, language)
    rows = state.messages.all().under((release, language))
    page = rows.page(cursor.from, page_size, ((_, _, id), text) => (id, text))
    TablePage { messages: Map.of_pairs(page.items), next: page.next }
  })
}
