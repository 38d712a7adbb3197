// The routes for one picture, which is named by the release that it was taken in, its language and
// the figure that it's for.
import error
import json { Json }
import url
import server/attachments
import server/http { Anyone, Request, Response, SignedIn }
import server/marks
import server/rules
import server/saved_state { Database }
import server/verbs { Verbs }
import ./access
import ./choice { Choice }
import ./names { MessageId, Name, Tag }
import ./state { database, Message, Picture, State }

const max_picture_bytes = 10 << 20
const max_messages_shown = 200

// A file's owner is its language's team.
pub const team_quota = attachments.Options { max_bytes_per_owner: 16 << 30 }

pub fn add_routes(edit router: http.Router<Text>) {
  router.stream("GET /releases/:release/languages/:language/pictures/:figure", download)
  router.write("DELETE /releases/:release/languages/:language/pictures/:figure", remove)

  // An upload is compared with its figure's other pictures, of which there may be 1,000.
  router.with(
    http.Options { max_body: max_picture_bytes, stream_body: true, time_limit: 10m, cpu: 2s },
    group => {
      group.write_stream("PUT /releases/:release/languages/:language/pictures/:figure", upload)
    },
  )
}

// The messages that are visible in a picture, as in ?message=ok&message=cancel. With `confirm`, the
// translator says that the file shows this release, even if it's stored as outdated.
data Visible is http.Query {
  message: List<MessageId> = [],
  textless: Bool = false,
  confirm: Bool = false,
}

// No rewording outdates a picture with no messages, so that mustn't be what forgetting them means.
fn Visible.ids(self) -> List<MessageId> {
  claim succeeds == (@message.is_empty() == @textless and Set.of(@message).size <= 200)
  claim if succeeds {
    every id: MessageId { result.has(id) == @message.has(id) }
  }

  if @message.is_empty() != @textless {
    fail error.bad_request(
      "Send either a `message` for each one that's visible, or textless=true.",
      code: "messages_needed",
    )
  }

  ids = Set.of(@message).keys()
  if ids.size > max_messages_shown {
    fail error.new(422, "A picture may show {max_messages_shown} messages.", code: "too_many")
  }

  ids
}

// The library skips a parameter that it doesn't know. An upload would then lose a message, and stay
// current after that message had changed. A removal would lose its guard.
fn refuse_unknown_parameters(request: Request, known: [Str], message: error.Sentence) {
  (_, query) = request.target().cut('?')
  if url.parse_query(query else "").any(param => not known.has(param.name)) {
    fail error.bad_request(message, code: "unknown_parameter")
  }
}

spec fn has_messages(state: State, release: Text, language: Text, ids: [MessageId]) -> Bool {
  every id in ids { state.messages.row((release, language, id)) is not none }
}

// Whether the team has these bytes stored for the figure, from any release.
spec fn has_copy(state: State, language: Text, figure: Text, sha256: Text) -> Bool {
  any taken_in: Text {
    state.pictures.row((language, figure, taken_in))?.file.sha256 == sha256
  }
}

spec fn has_current_copy(
  state: State,
  release: Text,
  language: Text,
  figure: Text,
  sha256: Text,
) -> Bool {
  any taken_in: Text {
    state.pictures.row((language, figure, taken_in))?.file.sha256 == sha256
      and choice.is_current_at(state, release, language, figure, taken_in)
  }
}

// Whether the team has these bytes stored for the figure, but no copy is current in the release.
fn is_outdated_file(
  state: State,
  release: Text,
  language: Text,
  figure: Text,
  sha256: Text,
) -> Bool {
  claim result
    == (has_copy(state, language, figure, sha256)
      and not has_current_copy(state, release, language, figure, sha256))

  var is_stored = false
  candidates = choice.candidates(state, release, language, figure)
  for at, candidate in candidates {
    invariant is_stored == any i in 0..at { candidates[i].choice.picture.file.sha256 == sha256 }
    invariant every i in 0..at {
      candidates[i].choice.picture.file.sha256 != sha256
        or not choice.is_current_at(state, release, language, figure, candidates[i].choice.taken_in)
    }

    if candidate.choice.picture.file.sha256 != sha256 { continue }
    if candidate.is_current(state, release) { return false }
    is_stored = true
  }

  is_stored
}

// An error in the usual form. An `error.Error` can't have a path in its message.
data OutdatedFile is Json { error: Text, message: Text }

fn refuse_outdated(release: Text, language: Text, figure: Text) -> Response {
  review = "/releases/{release}/languages/{language}/figures/{figure}/review"
  message = "Your team already has this file for the figure, and it isn't current in this release. "
    + "See {review} for why. If it's right after all, send it again with confirm=true."
  http.json(409, json.encode(OutdatedFile { error: "outdated_file", message }))
}

// Fails as saving the file would if its team is out of room. The library only tests that for a file
// that's kept, but every other refusal has to come before an outdated file's.
fn require_room(
  state: State,
  key: (Text, Text, Text),
  file: attachments.File,
  bytes_used: Size,
  quota: attachments.Options,
) {
  replaced = state.pictures.get(key)?.file.blob.size
  growth = file.blob.size - (replaced else 0)
  if growth > 0 and bytes_used + growth > quota.max_bytes_per_owner {
    fail error.forbidden(code: "over_quota")
  }

  if replaced is none and state.pictures.count_under(key.0) >= quota.max_files_per_owner {
    fail error.new(507, code: "too_many_files")
  }
}

// Returns what these messages say now, which is taken to be what the picture shows. Returns none if
// the table lacks one of them.
fn wording_of(state: State, release: Text, language: Text, ids: [MessageId]) -> List<Message>? {
  claim (result is not none) == has_messages(state, release, language, ids)
  claim if result is some(wording) {
    wording.size == ids.size
      and state.has_wording(release, language, wording)
      and every i in 0..ids.size { wording[i].id == ids[i] }
  }

  var wording = List<Message>()
  for id in ids {
    wording.push(Message { id, text: try state.messages.get((release, language, id)) })
  }

  wording
}

// An error in the usual form, which also names the ids, since a picture may have dozens.
data UnknownMessages is Json { error: Text, message: Text, ids: List<Text> }

fn refuse_unknown(state: State, release: Text, language: Text, ids: [MessageId]) -> Response {
  var unknown = List<Text>()
  for id in ids {
    if not state.messages.has((release, language, id)) { unknown.push(id) }
  }

  message = "This release's table for the language lacks these messages."
  http.json(422, json.encode(UnknownMessages { error: "unknown_message", message, ids: unknown }))
}

data Uploaded is Json { sha256: Text, wording: List<Message> }

fn upload(
  caller: SignedIn<Text>,
  edit out: http.Stream,
  request: Request,
  release: Name,
  language: Tag,
  figure: Name,
  visible: Visible,
) {
  claim before save(_, saved_release, saved_language, saved_figure, saved_ids, _, _, _) {
    (saved_release, saved_language, saved_figure) == (release, language, figure)
      and every id: MessageId { saved_ids.has(id) == visible.message.has(id) }
  }

  refuse_unknown_parameters(
    request,
    ["message", "textless", "confirm"],
    "The only parameters are `message`, `textless` and `confirm`.",
  )
  ids = visible.ids()
  attachments.receive_only(
    [:png, :jpeg, :gif, :webp],
    request,
    rules.caller(caller),
    database.upload_folder(),
    max_picture_bytes,
    edit out,
    database,
    (state, tx) => {
      state.require_edition(release, language)
      access.require_translator(state, tx, language)
      state.require_figure(release, figure)
      language  // The file counts against the team's quota.
    },
    (state, tx, file, file_type) => {
      claim if succeeds {
        save(file: file, media_type: file_type.media_type, is_confirmed: visible.confirm) returned _
      }

      // Unless it's confirmed, sending a stored file again never makes it current here.
      claim if not visible.confirm
          and has_copy(old state, language, figure, file.sha256)
          and has_current_copy(state, release, language, figure, file.sha256) {
        has_current_copy(old state, release, language, figure, file.sha256)
      }

      // The library has just run the tests above, but a proof of the rules can't see that.
      state.require_release(release)
      access.require_translator(state, tx, language)
      reply = save(
        edit state,
        release,
        language,
        figure,
        ids,
        file,
        file_type.media_type,
        visible.confirm,
      )
      if reply.status == 409 {
        require_room(
          state,
          (language, figure, release),
          file,
          tx.files.bytes_used_by(language),
          team_quota,
        )
      }

      reply
    },
  )
}

// Stores the picture, unless the release's table lacks one of its messages, or it's an outdated
// file that the translator hasn't confirmed.
fn save(
  edit state: State,
  release: Text,
  language: Text,
  figure: Text,
  ids: [MessageId],
  file: attachments.File,
  media_type: Text,
  is_confirmed: Bool,
) -> Response {
  claim if not has_messages(old state, release, language, ids) {
    result.status == 422 and identical(state, old state)
  } else if not is_confirmed
      and has_copy(old state, language, figure, file.sha256)
      and not has_current_copy(old state, release, language, figure, file.sha256) {
    result.status == 409 and identical(state, old state)
  } else {
    result.status is 200 | 201
      and state.pictures.row((language, figure, release)) is some(picture)
      and picture.file == file
      and picture.media_type == media_type
      and picture.wording.size == ids.size
      and (every i in 0..ids.size { picture.wording[i].id == ids[i] })
      and state.has_wording(release, language, picture.wording)
      and state.pictures.differs_only_at((old state).pictures, (language, figure, release))
      and identical(state, State { ..old state, pictures: state.pictures })
  }

  key = (language, figure, release)
  status: u16 = if state.pictures.has(key) { 200 } else { 201 }
  wording = wording_of(state, release, language, ids)
    else return refuse_unknown(state, release, language, ids)
  if not is_confirmed and is_outdated_file(state, release, language, figure, file.sha256) {
    return refuse_outdated(release, language, figure)
  }

  state.pictures.put(key, Picture { wording, file, media_type })
  http.json_of(status, Uploaded { sha256: file.sha256, wording })
}

// The hash in a picture's url. Without one, an address means whichever picture is there now.
data Expected { sha256: Text? }
Expected is http.Query { null_is_none = false }  // An empty hash matches no picture.

// Whether there's a picture at this address.
spec fn Expected.is_stored(
  self,
  state: State,
  release: Text,
  language: Text,
  figure: Text,
) -> Bool {
  state.pictures.row((language, figure, release)) is some(stored)
    and (@sha256 is none or @sha256 == stored.file.sha256)
}

fn remove(
  caller: SignedIn<Text>,
  request: Request,
  release: Name,
  language: Tag,
  figure: Name,
  expected: Expected,
) -> Response {
  refuse_unknown_parameters(request, ["sha256"], "The only parameter is `sha256`.")
  database.write(request, caller, (state, tx) => {
    claim succeeds
      == ((old state).has_edition(release, language)
        and (old state).seats.row((language, tx.user_id)) is not none
        and expected.is_stored(old state, release, language, figure))
    claim if succeeds {
      state.pictures.row((language, figure, release)) is none
        and state.pictures.differs_only_at((old state).pictures, (language, figure, release))
    }

    state.require_edition(release, language)
    access.require_translator(state, tx, language)
    _ = find(state, release, language, figure, expected)
    state.pictures.remove((language, figure, release))
    http.empty(204)
  })
}

fn find(state: State, release: Text, language: Text, figure: Text, expected: Expected) -> Picture {
  claim succeeds == expected.is_stored(state, release, language, figure)
  claim if succeeds {
    state.pictures.row((language, figure, release)) == some(result)
  }

  picture = state.pictures.get((language, figure, release))
    else fail error.new(404, "There's no such picture.", code: "unknown_picture")
  if expected.sha256 is some(sha256) and sha256 != picture.file.sha256 {
    fail error.conflict("That picture has been replaced.", code: "replaced")
  }

  picture
}

// Returns an address that gives this picture, and is refused once it has been replaced.
pub fn url_of(choice: Choice, figure: Str) -> Text {
  edition = "/releases/{choice.taken_in}/languages/{choice.language}"
  "{edition}/pictures/{figure}?sha256={choice.picture.file.sha256}"
}

fn download(
  _: Anyone,
  edit out: http.Stream,
  request: Request,
  release: Name,
  language: Tag,
  figure: Name,
  expected: Expected,
) {
  send(request, edit out, state => {
    claim succeeds == expected.is_stored(state, release, language, figure)
    claim if succeeds {
      result.choice.language == language
        and state.pictures.row((language, figure, release)) == some(result.choice.picture)
    }

    picture = find(state, release, language, figure, expected)
    Download { choice: Choice { language, taken_in: release, picture }, status: none }
  })
}

pub type Status = current | stopgap

// Only a builder who would take a stopgap is told the status.
pub data Download { choice: Choice, status: Status? }

// Sends the picture that `look_up` finds, labeled with the language that it's in and any status.
pub fn send(
  request: Request,
  edit out: http.Stream,
  look_up: pure fn(State) -> Download fails error.Error allowing marks.Rows,
) {
  claim before attachments.show(_, _, file, media_type, _) {
    last Database<State>.read<Download>(_, _, _) returned found
      and (file, media_type) == (found.choice.picture.file, found.choice.picture.media_type)
      and last http.add_response_header("content-language", found.choice.language) returned _
      and if found.status is some(status) {
        last http.add_response_header("picture-status", status.name) returned _
      }
  }

  claim if succeeds { attachments.show returned _ }

  var last_try: (attachments.File, error.Error)? = none
  loop {
    Download { choice: chosen, status } = database.read(request, look_up)
    (file, media_type) = (chosen.picture.file, chosen.picture.media_type)
    if last_try is some((tried, e)) and tried == file { fail e }

    http.add_response_header("content-language", chosen.language)
    if status is some(known) { http.add_response_header("picture-status", known.name) }
    attachments.show(request, database.upload_folder(), file, media_type, edit out) catch e {
      // A file is deleted as soon as it's replaced, which may be between the lookup and opening it.
      has_begun = out.status() != 0
      if e.status != 503 or has_begun { fail e }
      last_try = (file, e)
      continue
    }

    return
  }
}
