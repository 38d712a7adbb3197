// The route by which a translator adds or replaces a picture.
import error
import json { Json }
import server/attachments
import server/http { Request, Response, SignedIn }
import server/rules
import server/saved_state { Tx }
import server/verbs { Verbs }
import ./access
import ./names { MessageId, Name, Tag }
import ./outdated_files
import ./pictures { Address }
import ./quota
import ./state { database, Message, Picture, State }

const max_picture_bytes = 10 << 20
const max_messages_shown = 200

pub fn add_routes(edit router: http.Router<Text>) {
  // An upload is compared with its figure's other pictures, of which there may be 1,000.
  router.with(
    http.Options { max_body: max_picture_bytes, stream_body: true, time_limit: 10m, cpu: 2s },
    group => {
      group.write_stream("PUT /releases/:release/languages/:language/pictures/:figure", upload)
    },
  )
}

// The messages that are visible in a picture, as in ?message=ok&message=cancel. With `confirm`, the
// translator says that the file shows this release, even if it's stored as outdated.
data Visible is http.Query {
  message: List<MessageId> = [],
  textless: Bool = false,
  confirm: Bool = false,
}

// No rewording outdates a picture with no messages, so that mustn't be what forgetting them means.
fn Visible.ids(self) -> List<MessageId> {
  claim succeeds == (@message.is_empty() == @textless and Set.of(@message).size <= 200)
  claim if succeeds {
    every id: MessageId { result.has(id) == @message.has(id) }
  }

  if @message.is_empty() != @textless {
    fail error.bad_request(
      "Send either a `message` for each one that's visible, or textless=true.",
      code: "messages_needed",
    )
  }

  ids = Set.of(@message).keys()
  if ids.size > max_messages_shown {
    fail error.new(422, "A picture may show {max_messages_shown} messages.", code: "too_many")
  }

  ids
}

// This checks the query, the address and the translator before the file arrives. `save` makes the
// refusals that come after that.
fn upload(
  caller: SignedIn<Text>,
  edit out: http.Stream,
  request: Request,
  release: Name,
  language: Tag,
  figure: Name,
  visible: Visible,
) {
  claim before save(_, _, sent) {
    sent.address == Address { release, language, figure }
      and every id: MessageId { sent.ids.has(id) == visible.message.has(id) }
  }

  pictures.refuse_unknown_parameters(
    request,
    ["message", "textless", "confirm"],
    "The only parameters are `message`, `textless` and `confirm`.",
  )
  ids = visible.ids()
  address = Address { release, language, figure }
  attachments.receive_only(
    [:png, :jpeg, :gif, :webp],
    request,
    rules.caller(caller),
    database.upload_folder(),
    max_picture_bytes,
    edit out,
    database,
    (state, tx) => {
      state.require_edition(release, language)
      access.require_translator(state, tx, language)
      state.require_figure(release, figure)
      language  // The file counts against the team's quota.
    },
    (state, tx, file, file_type) => {
      claim if succeeds {
        any save(_, _, sent) returned _ {
          sent.file == file
            and sent.media_type == file_type.media_type
            and sent.is_confirmed == visible.confirm
        }
      }

      // Unless it's confirmed, sending a stored file again never makes it current here.
      claim if not visible.confirm
          and outdated_files.has_copy(old state, address, file.sha256)
          and outdated_files.has_current_copy(state, address, file.sha256) {
        outdated_files.has_current_copy(old state, address, file.sha256)
      }

      // The library has just run the tests above, but a proof of the rules can't see that.
      state.require_release(address.release)
      access.require_translator(state, tx, address.language)
      media_type = file_type.media_type
      save(edit state, tx, Upload { address, ids, file, media_type, is_confirmed: visible.confirm })
    },
  )
}

// A file that has arrived, with what its translator said about it.
data Upload {
  address: Address,
  ids: [MessageId],
  file: attachments.File,
  media_type: Text,
  is_confirmed: Bool,
}

data Uploaded is Json { sha256: Text, wording: List<Message> }

// Stores the picture, unless it's refused for one of these, in this order:
// 1. The release's table lacks one of its messages.
// 2. Its team is out of room. For a picture that's stored, the library tests that afterward.
// 3. It's an outdated file that the translator hasn't confirmed.
fn save(edit state: State, tx: Tx, sent: Upload) -> Response {
  claim if not has_messages(old state, sent.address, sent.ids) {
    succeeds and result.status == 422 and identical(state, old state)
  } else if not sent.is_confirmed
      and outdated_files.has_copy(old state, sent.address, sent.file.sha256)
      and not outdated_files.has_current_copy(old state, sent.address, sent.file.sha256) {
    identical(state, old state) and if succeeds { result.status == 409 }
  } else {
    succeeds
      and result.status is 200 | 201
      and sent.address.picture_in(state) is some(picture)
      and picture.file == sent.file
      and picture.media_type == sent.media_type
      and picture.wording.size == sent.ids.size
      and (every i in 0..sent.ids.size { picture.wording[i].id == sent.ids[i] })
      and state.has_wording(sent.address.release, sent.address.language, picture.wording)
      and sent.address.is_only_change(old state, state)
      and identical(state, State { ..old state, pictures: state.pictures })
  }

  claim if fails { quota.require_room failed _ }

  Upload { address, ids, file, media_type, is_confirmed } = sent
  wording = wording_of(state, address, ids) else return refuse_unknown_messages(state, address, ids)
  if not is_confirmed and outdated_files.is_outdated(state, address, file.sha256) {
    bytes_used = tx.files.bytes_used_by(address.language)
    quota.require_room(state, address, file, bytes_used, quota.per_team)
    return refuse_outdated(address)
  }

  key = address.key()
  status: u16 = if state.pictures.has(key) { 200 } else { 201 }
  state.pictures.put(key, Picture { wording, file, media_type })
  http.json_of(status, Uploaded { sha256: file.sha256, wording })
}

spec fn has_messages(state: State, address: Address, ids: [MessageId]) -> Bool {
  every id in ids {
    state.messages.row((address.release, address.language, id)) is not none
  }
}

// Returns what these messages say now, which is taken to be what the picture shows. Returns none if
// the table lacks one of them.
fn wording_of(state: State, address: Address, ids: [MessageId]) -> List<Message>? {
  claim (result is not none) == has_messages(state, address, ids)
  claim if result is some(wording) {
    wording.size == ids.size
      and state.has_wording(address.release, address.language, wording)
      and every i in 0..ids.size { wording[i].id == ids[i] }
  }

  var wording = List<Message>()
  for id in ids {
    text = try state.messages.get((address.release, address.language, id))
    wording.push(Message { id, text })
  }

  wording
}

// An error in the usual form, which also names the ids, since a picture may have dozens.
data UnknownMessages is Json { error: Text, message: Text, ids: List<Text> }

fn refuse_unknown_messages(state: State, address: Address, ids: [MessageId]) -> Response {
  var unknown = List<Text>()
  for id in ids {
    if not state.messages.has((address.release, address.language, id)) { unknown.push(id) }
  }

  message = "This release's table for the language lacks these messages."
  http.json(422, json.encode(UnknownMessages { error: "unknown_message", message, ids: unknown }))
}

// An error in the usual form. An `error.Error` can't have a path in its message.
data OutdatedFile is Json { error: Text, message: Text }

fn refuse_outdated(address: Address) -> Response {
  Address { release, language, figure } = address
  review = "/releases/{release}/languages/{language}/figures/{figure}/review"
  message = "Your team already has this file for the figure, and it isn't current in this release. "
    + "See {review} for why. If it's right after all, send it again with confirm=true."
  http.json(409, json.encode(OutdatedFile { error: "outdated_file", message }))
}
