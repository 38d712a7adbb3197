// A picture's address, and the routes that fetch or remove the picture there. src/uploads.stet has
// the route that stores one.
import error
import url
import server/http { Anyone, Request, Response, SignedIn }
import server/verbs { Verbs }
import ./access
import ./choice { Choice }
import ./downloads { Download }
import ./names { Name, Tag }
import ./state { database, Picture, State }

pub fn add_routes(edit router: http.Router<Text>) {
  router.stream("GET /releases/:release/languages/:language/pictures/:figure", download)
  router.write("DELETE /releases/:release/languages/:language/pictures/:figure", remove)
}

// Where a team keeps its picture of a figure. `release` is the one that it's taken in.
pub data Address { release: Text, language: Text, figure: Text }

pub fn Address.key(self) -> (Text, Text, Text) { (@language, @figure, @release) }

pub spec fn Address.picture_in(self, state: State) -> Picture? {
  state.pictures.row((@language, @figure, @release))
}

// Whether every other address has the same picture as it had, or still has none.
pub spec fn Address.is_only_change(self, was: State, now: State) -> Bool {
  now.pictures.differs_only_at(was.pictures, (@language, @figure, @release))
}

// The library skips a parameter that it doesn't know. An upload would then lose a message, and stay
// current after that message had changed. A removal would lose its guard.
pub fn refuse_unknown_parameters(request: Request, known: [Str], message: error.Sentence) {
  (_, query) = request.target().cut('?')
  if url.parse_query(query else "").any(param => not known.has(param.name)) {
    fail error.bad_request(message, code: "unknown_parameter")
  }
}

// The hash in a picture's url. Without one, an address means whichever picture is there now.
data Expected { sha256: Text? }
Expected is http.Query { null_is_none = false }  // An empty hash matches no picture.

// Whether there's a picture at this address, with the hash if one is given.
spec fn Expected.is_stored(self, state: State, address: Address) -> Bool {
  address.picture_in(state) is some(stored) and (@sha256 is none or @sha256 == stored.file.sha256)
}

fn remove(
  caller: SignedIn<Text>,
  request: Request,
  release: Name,
  language: Tag,
  figure: Name,
  expected: Expected,
) -> Response {
  refuse_unknown_parameters(request, ["sha256"], "The only parameter is `sha256`.")
  address = Address { release, language, figure }
  database.write(request, caller, (state, tx) => {
    claim succeeds
      == ((old state).has_edition(address.release, address.language)
        and (old state).seats.row((address.language, tx.user_id)) is not none
        and expected.is_stored(old state, address))
    claim if succeeds {
      address.picture_in(state) is none and address.is_only_change(old state, state)
    }

    state.require_edition(address.release, address.language)
    access.require_translator(state, tx, address.language)
    _ = find(state, address, expected)
    state.pictures.remove(address.key())
    http.empty(204)
  })
}

fn find(state: State, address: Address, expected: Expected) -> Picture {
  claim succeeds == expected.is_stored(state, address)
  claim if succeeds { address.picture_in(state) == some(result) }

  picture = state.pictures.get(address.key())
    else fail error.new(404, "There's no such picture.", code: "unknown_picture")
  if expected.sha256 is some(sha256) and sha256 != picture.file.sha256 {
    fail error.conflict("That picture has been replaced.", code: "replaced")
  }

  picture
}

// Returns a url that gives this picture, and is refused once it has been replaced.
pub fn url_of(choice: Choice, figure: Str) -> Text {
  edition = "/releases/{choice.taken_in}/languages/{choice.language}"
  "{edition}/pictures/{figure}?sha256={choice.picture.file.sha256}"
}

fn download(
  _: Anyone,
  edit out: http.Stream,
  request: Request,
  release: Name,
  language: Tag,
  figure: Name,
  expected: Expected,
) {
  address = Address { release, language, figure }
  downloads.send(request, edit out, state => {
    claim succeeds == expected.is_stored(state, address)
    claim if succeeds {
      result.choice.language == language
        and address.picture_in(state) == some(result.choice.picture)
    }

    picture = find(state, address, expected)
    Download { choice: Choice { language, taken_in: release, picture }, status: none }
  })
}
