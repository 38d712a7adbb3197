// The routes that tell a team what to take again, and why.
import json { Json }
import server/http { Anyone, Request }
import server/verbs { Verbs }
import ./chains
import ./choice
import ./names { Name, Tag }
import ./pictures
import ./state { database, Picture, State }

pub fn add_routes(edit router: http.Router<Text>) {
  // The largest manual takes seconds to check, so this carries on behind other requests.
  router.with(http.Options { slow: :cut }, group => {
    group.read("GET /releases/:release/languages/:language/retakes", list)
  })

  router.read("GET /releases/:release/languages/:language/figures/:figure/review", review)
}

// With `no_table`, the pictures may well be fine, and it's the coordinator who has to act.
type Reason = never_taken | outdated | no_table

// `substitute` is the language that readers see meanwhile, if any.
data Retake {
  figure: Text,
  pages_affected: Size,
  pages: List<Text>,
  reason: Reason,
  substitute: Text?,
}

Retake is Json { writes_null = true }

data RetakeList is Json { retakes: List<Retake> }

fn reason_for(state: State, release: Text, language: Text, figure: Text) -> Reason {
  if state.pictures.all().under((language, figure)).limit(1).count() == 0 { return :never_taken }
  if state.messages.all().under((release, language)).limit(1).count() == 0 { return :no_table }
  :outdated
}

// Returns none if the language has a current picture of its own.
fn retake_for(
  state: State,
  release: Text,
  language: Text,
  fallbacks: [Text],
  figure: Text,
  pages: List<Text>,
) -> Retake? {
  claim (result is none) == choice.has_current(state, release, language, figure)
  claim if result is some(retake) {
    retake.figure == figure and retake.pages_affected == pages.size
  }

  if choice.choose_in_language(state, release, language, figure) is not none { return none }
  Retake {
    figure,
    pages_affected: pages.size,
    pages,
    reason: reason_for(state, release, language, figure),
    substitute: choice.choose(state, release, fallbacks, figure)?.language,
  }
}

spec fn Retake.is_needed(self, state: State, release: Text, language: Text) -> Bool {
  state.figures.row((release, @figure)) is some(figure)
    and @pages_affected == figure.pages.size
    and not choice.has_current(state, release, language, @figure)
}

// Figures that affect as many pages stay in the order of their names.
fn ranked_retakes(state: State, release: Text, language: Text) -> List<Retake> {
  claim every retake in result { retake.is_needed(state, release, language) }
  claim every figure: Text {
    if state.figures.has((release, figure))
        and not choice.has_current(state, release, language, figure) {
      any retake in result { retake.figure == figure }
    }
  }

  claim every i in 1..result.size { result[i - 1].pages_affected >= result[i].pages_affected }

  chain = chains.chain_of(state.languages, language)
  rows = state.figures.all().under(release).to_list()
  var retakes = List<Retake>()
  for at, ((_, name), figure) in rows {
    invariant every retake in retakes { retake.is_needed(state, release, language) }
    invariant every i in 0..at {
      choice.has_current(state, release, language, rows[i].0.1)
        or any retake in retakes { retake.figure == rows[i].0.1 }
    }

    if retake_for(state, release, language, chain[1..], name, figure.pages) is some(retake) {
      retakes.push(retake)
    }
  }

  retakes.sort_by(retake => -retake.pages_affected)
  retakes
}

fn list(_: Anyone, request: Request, release: Name, language: Tag) -> RetakeList {
  database.read(request, state => {
    state.require_edition(release, language)
    RetakeList { retakes: ranked_retakes(state, release, language) }
  })
}

// `now` is none if the release's table lacks the message.
data Comparison { id: Text, shown: Text, now: Text?, is_same: Bool }
Comparison is Json { writes_null = true }

data Verdict is Json { taken_in: Text, url: Text, is_current: Bool, messages: List<Comparison> }
data Review is Json { pictures: List<Verdict> }

fn compare(state: State, release: Text, language: Text, picture: Picture) -> List<Comparison> {
  picture.wording.map(shown => {
    now = state.messages.get((release, language, shown.id))
    Comparison { id: shown.id, shown: shown.text, now, is_same: now == shown.text }
  })
}

// Sets each of a team's pictures of a figure beside the release's wording. It works for a figure
// that the manual has dropped too, so that its pictures can be found and removed.
fn review(_: Anyone, request: Request, release: Name, language: Tag, figure: Name) -> Review {
  database.read(request, state => {
    state.require_edition(release, language)
    verdicts = choice.candidates(state, release, language, figure).map(candidate => Verdict {
      taken_in: candidate.taken_in,
      url: pictures.url_of(candidate, figure),
      is_current: choice.is_current(state, release, language, candidate.picture),
      messages: compare(state, release, language, candidate.picture),
    })

    Review { pictures: verdicts }
  })
}
