// The routes that tell a team what to take again, and why.
import json { Json }
import server/http { Anyone, Request }
import server/verbs { Verbs }
import ./bars { BarCache }
import ./chains
import ./choice
import ./names { Name, Tag }
import ./pictures
import ./stopgaps
import ./state { database, Picture, State }

pub fn add_routes(edit router: http.Router<Text>) {
  // The largest manual takes seconds to check, so this may compute until its time limit. With
  // `slow` instead, a read that ends just at the usual limit can get 500.
  router.with(http.Options { cpu: 30s }, group => {
    group.read("GET /releases/:release/languages/:language/retakes", list)
    group.read("GET /releases/:release/languages/:language/figures/:figure/review", review)
  })
}

// With `no_table`, the pictures may well be fine, and it's the coordinator who has to act.
type Reason = never_taken | outdated | no_table

// `substitute` is the language that readers see meanwhile, if any. Failing that, `stopgap` is the
// language of the old picture that builders are offered.
data Retake {
  figure: Text,
  pages_affected: Size,
  pages: List<Text>,
  reason: Reason,
  substitute: Text?,
  stopgap: Text?,
}

Retake is Json { writes_null = true }

data RetakeList is Json { retakes: List<Retake> }

spec fn Reason.is_true(self, state: State, release: Text, language: Text, figure: Text) -> Bool {
  was_taken = any taken_in: Text { state.pictures.row((language, figure, taken_in)) is not none }
  has_table = any id: Text { state.messages.row((release, language, id)) is not none }
  match self {
    :never_taken => not was_taken
    :no_table => was_taken and not has_table
    :outdated => was_taken and has_table
  }
}

fn reason_for(state: State, release: Text, language: Text, figure: Text) -> Reason {
  claim result.is_true(state, release, language, figure)

  taken = state.pictures.all().under((language, figure)).limit(1).keys()
  if taken.is_empty() { return :never_taken }
  prove state.pictures.row((language, figure, taken[0].2)) is not none

  messages = state.messages.all().under((release, language)).limit(1).keys()
  if messages.is_empty() { return :no_table }
  prove state.messages.row((release, language, messages[0].2)) is not none

  :outdated
}

// Returns none if the language has a current picture of its own.
fn retake_for(
  state: State,
  edit cache: BarCache,
  release: Text,
  language: Text,
  chain: [Text],
  figure: Text,
  pages: List<Text>,
) -> Retake? {
  proved require chain.size > 0 and chain[0] == language and cache.is_valid(state, release)
  claim cache.is_valid(state, release)
  claim (result is none) == choice.has_current(state, release, language, figure)
  claim if result is some(retake) {
    retake.figure == figure
      and retake.pages_affected == pages.size
      and retake.pages == pages
      and retake.reason.is_true(state, release, language, figure)
      and choice.is_nearest(state, release, chain[1..], figure, retake.substitute)
      and stopgaps.is_source(state, release, chain, figure, retake.stopgap)
  }

  if choice.choose_in_language(state, release, language, figure) is not none { return none }
  substitute = choice.choose(state, release, chain[1..], figure)?.language
  stopgap = if substitute is none {
    stopgaps.choose(state, edit cache, release, chain, figure)
  } else {
    none
  }

  Retake {
    figure,
    pages_affected: pages.size,
    pages,
    reason: reason_for(state, release, language, figure),
    substitute,
    stopgap: stopgap?.choice.language,
  }
}

// Whether the team has to take this picture, and all that it says of that is true.
spec fn Retake.is_right(self, state: State, release: Text, language: Text, chain: [Text]) -> Bool {
  state.figures.row((release, @figure)) is some(figure)
    and @pages_affected == figure.pages.size
    and @pages == figure.pages
    and not choice.has_current(state, release, language, @figure)
    and @reason.is_true(state, release, language, @figure)
    and choice.is_nearest(state, release, chain[1..], @figure, @substitute)
    and stopgaps.is_source(state, release, chain, @figure, @stopgap)
}

// The most pages come first, and ties are in the order of their names.
spec fn Retake.outranks(self, other: Retake) -> Bool {
  @pages_affected > other.pages_affected
    or (@pages_affected == other.pages_affected and @figure < other.figure)
}

// Whether these are just the edition's retakes, each once, and in order.
spec fn is_retake_list(retakes: [Retake], state: State, release: Text, language: Text) -> Bool {
  (any chain: List<Text> {
    chains.is_chain(state.languages, language, chain)
      and every retake in retakes { retake.is_right(state, release, language, chain) }
  })
    and (every figure: Text {
      if state.figures.has((release, figure))
          and not choice.has_current(state, release, language, figure) {
        any retake in retakes { retake.figure == figure }
      }
    })
    and retakes.all_distinct(retake => retake.figure)
    and every i in 1..retakes.size { retakes[i - 1].outranks(retakes[i]) }
}

fn ranked_retakes(state: State, release: Text, language: Text) -> List<Retake> {
  claim is_retake_list(result, state, release, language)

  chain = chains.chain_of(state.languages, language)
  rows = state.figures.all().under(release).to_list()
  var retakes = List<Retake>(), cache = BarCache()
  for at, ((_, name), figure) in rows {
    invariant cache.is_valid(state, release)
    invariant every retake in retakes { retake.is_right(state, release, language, chain) }
    invariant every retake in retakes {
      every i in at..rows.size { retake.figure < rows[i].0.1 }
    }

    invariant every j in 0..retakes.size {
      every i in 0..j { retakes[i].figure < retakes[j].figure }
    }

    invariant every i in 0..at {
      choice.has_current(state, release, language, rows[i].0.1)
        or any retake in retakes { retake.figure == rows[i].0.1 }
    }

    if retake_for(state, edit cache, release, language, chain, name, figure.pages) is some(retake) {
      retakes.push(retake)
    }
  }

  retakes.sort_by(retake => -retake.pages_affected)
  prove every retake in retakes { retake.is_right(state, release, language, chain) }
  prove retakes.all_distinct(retake => retake.figure)
  prove every i in 1..retakes.size { retakes[i - 1].outranks(retakes[i]) }
  retakes
}

fn list(_: Anyone, request: Request, release: Name, language: Tag) -> RetakeList {
  database.read(request, state => {
    claim succeeds == state.has_edition(release, language)
    claim if succeeds { is_retake_list(result.retakes, state, release, language) }

    state.require_edition(release, language)
    RetakeList { retakes: ranked_retakes(state, release, language) }
  })
}

// `now` is none if the release's table lacks the message.
data Comparison { id: Text, shown: Text, now: Text?, is_same: Bool }
Comparison is Json { writes_null = true }

data Verdict {
  taken_in: Text,
  url: Text,
  is_current: Bool,
  superseded_by: Text?,
  barred_by: Text?,
  messages: List<Comparison>,
}

Verdict is Json { writes_null = true }

data Review is Json { pictures: List<Verdict> }

fn compare(state: State, release: Text, language: Text, picture: Picture) -> List<Comparison> {
  picture.wording.map(shown => {
    now = state.messages.get((release, language, shown.id))
    Comparison { id: shown.id, shown: shown.text, now, is_same: now == shown.text }
  })
}

// Sets each of a team's pictures of a figure beside the release's wording. It works for a figure
// that the manual has dropped too, so that its pictures can be found and removed.
fn review(_: Anyone, request: Request, release: Name, language: Tag, figure: Name) -> Review {
  database.read(request, state => {
    state.require_edition(release, language)
    var cache = BarCache()
    verdicts = choice.candidates(state, release, language, figure).map(candidate => Verdict {
      taken_in: candidate.choice.taken_in,
      url: pictures.url_of(candidate.choice, figure),
      is_current: candidate.is_current(state, release),
      superseded_by: candidate.superseded_by,
      barred_by: bars.barred_by(state, edit cache, release, candidate.choice),
      messages: compare(state, release, language, candidate.choice.picture),
    })

    Review { pictures: verdicts }
  })
}
