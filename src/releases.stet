// The routes for releases, and for the pages of each one's manual.
import error
import json { Json }
import server/http { Anyone, Created, Reply, Request, Response, Staff }
import server/verbs { Verbs }
import ./names { Name, PageName }
import ./state { database, Figure, Release, State }

const max_releases = 1_000
const max_figures = 5_000

pub fn add_routes(edit router: http.Router<Text>) {
  router.read("GET /releases", list)
  router.write("POST /releases", create)
  router.read("GET /releases/:release/pages", show_pages)
  router.with(http.Options { max_body: 2 << 20, cpu: 2s }, group => {
    group.write("PUT /releases/:release/pages", replace_pages)
  })
}

data ReleaseList is Json { releases: List<Text> }

fn list(_: Anyone, request: Request) -> ReleaseList {
  database.read(request, state => {
    oldest_first = state.releases.all().to_list().sorted_by(((_, release)) => release.position)
    ReleaseList { releases: oldest_first.map(((name, _)) => name) }
  })
}

data NewRelease is Json { name: Name }

fn create(caller: Staff<Text>, request: Request, new: NewRelease) -> Response {
  database.write(request, caller, (state, _) => {
    if state.releases.has(new.name) {
      fail error.conflict("That release already exists.", code: "exists")
    }

    position = state.releases.size()
    if position >= max_releases {
      fail error.conflict("There are too many releases.", code: "too_many")
    }

    state.releases.insert(new.name, Release { position })
    Created(new).respond()
  })
}

// Each page, with the figures that it shows.
data Outline is Json { pages: Map<PageName, List<Name>> }

type PagesByFigure = Map<Text, List<Text>>

spec fn Outline.shows(self, page: Text, figure: Text) -> Bool {
  @pages.get(page) is some(figures) and any shown in figures { shown == figure }
}

spec fn lists(pages_of: PagesByFigure, figure: Text, page: Text) -> Bool {
  pages_of.get(figure) is some(pages) and pages.has(page)
}

// Whether each figure has a page, and has none twice.
spec fn is_tidy(pages_of: PagesByFigure) -> Bool {
  every figure: Text {
    if pages_of.get(figure) is some(pages) { pages.size > 0 and pages.all_distinct(page => page) }
  }
}

// Whether `pages_of` has just the figures that some page shows, each with just those pages, once.
spec fn Outline.is_inverse_of(self, pages_of: PagesByFigure) -> Bool {
  is_tidy(pages_of)
    and every figure: Text, page: Text { lists(pages_of, figure, page) == @shows(page, figure) }
}

// Returns each figure's pages in order. A page that shows a figure twice is listed once.
fn Outline.pages_by_figure(self) -> PagesByFigure {
  claim @is_inverse_of(result)

  var pages_of = Map<Text, List<Text>>()
  for page, figures in @pages {
    invariant is_tidy(pages_of) and every figure: Text, done: Text {
      lists(pages_of, figure, done) == (@shows(done, figure) and not _rest.has(done))
    }

    spec earlier = pages_of
    distinct = Set.of(figures)
    for figure in distinct {
      invariant is_tidy(pages_of) and every each: Text, other: Text {
        is_added = other == page and @shows(page, each) and not _rest.has(each)
        lists(pages_of, each, other) == (is_added or lists(earlier, each, other))
      }

      pages_of.get_or_insert(figure, []).push(page)
    }
  }

  for _, edit pages in pages_of {
    invariant @is_inverse_of(pages_of)

    pages.sort()
  }

  pages_of
}

fn replace_pages(
  caller: Staff<Text>,
  request: Request,
  release: Name,
  outline: Outline,
) -> Response {
  // A proof can't see into `compute`, so the closure has its own claim about what that returns.
  claim before save_figures(_, saved_release, saved) {
    saved_release == release
      and any Request.compute<PagesByFigure>(_, _) returned computed { identical(saved, computed) }
  }

  pages_of = request.compute(() => {
    claim succeeds and outline.is_inverse_of(result)

    outline.pages_by_figure()
  })

  if pages_of.size > max_figures {
    fail error.new(422, "A manual may have {max_figures} figures.", code: "too_many")
  }

  database.write(request, caller, (state, _) => {
    claim succeeds == (old state).releases.has(release)
    claim if succeeds { has_figures(state, release, pages_of) }

    state.require_release(release)
    save_figures(edit state, release, pages_of)
    http.empty(204)
  })
}

// Whether the release has these figures, with these pages, and no others.
spec fn has_figures(state: State, release: Text, pages_of: PagesByFigure) -> Bool {
  every figure: Text {
    state.figures.row((release, figure))?.pages == pages_of.get(figure)
  }
}

fn save_figures(edit state: State, release: Text, pages_of: PagesByFigure) {
  claim has_figures(state, release, pages_of)
  claim every key: (Text, Text) {
    key.0 == release or state.figures.row(key) == (old state).figures.row(key)
  }

  claim identical(state, State { ..old state, figures: state.figures })

  _ = state.figures.remove_range(:under(release))
  for figure, pages in pages_of { state.figures.put((release, figure), Figure { pages }) }
}

data SavedOutline is Json { pages: Map<Text, List<Text>> }

fn show_pages(_: Anyone, request: Request, release: Name) -> SavedOutline {
  database.read(request, state => {
    state.require_release(release)
    var pages = Map<Text, List<Text>>()
    for row in state.figures.all().under(release) {
      for page in row.value().pages { pages.get_or_insert(page, []).push(row.key().1) }
    }

    SavedOutline { pages }
  })
}
