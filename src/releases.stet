// The routes for releases, and for the pages of each one's manual.
import error
import json { Json }
import server/http { Anyone, Created, Reply, Request, Response, Staff }
import server/verbs { Verbs }
import ./choice { position_of }
import ./names { Name, PageName }
import ./state { database, Figure, Release, State }

const max_releases = 1_000
const max_figures = 5_000

pub fn add_routes(edit router: http.Router<Text>) {
  router.read("GET /releases", list)
  router.write("POST /releases", create)
  router.read("GET /releases/:release/pages", show_pages)
  router.with(http.Options { max_body: 2 << 20, cpu: 2s }, group => {
    group.write("PUT /releases/:release/pages", replace_pages)
  })
}

data ReleaseList is Json { releases: List<Text> }

fn list(_: Anyone, request: Request) -> ReleaseList {
  database.read(request, state => ReleaseList { releases: state.releases_in_order() })
}

// It goes right after the release that `after` names, or else last.
data NewRelease is Json { name: Name, after: Name? }
data AddedRelease is Json { name: Text }

fn create(caller: Staff<Text>, request: Request, new: NewRelease) -> Response {
  database.write(request, caller, (state, _) => {
    claim if succeeds and (old state).has_ordered_releases() {
      is_placed_right(old state, state, new.name, new.after)
    }

    // So the others' manuals stay as they are, by `builders.manifest_outlasts_new_release`.
    claim if (old state).has_dated_pictures() and (old state).has_dated_bars() {
      state.only_adds_releases_to(old state)
    }

    if state.releases.has(new.name) {
      fail error.conflict("That release already exists.", code: "exists")
    }

    if state.releases.size() >= max_releases {
      fail error.conflict("There are too many releases.", code: "too_many")
    }

    insert(edit state, new.name, position_after(state, new.after))
    Created(AddedRelease { name: new.name }).respond()
  })
}

// Whether each release that was there is earlier than the new one if it's no later than the one
// that was named, or none was. Otherwise it's later.
spec fn is_placed_right(was: State, now: State, name: Text, after: Name?) -> Bool {
  now.releases.row(name) is some(added) and every other: Text {
    if was.releases.row(other) is not none {
      if after is some(named) and position_of(was, other) > position_of(was, named) {
        position_of(now, other) > added.position
      } else {
        position_of(now, other) < added.position
      }
    }
  }
}

fn position_after(state: State, after: Name?) -> Size {
  named = after else return state.releases.size()
  earlier = state.releases.get(named)
    else fail error.new(422, "`after` has to name a release.", code: "unknown_release")
  earlier.position + 1
}

// Adds a release, and moves those at its position or later up by one.
fn insert(edit state: State, name: Text, position: Size) {
  claim state.releases.size() == (old state).releases.size() + 1
  claim (old state).releases.row(name) is none and state.releases.row(name)?.position == position
  claim every other: Text {
    if (old state).releases.row(other) is some(was) {
      state.releases.row(other)?.position
        == was.position + if was.position >= position { 1 } else { 0 }
    } else {
      other == name or state.releases.row(other) is none
    }
  }

  claim identical(state, State { ..old state, releases: state.releases })

  for (other, was) in state.releases.all().to_list() {
    if was.position >= position {
      state.releases.put(other, Release { position: was.position + 1 })
    }
  }

  state.releases.insert(name, Release { position })
}

// Each page, with the figures that it shows.
data Outline is Json { pages: Map<PageName, List<Name>> }

type PagesByFigure = Map<Text, List<Text>>

spec fn Outline.shows(self, page: Text, figure: Text) -> Bool {
  @pages.get(page) is some(figures) and any shown in figures { shown == figure }
}

spec fn lists(pages_of: PagesByFigure, figure: Text, page: Text) -> Bool {
  pages_of.get(figure) is some(pages) and pages.has(page)
}

// Whether each figure has a page, and has none twice.
spec fn is_tidy(pages_of: PagesByFigure) -> Bool {
  every figure: Text {
    if pages_of.get(figure) is some(pages) { pages.size > 0 and pages.all_distinct(page => page) }
  }
}

// Whether `pages_of` has just the figures that some page shows, each with just those pages, once.
spec fn Outline.is_inverse_of(self, pages_of: PagesByFigure) -> Bool {
  is_tidy(pages_of)
    and every figure: Text, page: Text { lists(pages_of, figure, page) == @shows(page, figure) }
}

// Returns each figure's pages in order. A page that shows a figure twice is listed once.
fn Outline.pages_by_figure(self) -> PagesByFigure {
  claim @is_inverse_of(result)

  var pages_of = Map<Text, List<Text>>()
  for page, figures in @pages {
    invariant is_tidy(pages_of) and every figure: Text, done: Text {
      lists(pages_of, figure, done) == (@shows(done, figure) and not _rest.has(done))
    }

    spec earlier = pages_of
    distinct = Set.of(figures)
    for figure in distinct {
      invariant is_tidy(pages_of) and every each: Text, other: Text {
        is_added = other == page and @shows(page, each) and not _rest.has(each)
        lists(pages_of, each, other) == (is_added or lists(earlier, each, other))
      }

      pages_of.get_or_insert(figure, []).push(page)
    }
  }

  for _, edit pages in pages_of {
    invariant @is_inverse_of(pages_of)

    pages.sort()
  }

  pages_of
}

fn replace_pages(
  caller: Staff<Text>,
  request: Request,
  release: Name,
  outline: Outline,
) -> Response {
  // A proof can't see into `compute`, so the closure has its own claim about what that returns.
  claim before save_figures(_, saved_release, saved) {
    saved_release == release
      and any Request.compute<PagesByFigure>(_, _) returned computed { identical(saved, computed) }
  }

  pages_of = request.compute(() => {
    claim succeeds and outline.is_inverse_of(result)

    outline.pages_by_figure()
  })

  if pages_of.size > max_figures {
    fail error.new(422, "A manual may have {max_figures} figures.", code: "too_many")
  }

  database.write(request, caller, (state, _) => {
    claim succeeds == (old state).releases.has(release)
    claim if succeeds { has_figures(state, release, pages_of) }

    state.require_release(release)
    save_figures(edit state, release, pages_of)
    http.empty(204)
  })
}

// Whether the release has these figures, with these pages, and no others.
spec fn has_figures(state: State, release: Text, pages_of: PagesByFigure) -> Bool {
  every figure: Text {
    state.figures.row((release, figure))?.pages == pages_of.get(figure)
  }
}

fn save_figures(edit state: State, release: Text, pages_of: PagesByFigure) {
  claim has_figures(state, release, pages_of)
  claim every key: (Text, Text) {
    key.0 == release or state.figures.row(key) == (old state).figures.row(key)
  }

  claim identical(state, State { ..old state, figures: state.figures })

  _ = state.figures.remove_range(:under(release))
  for figure, pages in pages_of { state.figures.put((release, figure), Figure { pages }) }
}

data SavedOutline is Json { pages: Map<Text, List<Text>> }

fn show_pages(_: Anyone, request: Request, release: Name) -> SavedOutline {
  database.read(request, state => {
    state.require_release(release)
    var pages = Map<Text, List<Text>>()
    for row in state.figures.all().under(release) {
      for page in row.value().pages { pages.get_or_insert(page, []).push(row.key().1) }
    }

    SavedOutline { pages }
  })
}
