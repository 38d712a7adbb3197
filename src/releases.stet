// The routes for releases, and for the pages of each one's manual.
import error
import json { Json }
import server/http { Anyone, Created, Reply, Request, Response, Staff }
import server/verbs { Verbs }
import ./names { Name, PageName }
import ./state { database, Figure, Release }

const max_releases = 1_000
const max_figures = 5_000

pub fn add_routes(edit router: http.Router<Text>) {
  router.read("GET /releases", list)
  router.write("POST /releases", create)
  router.read("GET /releases/:release/pages", show_pages)
  router.with(http.Options { max_body: 2 << 20, cpu: 2s }, group => {
    group.write("PUT /releases/:release/pages", replace_pages)
  })
}

data ReleaseList is Json { releases: List<Text> }

fn list(_: Anyone, request: Request) -> ReleaseList {
  database.read(request, state => {
    oldest_first = state.releases.all().to_list().sorted_by(((_, release)) => release.position)
    ReleaseList { releases: oldest_first.map(((name, _)) => name) }
  })
}

data NewRelease is Json { name: Name }

fn create(caller: Staff<Text>, request: Request, new: NewRelease) -> Response {
  database.write(request, caller, (state, _) => {
    if state.releases.has(new.name) {
      fail error.conflict("That release already exists.", code: "exists")
    }

    position = state.releases.size()
    if position >= max_releases {
      fail error.conflict("There are too many releases.", code: "too_many")
    }

    state.releases.insert(new.name, Release { position })
    Created(new).respond()
  })
}

// Each page, with the figures that it shows.
data Outline is Json { pages: Map<PageName, List<Name>> }

// Returns each figure's pages in order. A page that shows a figure twice is listed once.
fn Outline.pages_by_figure(self) -> Map<Text, List<Text>> {
  var pages_of = Map<Text, List<Text>>()
  for page, figures in @pages {
    for figure in Set.of(figures) { pages_of.get_or_insert(figure, []).push(page) }
  }

  for _, edit pages in pages_of { pages.sort() }

  pages_of
}

fn replace_pages(
  caller: Staff<Text>,
  request: Request,
  release: Name,
  outline: Outline,
) -> Response {
  pages_of = request.compute(() => outline.pages_by_figure())
  if pages_of.size > max_figures {
    fail error.new(422, "A manual may have {max_figures} figures.", code: "too_many")
  }

  database.write(request, caller, (state, _) => {
    state.require_release(release)
    _ = state.figures.remove_range(:under(release))
    for figure, pages in pages_of { state.figures.put((release, figure), Figure { pages }) }

    http.empty(204)
  })
}

data SavedOutline is Json { pages: Map<Text, List<Text>> }

fn show_pages(_: Anyone, request: Request, release: Name) -> SavedOutline {
  database.read(request, state => {
    state.require_release(release)
    var pages = Map<Text, List<Text>>()
    for row in state.figures.all().under(release) {
      for page in row.value().pages { pages.get_or_insert(page, []).push(row.key().1) }
    }

    SavedOutline { pages }
  })
}
