// The routes for documentation builders.
import error
import format
import json { Json }
import server/http { Anyone, Request }
import server/verbs { Verbs }
import ./bars { BarCache }
import ./chains
import ./changes
import ./choice { Choice }
import ./downloads { Download }
import ./names { Name, Tag }
import ./pictures
import ./state { database, Picture, State }
import ./stopgaps

pub fn add_routes(edit router: http.Router<Text>) {
  // The largest manual takes seconds to check, so this may compute until its time limit. With
  // `slow` instead, a read that ends just at the usual limit can get 500. Its stopgaps' changes may
  // come to 160 MB, which are held again as JSON.
  router.with(http.Options { cpu: 30s, memory: 1 << 30 }, group => {
    group.read("GET /releases/:release/languages/:language/manifest", show_manifest)
  })

  // A figure may have 1,000 pictures in each language, and a stopgap is compared with them all.
  router.with(http.Options { cpu: 30s }, group => {
    group.stream("GET /releases/:release/languages/:language/figures/:figure", download_chosen)
  })
}

data Manifest is Json { release: Text, language: Text, chain: List<Text>, figures: List<Entry> }

data Entry { figure: Text, picture: Label?, stopgap: StopgapLabel? }
Entry is Json { writes_null = true }

// `url` only ever gives these exact bytes, so a build can't be sent a file that its label doesn't
// fit.
data Label is Json {
  language: Text,
  is_substitute: Bool,
  taken_in: Text,
  media_type: Text,
  sha256: Text,
  url: Text,
}

data StopgapLabel is Json { label: format.Flat<Label>, changes: List<Text> }

// The picture that the label names, if there's one.
spec fn Label.picture_in(self, state: State, figure: Text) -> Picture? {
  state.pictures.row((@language, figure, @taken_in))
}

// Whether it names a stored picture of the figure, and all that it tells a builder of `language`
// about that picture is true.
spec fn Label.is_true(self, state: State, language: Text, figure: Text) -> Bool {
  @picture_in(state, figure) is some(picture)
    and @is_substitute == (@language != language)
    and @media_type == picture.media_type
    and @sha256 == picture.file.sha256
    and @url == "/releases/{@taken_in}/languages/{@language}/pictures/{figure}?sha256={@sha256}"
}

// Whether the entry has a true label for the best current picture, or rightly has none.
spec fn Entry.has_right_picture(
  self,
  state: State,
  release: Text,
  language: Text,
  chain: [Text],
) -> Bool {
  label = @picture else return choice.is_nearest(state, release, chain, @figure, none)
  label.is_true(state, language, @figure)
    and choice.is_nearest(state, release, chain, @figure, label.language)
    and choice.is_current_at(state, release, label.language, @figure, label.taken_in)
    and choice.is_preferred(state, release, label.language, @figure, label.taken_in)
}

// Whether the entry has a true label for the figure's stopgap, or rightly has none.
spec fn Entry.has_right_stopgap(
  self,
  state: State,
  release: Text,
  language: Text,
  chain: [Text],
) -> Bool {
  stopgap = @stopgap else return stopgaps.is_source(state, release, chain, @figure, none)
  label = stopgap.label.value
  @picture is none
    and label.is_true(state, language, @figure)
    and stopgaps.is_source(state, release, chain, @figure, label.language)
    and stopgaps.wins(state, release, label.language, @figure, label.taken_in)
    and label.picture_in(state, @figure) is some(picture)
    and changes.are_changes(stopgap.changes, state, release, label.language, picture)
}

spec fn Entry.is_honest(self, state: State, release: Text, language: Text, chain: [Text]) -> Bool {
  @has_right_picture(state, release, language, chain)
    and @has_right_stopgap(state, release, language, chain)
}

fn label_of(chosen: Choice, language: Text, figure: Text) -> Label {
  Label {
    language: chosen.language,
    is_substitute: chosen.language != language,
    taken_in: chosen.taken_in,
    media_type: chosen.picture.media_type,
    sha256: chosen.picture.file.sha256,
    url: pictures.url_of(chosen, figure),
  }
}

fn entry(
  state: State,
  edit cache: BarCache,
  release: Text,
  language: Text,
  chain: [Text],
  figure: Text,
) -> Entry {
  proved require cache.is_valid(state, release)
  claim cache.is_valid(state, release)
  claim result.figure == figure and result.is_honest(state, release, language, chain)

  if choice.choose(state, release, chain, figure) is some(chosen) {
    return Entry { figure, picture: label_of(chosen, language, figure), stopgap: none }
  }

  stopgap = stopgaps.choose(state, edit cache, release, chain, figure)
    else return Entry { figure, picture: none, stopgap: none }
  label = format.Flat(label_of(stopgap.choice, language, figure))
  Entry { figure, picture: none, stopgap: StopgapLabel { label, changes: stopgap.changes } }
}

// Whether it's for this edition, and has an honest entry for each of the release's figures, once.
spec fn Manifest.is_honest(self, state: State, release: Text, language: Text) -> Bool {
  (@release, @language) == (release, language)
    and chains.is_chain(state.languages, language, @chain)
    and @figures.all_distinct(listed => listed.figure)
    and (every listed in @figures { listed.is_honest(state, release, language, @chain) })
    and every figure: Text {
      state.figures.has((release, figure)) == any listed in @figures { listed.figure == figure }
    }
}

fn manifest(state: State, release: Text, language: Text) -> Manifest {
  claim result.is_honest(state, release, language)

  chain = chains.chain_of(state.languages, language)
  keys = state.figures.all().under(release).keys()
  var figures = List<Entry>(), cache = BarCache()
  for at, (_, figure) in keys {
    invariant figures.size == at and cache.is_valid(state, release)
    invariant every i in 0..at {
      figures[i].figure == keys[i].1 and figures[i].is_honest(state, release, language, chain)
    }

    figures.push(entry(state, edit cache, release, language, chain, figure))
  }

  Manifest { release, language, chain, figures }
}

fn show_manifest(_: Anyone, request: Request, release: Name, language: Tag) -> Manifest {
  database.read(request, state => {
    claim succeeds == state.has_edition(release, language)
    claim if succeeds { result.is_honest(state, release, language) }

    state.require_edition(release, language)
    manifest(state, release, language)
  })
}

// Whether this is what a download of the figure should give, where none is a refusal.
spec fn is_right_download(
  download: Choice?,
  state: State,
  release: Text,
  language: Text,
  figure: Text,
) -> Bool {
  if not state.has_edition(release, language) or not state.figures.has((release, figure)) {
    return download is none
  }

  any chain: List<Text> {
    chains.is_chain(state.languages, language, chain) and match download {
      some(chosen) => chosen.is_best(state, release, chain, figure)
      none => choice.is_nearest(state, release, chain, figure, none)
    }
  }
}

// Whether this is the figure's stopgap, or none if it has none.
spec fn is_right_stopgap(
  download: Choice?,
  state: State,
  release: Text,
  language: Text,
  figure: Text,
) -> Bool {
  if not state.has_edition(release, language) or state.figures.row((release, figure)) is none {
    return download is none
  }

  (any chain: List<Text> {
    chains.is_chain(state.languages, language, chain)
      and stopgaps.is_source(state, release, chain, figure, download?.language)
  })
    and if download is some(chosen) {
      state.pictures.row((chosen.language, figure, chosen.taken_in)) == some(chosen.picture)
        and stopgaps.wins(state, release, chosen.language, figure, chosen.taken_in)
    }
}

// With `stopgap`, the builder would rather have old wording than a hole.
data Wanted is http.Query { stopgap: Bool = false }

fn download_chosen(
  _: Anyone,
  edit out: http.Stream,
  request: Request,
  release: Name,
  language: Tag,
  figure: Name,
  wanted: Wanted,
) {
  downloads.send(request, edit out, state => {
    claim if succeeds { (result.status is not none) == wanted.stopgap }
    claim if succeeds and result.status is some(:stopgap) {
      is_right_stopgap(result.choice, state, release, language, figure)
    }

    claim if succeeds and result.status is not some(:stopgap) {
      is_right_download(result.choice, state, release, language, figure)
    }

    claim if fails { is_right_download(none, state, release, language, figure) }
    claim if fails and wanted.stopgap { is_right_stopgap(none, state, release, language, figure) }

    state.require_edition(release, language)
    state.require_figure(release, figure)
    chain = chains.chain_of(state.languages, language)
    if choice.choose(state, release, chain, figure) is some(chosen) {
      return Download { choice: chosen, status: if wanted.stopgap { :current } else { none } }
    }

    var cache = BarCache()
    if wanted.stopgap
        and stopgaps.choose(state, edit cache, release, chain, figure) is some(stopgap) {
      return Download { choice: stopgap.choice, status: :stopgap }
    }

    fail error.new(
      404,
      "No language in the chain has a current picture.",
      code: "no_current_picture",
    )
  })
}

// While nothing changes, a figure's download is the very picture that the manifest lists, and it's
// refused just when the manifest lists none.
pub proof fn download_agrees_with_manifest(
  state: State,
  listing: Manifest,
  listed: Entry,
  download: Choice?,
) {
  require state.has_ordered_releases(), state.has_dated_pictures()
  require state.has_edition(listing.release, listing.language)
  require listing.is_honest(state, listing.release, listing.language), listing.figures.has(listed)
  require is_right_download(download, state, listing.release, listing.language, listed.figure)
  claim download?.language == listed.picture?.language
  claim download?.taken_in == listed.picture?.taken_in
  claim download?.picture.file.sha256 == listed.picture?.sha256

  prove every chain: List<Text> {
    if chains.is_chain(state.languages, listing.language, chain) { chain == listing.chain }
  } by {
    chains.has_one_chain(state.languages, listing.language, chain, listing.chain)
  }
}

// The same goes for a stopgap.
pub proof fn stopgap_agrees_with_manifest(
  state: State,
  listing: Manifest,
  listed: Entry,
  download: Choice?,
) {
  require state.has_ordered_releases(), state.has_dated_pictures()
  require state.has_edition(listing.release, listing.language)
  require listing.is_honest(state, listing.release, listing.language), listing.figures.has(listed)
  require is_right_stopgap(download, state, listing.release, listing.language, listed.figure)
  claim download?.language == listed.stopgap?.label.value.language
  claim download?.taken_in == listed.stopgap?.label.value.taken_in
  claim download?.picture.file.sha256 == listed.stopgap?.label.value.sha256

  prove every chain: List<Text> {
    if chains.is_chain(state.languages, listing.language, chain) { chain == listing.chain }
  } by {
    chains.has_one_chain(state.languages, listing.language, chain, listing.chain)
  }
}

// Once a release is added, any other's manifest is still right, with its pictures and stopgaps.
pub proof fn manifest_outlasts_new_release(was: State, now: State, listing: Manifest) {
  require now.only_adds_releases_to(was), was.releases.has(listing.release)
  require listing.is_honest(was, listing.release, listing.language)
  claim listing.is_honest(now, listing.release, listing.language)

  stopgaps.outlast_new_release(was, now, listing.release)
}
