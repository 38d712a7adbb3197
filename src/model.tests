// Compares the real server with a plain model of NOTES.md, over drawn sequences of changes. The
// model shares no code with the server, and keeps nothing that it can work out again.
import codec
import json { Json }
import sha256
import server/scenarios { Reply, TestClient, anonymous, kill, start }
import ./scenes {
  add_language, add_release, png, post_language, put_picture, set_barred, set_fallback,
  set_messages, set_pages, with_admin,
}

with scenarios

type Release = Text
type Nth = u8  // A drawn step names a release by its place among those that there are.

table Language | tag: Str {
  brazilian    | "pt-BR"
  portuguese   | "pt"
  spanish      | "es"
}

type Figure = dock | menu | menu_bar  // in the order of their names
type Page = files | intro | wifi      // likewise
type Message = open | save            // likewise
type Wording = usual | reworded

// A fresh file has never been sent. The others may have been, for any figure and language.
type File = fresh | first_kept | second_kept

type Step =
  | take_picture(Nth, Language, Figure, List<Message>, File, confirm: Bool)
  | remove_nth_picture(u8)
  | upload_table(Nth, Language, open: Wording?, save: Wording?)
  | upload_pages(Nth, List<(Page, Figure)>)
  | bar(Nth, List<Message>)
  | fall_back(Language, Language?)
  | restart

data Shot {
  release: Release,
  language: Language,
  figure: Figure,
  shows: List<(Message, Wording)>,
  content: Text,
}

data Model {
  releases: List<Release> = [],  // from the earliest
  fallbacks: Map<Language, Language> = Map(),
  uses: Map<Release, List<(Page, Figure)>> = Map(),
  tables: Map<(Release, Language), List<(Message, Wording)>> = Map(),
  barred: Map<Release, List<Message>> = Map(),
  shots: List<Shot> = [],
}

fn Model.nth(self, n: Nth) -> Release { @releases[Int(n) % @releases.size] }

fn Model.place(self, release: Release) -> Int {
  @releases.find(release) else panic("it has been added")
}

fn Model.chain(self, language: Language) -> List<Language> {
  next = @fallbacks.get(language) else return [language]
  [language] + @chain(next)
}

fn Model.pages_with(self, release: Release, figure: Figure) -> List<Page> {
  Page.all.filter(page => @uses[release].has((page, figure)))
}

fn Model.figures(self, release: Release) -> List<Figure> {
  Figure.all.filter(figure => not @pages_with(release, figure).is_empty())
}

// A release prefers its own picture, then the latest earlier one, then the next later one.
fn Model.preferred(self, release: Release) -> List<Release> {
  end = @place(release) + 1
  @releases[..end].reversed() + @releases[end..]
}

// Returns the latest release, up to this one, whose later picture shows a message that `shot`
// lacks.
fn Model.superseded_by(self, release: Release, shot: Shot) -> Release? {
  @releases.last_where(later => {
    @place(shot.release) < @place(later) <= @place(release) and @shots.any(other => {
      other.is_at(later, shot.language, shot.figure)
        and Message.all.any(id => other.has(id) and not shot.has(id))
    })
  })
}

fn Model.is_current(self, release: Release, shot: Shot) -> Bool {
  shot.shows.all(shown => @tables[(release, shot.language)].has(shown))
    and @superseded_by(release, shot) is none
}

fn Model.best(self, release: Release, language: Language, figure: Figure) -> Shot? {
  for source in @chain(language) {
    for taken_in in @preferred(release) {
      for shot in @shots {
        if shot.is_at(taken_in, source, figure) and @is_current(release, shot) { return shot }
      }
    }
  }

  none
}

fn Model.changes(self, release: Release, shot: Shot) -> List<Message> {
  shot.shows.filter(shown => not @tables[(release, shot.language)].has(shown)).map(shown => shown.0)
}

fn Model.barred_by(self, release: Release, shot: Shot) -> Release? {
  @releases.last_where(by => {
    listed = @changes(release, shot).filter(id => @barred[by].has(id))
    if @place(by) > @place(release) { return false }
    if by == shot.release { return listed.any(id => @changes(by, shot).has(id)) }
    @place(shot.release) < @place(by) and not listed.is_empty()
  })
}

fn Model.stopgap(self, release: Release, language: Language, figure: Figure) -> Shot? {
  if @best(release, language, figure) is not none { return none }
  qualified = @shots.filter(shot => {
    shot.figure == figure
      and @place(shot.release) <= @place(release)
      and @superseded_by(release, shot) is none
      and @barred_by(release, shot) is none
  })

  source = try @chain(language).first_where(each => qualified.any(shot => shot.language == each))
  qualified
    .filter(shot => shot.language == source)
    .min_by(shot => (@changes(release, shot).size, -@place(shot.release)))
}

fn Shot.is_at(self, release: Release, language: Language, figure: Figure) -> Bool {
  (@release, @language, @figure) == (release, language, figure)
}

fn Shot.has(self, id: Message) -> Bool { @shows.any(shown => shown.0 == id) }

fn edition(release: Release, language: Language) -> Text {
  "/releases/{release}/languages/{language.tag}"
}

// Takes a step on both the server and the model, and checks whether the server accepted it.
fn Model.take_step(edit self, admin: TestClient, step: Step, fresh_content: Str) {
  match step {
    :take_picture(n, language, figure, named, file, confirm) => {
      release = @nth(n)
      content = if file is :fresh { fresh_content } else { file.name }
      copies = @shots.filter(
        shot => (shot.language, shot.figure, shot.content) == (language, figure, content)
      )
      is_outdated = not copies.is_empty() and not copies.any(shot => @is_current(release, shot))
      query = named.map(id => "message={id.name}").join("&")
        + if confirm { "&confirm=true" } else { "" }
      path = "{edition(release, language)}/pictures/{figure.name}"
      status = put_picture(admin, "{path}?{query}&textless={named.is_empty()}", content).status()
      shows = @tables[(release, language)].filter(((id, _)) => named.has(id))
      if not @figures(release).has(figure) {
        expect status == 404
      } else if named.any(id => not shows.any(shown => shown.0 == id)) {
        expect status == 422
      } else if is_outdated and not confirm {
        expect status == 409
      } else {
        is_new = not @shots.any(shot => shot.is_at(release, language, figure))
        expect status == if is_new { 201 } else { 200 }
        @shots.retain(shot => not shot.is_at(release, language, figure))
        @shots.push(Shot { release, language, figure, shows, content })
      }
    }
    :remove_nth_picture(n) => if not @shots.is_empty() {
      shot = @shots.remove(Int(n) % @shots.size)
      path = "{edition(shot.release, shot.language)}/pictures/{shot.figure.name}"
      expect admin.delete(path).status() == 204
    }
    :upload_table(n, language, open, save) => {
      release = @nth(n)
      rows = [(Message.open, open), (Message.save, save)].filter_map(((id, text)) => (id, try text))
      body = json.encode(Map.of(rows, ((id, text)) => ("{id.name}", "{text.name}")))
      expect set_messages(admin, release, language.tag, body).status() == 204
      @tables[(release, language)] = rows
    }
    :upload_pages(n, uses) => {
      release = @nth(n)
      var pages = Map<Text, List<Text>>()
      for (page, figure) in uses { pages.get_or_insert(page.name, []).push(figure.name) }
      expect set_pages(admin, release, json.encode(pages)).status() == 204
      @uses[release] = uses
    }
    :bar(n, ids) => {
      release = @nth(n)
      expect set_barred(admin, release, ids.map(id => "{id.name}")).status() == 204
      @barred[release] = ids
    }
    :fall_back(language, some(next)) => {
      would_loop = @chain(next).has(language)
      expect set_fallback(admin, language.tag, next.tag).status()
        == if would_loop { 409 } else { 200 }
      if not would_loop { @fallbacks[language] = next }
    }
    :fall_back(language, none) => {
      expect admin.delete("/languages/{language.tag}/fallback").status() == 200
      _ = @fallbacks.swap_remove(language)
    }
    :restart => {
      kill()
      start([])
    }
  }
}

fn Model.check_manifest(self, release: Release, language: Language) {
  manifest = anonymous().get("{edition(release, language)}/manifest")
  expect manifest.json_at("chain") == json.encode(@chain(language).map(each => "{each.tag}"))
  expect manifest.int_at("figures.size") == @figures(release).size
  for at, figure in @figures(release) {
    expect manifest.text_at("figures.{at}.figure") == figure.name
    check_label(manifest, "figures.{at}.picture", language, @best(release, language, figure))
    stopgap = @stopgap(release, language, figure)
    check_label(manifest, "figures.{at}.stopgap", language, stopgap)
    if stopgap is some(shot) {
      expect manifest.json_at("figures.{at}.stopgap.changes")
        == json.encode(@changes(release, shot).map(id => "{id.name}"))
    }
  }
}

fn check_label(manifest: Reply, label: Str, language: Language, expected: Shot?) {
  shot = expected else {
    expect manifest.json_at(label) == "null"
    return
  }

  expect manifest.text_at("{label}.language") == shot.language.tag
  expect manifest.json_at("{label}.is_substitute") == "{shot.language != language}"
  expect manifest.text_at("{label}.taken_in") == shot.release
  expect manifest.text_at("{label}.sha256") == codec.hex(sha256.sha256(png(shot.content)))
  file = anonymous().get(manifest.text_at("{label}.url"))
  expect file.bytes() == png(shot.content)
  expect file.header("content-language") == shot.language.tag
}

fn Model.check_download(self, release: Release, language: Language, figure: Figure) {
  reply = anonymous().get("{edition(release, language)}/figures/{figure.name}")
  if not @figures(release).has(figure) {
    expect reply.text_at("error") == "unknown_figure"
  } else if @best(release, language, figure) is some(shot) {
    expect reply.bytes() == png(shot.content)
    expect reply.header("content-language") == shot.language.tag
  } else {
    expect reply.text_at("error") == "no_current_picture"
  }
}

fn Model.check_stopgap_download(self, release: Release, language: Language, figure: Figure) {
  reply = anonymous().get("{edition(release, language)}/figures/{figure.name}?stopgap=true")
  current = @best(release, language, figure)
  if not @figures(release).has(figure) {
    expect reply.text_at("error") == "unknown_figure"
  } else if (current else @stopgap(release, language, figure)) is some(shot) {
    expect reply.bytes() == png(shot.content)
    expect reply.header("content-language") == shot.language.tag
    expect reply.header("picture-status") == if current is none { "stopgap" } else { "current" }
  } else {
    expect reply.text_at("error") == "no_current_picture"
  }
}

data Retake {
  figure: Text,
  pages_affected: Int,
  pages: List<Text>,
  reason: Text,
  substitute: Text?,
  stopgap: Text?,
}

Retake is Json { writes_null = true }

fn Model.retake(self, release: Release, language: Language, figure: Figure) -> Retake? {
  shown_in = @best(release, language, figure)?.language
  if shown_in == language { return none }
  pages = @pages_with(release, figure).map(page => "{page.name}")
  was_taken = @shots.any(shot => shot.language == language and shot.figure == figure)
  has_table = not @tables[(release, language)].is_empty()
  Retake {
    figure: figure.name,
    pages_affected: pages.size,
    pages,
    reason: if not was_taken { "never_taken" } else if has_table { "outdated" } else { "no_table" },
    substitute: shown_in.map(source => "{source.tag}"),
    stopgap: @stopgap(release, language, figure).map(shot => "{shot.language.tag}"),
  }
}

fn Model.check_retakes(self, release: Release, language: Language) {
  retakes = @figures(release).filter_map(figure => @retake(release, language, figure))
  ranked = [3, 2, 1].flat_map(count => retakes.filter(retake => retake.pages_affected == count))
  expect anonymous().get("{edition(release, language)}/retakes").json_at("retakes")
    == json.encode(ranked)
}

fn Model.check_review(self, release: Release, language: Language, figure: Figure) {
  reply = anonymous().get("{edition(release, language)}/figures/{figure.name}/review")
  shots = @preferred(release).flat_map(taken_in => {
    @shots.filter(shot => shot.is_at(taken_in, language, figure))
  })

  expect reply.int_at("pictures.size") == shots.size
  for at, shot in shots {
    expect reply.text_at("pictures.{at}.taken_in") == shot.release
    expect reply.json_at("pictures.{at}.is_current") == "{@is_current(release, shot)}"
    expect reply.json_at("pictures.{at}.superseded_by")
      == (@superseded_by(release, shot).map(later => json.quote(later)) else "null")
    expect reply.json_at("pictures.{at}.barred_by")
      == (@barred_by(release, shot).map(by => json.quote(by)) else "null")
  }
}

fn Model.check(self, release: Release, language: Language) {
  @check_manifest(release, language)
  @check_retakes(release, language)
  for figure in Figure.all {
    @check_download(release, language, figure)
    @check_stopgap_download(release, language, figure)
  }
}

// Every edition begins with all the figures and messages, so that most pictures are accepted.
fn Model.add_release(edit self, admin: TestClient, release: Release, after: Release?) {
  add_release(admin, release, `{}`, after)
  place = if after is some(earlier) { @place(earlier) + 1 } else { @releases.size }
  @releases.insert(place, release)
  expect anonymous().get("/releases").json_at("releases") == json.encode(@releases)

  @barred[release] = []
  @take_step(admin, :upload_pages(Nth(place), Figure.all.map(each => (Page.intro, each))), "")
  for language in Language.all {
    @take_step(admin, :upload_table(Nth(place), language, :usual, :usual), "")
  }
}

fn Model.new(admin: TestClient) -> Model {
  var model = Model {}
  for language in Language.all {
    add_language(admin, language.tag)
    expect admin.put("/languages/{language.tag}/team/admin", "").status() == 204
  }

  model.fallbacks[:brazilian] = :portuguese  // Portuguese was added later, and adopted it.
  model.take_step(admin, :fall_back(:portuguese, :spanish), "")

  // Some names begin with others, and the releases aren't in the order of their names.
  for release in ["9", "10", "1"] { model.add_release(admin, release, none) }
  model
}

// Drawn steps alone seldom give one figure several pictures, so a run starts with a few.
type Opening = [(Nth, Language, Figure, Message); 8]
type Steps = List<Step> where it.size <= 12

test "manifests, downloads and retake lists agree with a plain model" (
  opening: Opening,
  steps: Steps,
) {
  set_time_limit(2m)
  with_admin(admin => {
    var model = Model(admin)
    for at, (release, language, figure, id) in opening {
      model.take_step(
        admin,
        :take_picture(release, language, figure, [id], :fresh, false),
        "opening {at}",
      )
    }

    for at, step in steps {
      model.take_step(admin, step, "step {at}")
      for release in model.releases {
        for language in Language.all { model.check(release, language) }
      }
    }
  })
}

// A picture is only superseded, or sent again, if its figure has a history, which is rare above.
type Event =
  | picture(Nth, open: Bool, save: Bool, File, confirm: Bool)
  | rewording(Nth, open: Wording, save: Wording)
  | barring(Nth, open: Bool, save: Bool)
  | removal(u8)

fn picked(open: Bool, save: Bool) -> List<Message> {
  Message.all.filter(id => if id is :open { open } else { save })
}

fn Event.step(self) -> Step {
  match self {
    :picture(release, open, save, file, confirm) => {
      :take_picture(release, :portuguese, :menu, picked(open, save), file, confirm)
    }
    :rewording(release, open, save) => :upload_table(release, :portuguese, open, save)
    :barring(release, open, save) => :bar(release, picked(open, save))
    :removal(n) => :remove_nth_picture(n)
  }
}

fn Model.check_every_release(self) {
  for release in @releases {
    @check(release, :portuguese)
    @check_review(release, :portuguese, :menu)
  }
}

test "one figure agrees with the model, however it's retaken, sent again, reworded and barred" (
  events: [Event; 80],
) {
  set_time_limit(2m)
  with_admin(admin => {
    var model = Model(admin)
    for at, event in events {
      model.take_step(admin, event.step(), "event {at}")
      model.check_every_release()
    }

    for release in model.releases { model.check(release, :brazilian) }
  })
}

test "one figure agrees with the model, wherever releases are added in its history" (
  rounds: [([Event; 10], Nth?); 5],
) {
  set_time_limit(2m)
  with_admin(admin => {
    var model = Model(admin)
    for round, (events, after) in rounds {
      for at, event in events { model.take_step(admin, event.step(), "event {round}.{at}") }
      model.check_every_release()
      model.add_release(admin, "late-{round}", after.map(n => model.nth(n)))
      model.check_every_release()
    }

    model.take_step(admin, :restart, "")
    model.check_every_release()
  })
}

// Languages are added in any order. Each lists what's left of its tag as parts are dropped.
table Locale | tag: Str     | shortened: Str {
  sr         | "sr"         | ""
  sr_cyrl_ba | "sr-Cyrl-BA" | "sr-Cyrl sr"
  sr_latn    | "sr-Latn"    | "sr"
  sr_latn_ba | "sr-Latn-BA" | "sr-Latn sr"
  sr_latn_rs | "sr-Latn-RS" | "sr-Latn sr"
  srn        | "srn"        | ""
  srn_sr     | "srn-SR"     | "srn"
}

type Request =
  | add(Locale, Locale?)
  | add_onto_nth(Locale, u8)  // A drawn fallback seldom exists yet, so this names one that does.
  | link(Locale, Locale)
  | unlink(Locale)

data Catalog { added: List<Locale> = [], fallbacks: Map<Locale, Locale> = Map() }

fn Catalog.chain(self, locale: Locale) -> List<Text> {
  next = @fallbacks.get(locale) else return [locale.tag]
  ["{locale.tag}"] + @chain(next)
}

fn Catalog.base(self, locale: Locale) -> Locale? {
  @added.filter(other => locale.shortened.words().has(other.tag)).max_by(other => other.tag.size)
}

// Makes the link unless it would loop, and returns whether it did.
fn Catalog.link(edit self, from: Locale, to: Locale) -> Bool {
  if @chain(to).has(from.tag) { return false }
  @fallbacks[from] = to
  true
}

fn Catalog.add(edit self, locale: Locale, named: Locale?, reply: Reply) {
  if @added.has(locale) {
    expect reply.text_at("error") == "exists"
  } else if named == locale {
    expect reply.text_at("error") == "loop"
  } else if named is some(next) and not @added.has(next) {
    expect reply.text_at("error") == "unknown_fallback"
  } else {
    @added.push(locale)
    if (named else @base(locale)) is some(next) { @fallbacks[locale] = next }
    var adopted = List<Text>()
    for other in Locale.all {
      is_waiting = @added.has(other) and not @fallbacks.has(other) and @base(other) == locale
      if is_waiting and @link(other, locale) { adopted.push(other.tag) }
    }

    expect reply.json_at("chain") == json.encode(@chain(locale))
    expect reply.json_at("adopted") == json.encode(adopted.sorted())
  }
}

fn Catalog.send(edit self, admin: TestClient, request: Request) {
  match request {
    :add(locale, named) => {
      @add(locale, named, post_language(admin, locale.tag, named.map(next => next.tag)))
    }
    :add_onto_nth(locale, n) => if not @added.is_empty() {
      @send(admin, :add(locale, @added[Int(n) % @added.size]))
    }
    :link(from, to) => {
      is_linked = @added.has(from) and @added.has(to) and @link(from, to)
      expect (set_fallback(admin, from.tag, to.tag).status() == 200) == is_linked
    }
    :unlink(locale) => {
      expect (admin.delete("/languages/{locale.tag}/fallback").status() == 200)
        == @added.has(locale)
      _ = @fallbacks.swap_remove(locale)
    }
  }
}

fn Catalog.check(self) {
  listed = anonymous().get("/languages")
  expect listed.int_at("languages.size") == @added.size
  for at, locale in @added.sorted_by(locale => locale.tag) {
    expect listed.json_at("languages.{at}.chain") == json.encode(@chain(locale))
  }
}

test "chains and adoptions agree with a plain model, in whatever order languages are added" (
  histories: [[Request; 20]; 20],
) {
  set_time_limit(2m)
  for requests in histories {
    with_admin(admin => {
      var catalog = Catalog {}
      for request in requests {
        catalog.send(admin, request)
        catalog.check()
      }

      kill()
      start([])
      catalog.check()
    })
  }
}
