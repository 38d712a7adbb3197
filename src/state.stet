// The stored data, and the rules that every change has to follow.
import error
import json { Json }
import server/attachments
import server/saved_state { Tx }
import server/store
import ./access
import ./chains { Languages }

// A translator's place on a language's team.
pub data Seat {}

// `position` counts the releases that are earlier than this one.
pub data Release { position: Size }

// A place for a screenshot in one release's manual, with the distinct pages that show it.
pub data Figure { pages: List<Text> }

pub data Message is Json { id: Text, text: Text }

// `wording` is a copy of what its messages said when it was uploaded. Looking that up in its
// release's table instead would let a correction there pass for a correction of the picture.
pub data Picture { wording: List<Message>, file: attachments.File, media_type: Text }

// A message that one release lists as misleading in its old wording.
pub data Bar {}

pub data BarIndexes { message: store.Index<Text> }

pub BarIndexes is store.Indexes<(Text, Text), Bar> {
  fn add_keys(edit self, key: (Text, Text), _bar: Bar) { @message.add(key.1) }
}

pub type State {
  pub languages: Languages = store.Table(),
  pub seats: store.Table<(Text, Text), Seat> = store.Table(),      // by language and member id
  pub releases: store.Table<Text, Release> = store.Table(),        // by name
  pub figures: store.Table<(Text, Text), Figure> = store.Table(),  // by release and name

  // Each message's text, by release, language and id. Every release adds as many rows again.
  pub messages: store.Table<(Text, Text, Text), Text, store.OnDisk> = store.Table(),

  // By language, figure and the release that it was taken in.
  pub pictures: store.Table<(Text, Text, Text), Picture, store.OnDisk> = store.Table(),

  // By release and message id.
  pub bars: store.Table<(Text, Text), Bar, store.InMemory, BarIndexes> = store.Table(),
}

pub State is store.Tables

pub const database = saved_state.Database<State>.new()

pub fn State.require_language(self, language: Str) {
  if not @languages.has(language) {
    fail error.new(404, "There's no such language.", code: "unknown_language")
  }
}

pub fn State.require_release(self, release: Str) {
  if not @releases.has(release) {
    fail error.new(404, "There's no such release.", code: "unknown_release")
  }
}

// An edition is one release in one language.
pub spec fn State.has_edition(self, release: Text, language: Text) -> Bool {
  @releases.row(release) is not none and @languages.row(language) is not none
}

pub fn State.require_edition(self, release: Str, language: Str) {
  @require_release(release)
  @require_language(language)
}

pub fn State.require_figure(self, release: Str, figure: Str) {
  if not @figures.has((release, figure)) {
    fail error.new(404, "No page of this release has that figure.", code: "unknown_figure")
  }
}

// Whether each of these messages has the same text in this release and language.
pub spec fn State.has_wording(self, release: Text, language: Text, wording: [Message]) -> Bool {
  every shown in wording {
    @messages.row((release, language, shown.id)) == some(shown.text)
  }
}

// Whether each release has a position of its own, and the next one is still free.
pub spec fn State.has_ordered_releases(self) -> Bool {
  every name: Text, other: Text {
    if @releases.row(name) is some(release) {
      release.position < @releases.size()
        and (other == name or @releases.row(other)?.position != release.position)
    }
  }
}

pub fn State.releases_in_order(self) -> List<Text> {
  @releases.all().to_list().sorted_by(((_, release)) => release.position).map(((name, _)) => name)
}

// Whether these releases all exist, and each is earlier than the next.
fn State.lists_in_order(self, names: [Text]) -> Bool {
  positions = names.filter_map(name => @releases.get(name)?.position)
  positions.is_sorted() and Set.of(positions).size == names.size
}

// Whether each release of `before` is still there, and any two of them compare as they did.
pub spec fn State.keeps_order_of(self, before: State) -> Bool {
  every a: Text, b: Text {
    if before.releases.row(a) is some(first) and before.releases.row(b) is some(second) {
      @releases.row(a) is some(first_now)
        and @releases.row(b) is some(second_now)
        and (first_now.position < second_now.position) == (first.position < second.position)
    }
  }
}

// Whether each picture was taken in a release that exists.
pub spec fn State.has_dated_pictures(self) -> Bool {
  every key: (Text, Text, Text) {
    @pictures.row(key) is none or @releases.row(key.2) is not none
  }
}

// Whether each bar is on the list of a release that exists.
pub spec fn State.has_dated_bars(self) -> Bool {
  every key: (Text, Text) { @bars.row(key) is none or @releases.row(key.0) is not none }
}

// Whether this is `before` with, at most, some new releases that have no pictures or bars yet.
pub spec fn State.only_adds_releases_to(self, before: State) -> Bool {
  identical(self, State { ..before, releases: @releases })
    and @keeps_order_of(before)
    and before.has_dated_pictures()
    and before.has_dated_bars()
}

// Takes a removed member off their teams, whose pictures stay. The library calls it as that member.
pub fn State.remove_member(edit self, edit tx: Tx, _member_id: Str) {
  for language in @languages.all().keys() { @seats.remove((language, tx.user_id)) }
}

// Whether no row was added, edited or removed.
fn is_unchanged<K: store.SavedKey, V: Equal + Copy + Owned, In: store.Place<V>, By: store.Indexes<K, V>>(
  before: store.Table<K, V, In, By>,
  after: store.Table<K, V, In, By>,
) -> Bool {
  after.all_changes(before, (_, _, _) => false)
}

// The catalog is every table but `seats` and `pictures`, which have rules of their own.
fn keeps_catalog(before: State, after: State) -> Bool {
  // A new table won't compile until it's listed here.
  State { languages, releases, figures, messages, bars, seats: _, pictures: _ } = after
  is_unchanged(before.languages, languages)
    and is_unchanged(before.releases, releases)
    and is_unchanged(before.figures, figures)
    and is_unchanged(before.messages, messages)
    and is_unchanged(before.bars, bars)
}

// Whether the teams are as they were, except that this member may have left some.
fn only_leaves_teams(before: State, after: State, member_id: Text) -> Bool {
  after.seats.all_changes(
    before.seats,
    ((_, holder), _, now) => holder == member_id and now is none,
  )
}

fn only_changes_own_pictures(before: State, after: State, member_id: Text) -> Bool {
  after.pictures.all_changes(
    before.pictures,
    ((language, _, _), _, _) => before.seats.has((language, member_id)),
  )
}

// Pictures are ranked by their releases' order. The proof has this as `keeps_order_of`.
fn keeps_releases_in_order(before: State, after: State) -> Bool {
  none_moved_or_removed = after.releases.all_old_rows(before.releases, _ => false)
  none_moved_or_removed or after.lists_in_order(before.releases_in_order())
}

fn adds_no_language(before: State, after: State) -> Bool {
  after.languages.all_changes(before.languages, (_, was, _) => was is not none)
}

// Whether each language that had a fallback still has the same one.
fn keeps_fallbacks(before: State, after: State) -> Bool {
  after.languages.all_changes(before.languages, (_, was, now) => {
    was?.fallback is none or now?.fallback == was?.fallback
  })
}

pub State is saved_state.Stored {
  keeps_members = true
  keeps_files = true

  // This runs after every change, whichever route made it. If a rule is broken, nothing is saved.
  fn rules(before: State, after: State, edit tx: Tx) {
    is_coordinator = tx.role >= access.coordinator_role
    kept_catalog = tx.keeps_rule(
      "only a coordinator changes the catalog",
      is_coordinator or keeps_catalog(before, after),
    )
    proved require kept_catalog

    kept_seats = tx.keeps_rule(
      "only a coordinator chooses a team",
      is_coordinator or only_leaves_teams(before, after, tx.user_id),
    )
    proved require kept_seats

    kept_own_team = tx.keeps_rule(
      "only a language's team changes its pictures",
      only_changes_own_pictures(before, after, tx.user_id),
    )
    proved require kept_own_team

    tx.guard_rule("releases are never reordered or removed", keeps_releases_in_order(before, after))

    kept_fallbacks = tx.keeps_rule(
      "adding a language replaces no fallback",
      adds_no_language(before, after) or keeps_fallbacks(before, after),
    )
    proved require kept_fallbacks

    if not tx.skips_proof {
      proved require after.keeps_order_of(before)

      // Each of these is true of a new server, and no route can make it false.
      proved require if chains.has_no_loops(before.languages) {
        chains.has_no_loops(after.languages)
      }

      proved require if before.has_ordered_releases() { after.has_ordered_releases() }
      proved require if before.has_dated_pictures() { after.has_dated_pictures() }
      proved require if before.has_dated_bars() { after.has_dated_bars() }
    }
  }
}

pub proof fn new_state_has_no_loops() {
  claim chains.has_no_loops(State {}.languages)

  chains.no_fallbacks_make_no_loops(State {}.languages)
}

pub proof fn new_state_has_ordered_releases() { claim State {}.has_ordered_releases() }

pub proof fn new_state_has_dated_pictures() { claim State {}.has_dated_pictures() }

pub proof fn new_state_has_dated_bars() { claim State {}.has_dated_bars() }
