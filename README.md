# Translated Help Screenshots

An HTTP service that stores a manual's localized screenshots, detects which show outdated wording,
and serves the best current one along each language's fallback chain.

A *figure* is a place for a screenshot in the manual. A *picture* is one team's screenshot of a
figure, taken in one release. It's *current* in any release where each message that it shows still
has the same text, unless it's *superseded* there. It's superseded if the team has a picture of the
figure from a later release, up to the requested one, that shows a message which it doesn't.
Where nothing along the chain is current, a builder can ask for a *stopgap*, which is an outdated
picture that's labeled as one.

## Running it

    stet build
    ADMIN_NAME=admin ADMIN_PASSWORD='a long password' tmp/main

It listens on `HOST` and `PORT` (127.0.0.1:8080), and keeps its data in `DATA` (data/). The first
start makes the administrator, who is also a coordinator. If that account is lost, deleted or stolen,
start the server with an `ADMIN_NAME` that hasn't been used and that no member has. That adds another
administrator, who can dismiss any earlier one by `DELETE /coordinators/:name`. The dismissed account
stays on its teams. Whoever it appointed or put on a team stays too, and must be removed by name. No
route lists the coordinators. With any PNG as menu.png:

```sh
api=http://127.0.0.1:8080
token() { curl -s $api/$1 -d name=$2 -d 'password=a long password' | sed 's/.*"token":"\([^"]*\)".*/\1/'; }
admin="Authorization: Bearer $(token login admin)"
ann="Authorization: Bearer $(token join ann)"

# A coordinator adds languages, a team, and each release's pages and messages.
curl $api/languages -H "$admin" --json '{"tag":"es","name":"Español"}'
curl $api/languages -H "$admin" --json '{"tag":"ca","name":"Català","fallback":"es"}'
curl -X PUT $api/languages/es/team/ann -H "$admin"
for release in 46 47; do
  curl $api/releases -H "$admin" --json '{"name":"'$release'"}'
  curl -X PUT $api/releases/$release/pages -H "$admin" --json '{"pages":{"intro":["menu"]}}'
  curl -X PUT $api/releases/$release/languages/es/messages -H "$admin" \
    --json '{"messages":{"open":"Abrir","save":"Guardar"}}'
done

# A translator uploads a Spanish picture of release 46, and names the messages in it.
curl -T menu.png "$api/releases/46/languages/es/pictures/menu?message=open&message=save" -H "$ann"

# It's carried forward to 47, where it stands in for Catalan, with Content-Language: es.
curl $api/releases/47/languages/ca/manifest
curl $api/releases/47/languages/ca/figures/menu -D - -o chosen.png
curl $api/releases/47/languages/ca/retakes
```

### Maintenance releases

A new release goes last, unless it names the one that it comes right `after`. That order, which
`GET /releases` gives, decides what's earlier and later everywhere.

```sh
curl $api/releases -H "$admin" --json '{"name":"46.1","after":"46"}'  # 46, 46.1, 47
```

A release can't be moved or removed, so one that's already in the wrong place stays there. Nor can
one go before the first.

### Regional languages

A language's *base* is the existing language with the longest tag that's left when whole parts are
dropped from the end of its own. For sr-Latn-RS that's sr-Latn, or else sr. Adding a language makes
two kinds of link, so a region and its base can be added in either order:
- If it names no `fallback`, it falls back on its base, if it has one.
- It *adopts* each language that has no fallback and whose base it now is. They fall back on it, and
  the reply lists them in `adopted`. A fallback that a language already has is never changed.

```sh
curl $api/languages -H "$admin" --json '{"tag":"pt-BR","name":"Português do Brasil"}'
curl $api/languages -H "$admin" --json '{"tag":"pt","name":"Português"}'      # adopts pt-BR
curl $api/languages -H "$admin" --json '{"tag":"pt-PT","name":"Português europeu"}'  # falls back on pt
```

Since a chain can't loop, a language doesn't adopt the one that its own chain ends at. If pt were
added with the fallback pt-BR, then pt-BR would be left with none.

These are ordinary fallbacks, which a coordinator may replace or delete. They're only made when a
language is added, so a pt-BR that an older server stored beside pt has to be linked by hand.

### Filling a manual's holes

Each entry of a manifest has a `picture`, or else perhaps a `stopgap`. That's labeled in the same way,
and its `changes` name the messages that it shows whose text is now different or missing. It comes from
the nearest language that has a picture which qualifies, as NOTES.md defines, and has the fewest
changes there. To go on from above:

```sh
# Release 47 rewords `save`, so nothing is current for the menu.
curl -X PUT $api/releases/47/languages/es/messages -H "$admin" \
  --json '{"messages":{"open":"Abrir","save":"Archivar"}}'

# A builder takes each figure's picture or else its stopgap, and reports what to warn readers of.
curl -s $api/releases/47/languages/ca/manifest | python3 -c '
import json, sys, urllib.request
for entry in json.load(sys.stdin)["figures"]:
    figure, label = entry["figure"], entry["picture"] or entry["stopgap"]
    if label:
        urllib.request.urlretrieve(sys.argv[1] + label["url"], figure)
    if not entry["picture"]:
        print(figure, "has old wording in {language}: {changes}".format(**label) if label else "is a hole")
' $api

# Or it asks for one figure, and gets Picture-Status: stopgap with Content-Language: es.
curl "$api/releases/47/languages/ca/figures/menu?stopgap=true" -D - -o chosen.png

# If the old wording would mislead, a coordinator bars it from this release on, which leaves a hole.
curl -X PUT $api/releases/47/barred -H "$admin" --json '{"messages":["save"]}'
```

A stopgap is still outdated, so its figure stays on the retake list.

A bar covers every picture that was taken before its release, even in a language that only rewords the
message later. But old wording in a picture that's taken in that release or a later one may escape,
unless the release that rewords it lists the id again.

## Routes

`…` stands for `/releases/:release/languages/:language`. An error is `{"error": code, "message": text}`.

| Route | Who | What |
|-|-|-|
| `POST /join`, `POST /login` | anyone | Takes `name` and `password`, and gives a bearer `token` |
| `POST /logout`, `DELETE /me` | a member | Ends the session, or deletes the account given its `password`. A wrong one or none gets 403 |
| `PUT`, `DELETE /coordinators/:name` | an administrator | Appoints or dismisses a coordinator. `DELETE` also dismisses an earlier administrator, and gets 403 for oneself or a later one |
| `POST /languages` | a coordinator | `{"tag", "name", "fallback"?}`. The fallback defaults to its base. The reply has its `chain`, and the tags that it `adopted`, sorted by bytes |
| `PUT`, `DELETE /languages/:language/fallback` | a coordinator | `{"fallback"}`. A loop gets 409 |
| `GET /languages/:language/team` | a coordinator | The translators' names |
| `PUT`, `DELETE /languages/:language/team/:name` | a coordinator | Adds or removes a translator |
| `POST /releases` | a coordinator | `{"name", "after"?}`. It goes right after that release, or else last. An unknown `after` gets 422 |
| `PUT /releases/:release/pages` | a coordinator | `{"pages": {page: [figure]}}` replaces all the pages |
| `PUT /releases/:release/barred` | a coordinator | `{"messages": [id]}` replaces the list of messages whose old wording no stopgap may show, for all languages |
| `PUT …/messages` | a coordinator | `{"messages": {id: text}}` replaces the whole table |
| `PUT …/pictures/:figure` | the team | A PNG, JPEG, GIF or WebP, with `?message=ID` for each visible message, or `?textless=true`. An outdated file gets 409 without `confirm=true` (below). Any other parameter gets 400 |
| `DELETE …/pictures/:figure` | the team | Removes the picture that was taken in that release. With `?sha256=`, 409 once it's replaced. Any other parameter gets 400 |
| `GET /languages`, `/releases`, `/releases/:release/pages` | anyone | What was uploaded, and each language's `chain` |
| `GET /releases/:release/barred` | anyone | That list, sorted by bytes |
| `GET …/messages` | anyone | Up to 1,000 at a time. Pass `next` as `?from=` |
| `GET …/manifest` | anyone | Each figure's chosen `picture` or null, with its `language`, `is_substitute`, `sha256` and `url`. Its `stopgap` is null, or such a label with `changes` |
| `GET …/figures/:figure` | anyone | The chosen file, with its real `Content-Language`, or 404 `no_current_picture`. With `?stopgap=true` it may be the stopgap, and `Picture-Status` is `current` or `stopgap` |
| `GET …/retakes` | anyone | The figures to take, most `pages_affected` first, with a `reason`: `never_taken`, `outdated` or `no_table`. `substitute` and `stopgap` are the languages of what the manifest has meanwhile, or null |
| `GET …/figures/:figure/review` | anyone | The team's pictures of a figure, with what each shows beside what the release says. `superseded_by` is the latest release whose picture supersedes it, and `barred_by` the latest that bars it, or null |
| `GET …/pictures/:figure` | anyone | The very file that was taken in that release, current or not. With `?sha256=`, 409 once it's replaced |
| `GET /healthz` | anyone | Whether the server is ready |

### Sending a file again

An upload gets 409 `outdated_file`, and nothing is saved, if the team already has those very bytes
for that figure, from any release, and no such copy is current in the upload's release. The picture
that it would replace counts as a copy, and the messages that it names make no difference. The
figure's review says why. If the old file is right, as when a table's typo was mended, send it with
`confirm=true`.

Where a copy is current, the file may be sent again with any messages, and needs no `confirm`. Take
care: leaving one out can make it current in a release that has reworded or barred that message.

The service can't read a picture. So a file isn't recognized once it's re-encoded, or no longer
stored, or sent for another figure or language.

## What's proved

The numbers are those of the rules in NOTES.md. "Earlier" and "later" go by the order of
`GET /releases`.

What's stored:
- An uploaded table is stored exactly, and nothing is left of the one that it replaces. No other
  table changes.
- A release's figures are just those that its uploaded pages show, and each lists just the pages that
  show it, once. No other release's figures change.
- Saving a release's barred ids stores just those, and changes no other release's.
- A picture is saved with just the messages that its translator named, each with the text that its
  release's table has then. If the table lacks one, nothing is saved.
- (8) An upload without `confirm` is refused if the team already has that file for the figure, and no
  copy is current in the release that it's sent to. Nothing is then saved. No other upload is refused
  as outdated. This protects only that release: sending the file to one where it's still current, and
  naming fewer messages, can make it current in others.

When a release is added:
- It goes right after the one that was named, or else last.
- (14) Each other release's manifests still have the same pictures and stopgaps.

When a language is added:
- It falls back on the language that was named, or else on its base, or on none if it has no base.
- It adopts just those that had no fallback and whose base it now is, except one that's along its own
  chain. No other language's fallback changes.
- Adopting never gets the request refused. `adopted` lists just those that were adopted, sorted.

Which picture is chosen, by a manifest or by a download of `…/figures/:figure`:
- (1) Unless it's marked as a stopgap, it's a stored picture of that figure which is current: it isn't
  superseded, and each message that its translator named has the same text in the requested release.
- (2) It comes from the first language along the chain that has a current picture. Among that
  language's, it's the release's own, or else the latest earlier one, or else the next later one.
  There's none only if nothing along the chain is current.
- (9, 10, 11) There's a stopgap just when nothing along the chain is current, and some picture along
  it *qualifies*: it's from the requested release or an earlier one, and is neither superseded nor
  barred. A download gives it only to a builder who asks for stopgaps.
- The stopgap comes from the first language that has a picture which qualifies. Among that
  language's, the fewest changes win, and then the latest release.
- A stopgap always has a change, and never in a message that the requested release lists as barred.
- (17) Nor does it have one in a message that's listed by any release after its own, up to the
  requested one.
- While nothing changes, a download chooses the very picture or stopgap that the manifest lists, and
  finds none just when the manifest has none.

What builders and teams are told:
- (3, 9) A manifest lists each of the release's figures once, and no others. Each label has its
  picture's real language, release, type and hash, says whether it's a substitute, and has a `url` that
  names that picture and hash. A stopgap's `changes` are just those that it has, sorted.
- (3, 9) A download's `Content-Language` is that of the file that's sent, even if the picture is
  replaced meanwhile. A builder who asks for stopgaps also gets that file's true `Picture-Status`.
- A download by a `url` finds the picture that it names just when that still has the hash. It may be
  outdated or barred by then.
- A team's removal by a `url` succeeds just when the picture still has the hash, and removes no other.
- (6, 9) A retake list has just the release's figures that lack a current picture in that language,
  once each. Those on the most pages come first, and ties go by name.
- Each retake has its figure's `pages` and the right `reason`. Its `substitute` is the nearest language
  that has a current picture, and its `stopgap` is the language of the figure's stopgap.

For every route:
- (4) No sequence of requests can make a fallback chain loop.
- (12) A change that adds a language never replaces or removes a fallback.
- (5) Nobody outside a language's team can add, replace or remove its pictures. But a coordinator may
  put anyone on a team, including themselves.
- (5, 10) Only coordinators alter languages, teams, releases, pages, tables and barred lists, except
  that a member can take themselves off their teams, by deleting their account.
- (14) Releases are never reordered or removed.
- No two releases have the same place in the order, and each picture's and bar's release exists.

The server also checks the parts of rules 5, 10, 12 and 14 in that last list at every change.

### Where the proofs stop
- They take the store and sign-in on trust, and that the server's library runs the function that a
  route gives it and hands back that function's result.
- They begin with a request that has been parsed, and end with a change to the store, a record to
  send as JSON, or a file to send. They're about the functions that save and look up. That a route
  does nothing more to what those save or find is only tested.
- They're about requests that finish. They don't rule out a panic, or a refusal for a limit or a quota.
- The rules on loops and on releases are proved from an empty store, and so is what rests on them.
  Nothing checks data that was written some other way.

## What's only tested

- That requests are routed and parsed as sent, that replies have the chosen bytes and the right
  JSON, and that a label's `url` leads to its route. src/model.tests compares every manifest,
  download and retake list with a plain model, over drawn sequences of uploads, files sent again,
  corrections, bars, removals, changes of fallback and restarts. It compares reviews over drawn
  histories of one figure, with releases added at drawn places, and chains and `adopted` over drawn
  orders of adding and linking languages.
- (13) A refused request adds no language and changes no fallback, and a restart changes no chain.
  Whatever fails, a language is saved with all its links or not at all.
- That `GET /releases` lists releases in their order, and that an unknown `after` is refused. Whatever
  fails, a release is added in its place or not at all.
- (15) Who appoints and dismisses whom. src/teams.tests compares that with a plain model, over drawn
  histories of administrators.
- (16) `DELETE /me` needs the right password, at any age of the session. The compiler checks that no
  other route deletes an account.
- (7) Under crashes, power loss and a full disk, an upload of a picture, a table, pages or a barred
  list is saved whole or not at all, and is kept once acknowledged.
- Races: a download with a replacement or a removal that moves it to another language, uploads with
  each other, an upload with its sender's dismissal or a table's correction, new releases with each
  other, and a new language with other new ones or with changes of fallback.
- That an upload or a removal with a misspelled parameter is refused; that a team's valid upload
  gets as far as being saved; that a valid new language is accepted, and a fallback unless it would
  loop; that a team gets and loses the member whom a coordinator named; which tags are accepted; the
  order of a manifest's figures and of a retake's pages; that other refusals come before
  `outdated_file`; a barred list's limit and repeats, and reading it back; and reviews.

Not checked at all: that a picture really shows the messages that its translator named, or shows them
as its release's table words them. So an outdated file counts as current if it's confirmed or isn't
recognized, or if its list leaves out the message that changed.

test/largest.py sends the largest requests to the built server. On four cores, a table of 50,000
messages is saved in about a second, and a manifest of 5,000 pictures with 200 messages each takes
about 4 seconds. An upload for a figure that has 1,000 such pictures takes under half a second.
With 500 languages, the slowest adoption takes about 30 ms.
The gate doesn't run the scripts in slow/. long_reads.py tries reads that end near the usual CPU limit.
many_stopgaps.py asks for a manifest of 5,000 stopgaps with 200 changes each, behind 999 full barred
lists. That's 155 MB, and takes about 9 seconds. Barred lists are kept in memory, and there the
server peaks at 1.8 GB.
