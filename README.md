# Translated Help Screenshots

Volunteers illustrate a desktop's manual in dozens of languages, and their screenshots age whenever a
button's wording changes. This HTTP service stores the screenshots and finds those that show outdated
wording. Where a language has no good one, it serves a substitute from a related language.

Three kinds of people use it:
- **Coordinators** add languages and choose each one's team. For every release of the desktop, they
  upload the manual's pages and each language's table of messages.
- **Translators** upload screenshots for their team's language, and name the messages that each shows.
  Their *retake list* tells them which to take next, with those on the most pages first.
- **Builders** of the documentation ask for a *manifest*, which lists the files chosen for one release
  and language, and then download those. They need no account.

A *figure* is a place for a screenshot in the manual. A *picture* is one team's screenshot of a figure,
taken in one release. It's only *current* in releases where each message that it shows has the same
text. A language may name one other as its *fallback*, and following those gives its *chain*, such as
Catalan, Spanish and English. A manual gets each figure from the first language along the chain that
has a current picture, labeled with that picture's real language.

## Getting started

Build the server and start it:

    stet build
    ADMIN_NAME=admin ADMIN_PASSWORD='a long password' tmp/main

It listens on `HOST` and `PORT` (127.0.0.1:8080), and keeps its data in `DATA` (data/). The first
start makes the *administrator*, a coordinator who can also appoint others.

Run the rest in another terminal, in an empty folder. First a coordinator sets up two languages, a
team and two releases. Then Ann uploads a Spanish picture of release 46.

```sh
api=http://127.0.0.1:8080
token() { curl -s $api/$1 -d name=$2 -d 'password=a long password' | sed 's/.*"token":"\([^"]*\)".*/\1/'; }
admin="Authorization: Bearer $(token login admin)"
ann="Authorization: Bearer $(token join ann)"

curl $api/languages -H "$admin" --json '{"tag":"es","name":"Español"}'
curl $api/languages -H "$admin" --json '{"tag":"ca","name":"Català","fallback":"es"}'
curl -X PUT $api/languages/es/team/ann -H "$admin"
for release in 46 47; do
  curl $api/releases -H "$admin" --json '{"name":"'$release'"}'
  curl -X PUT $api/releases/$release/pages -H "$admin" --json '{"pages":{"intro":["menu"]}}'
  curl -X PUT $api/releases/$release/languages/es/messages -H "$admin" \
    --json '{"messages":{"open":"Abrir","save":"Guardar"}}'
done

# This PNG of one pixel stands in for a screenshot.
echo iVBORw0KGgoAAAANSUhEUgAAAAEAAAABCAAAAAA6fptVAAAACklEQVR4nGNgAAAAAgABSK+kcQAAAABJRU5ErkJggg== |
  base64 -d > menu.png
curl -T menu.png "$api/releases/46/languages/es/pictures/menu?message=open&message=save" -H "$ann"
```

Now a builder asks what the Catalan manual of release 47 should show.

```sh
curl $api/releases/47/languages/ca/manifest
```

The wording hasn't changed, so Ann's picture is carried forward, and stands in for a Catalan one. The
answers here are wrapped, and their hashes are shortened.

```json
{"release":"47","language":"ca","chain":["ca","es"],"figures":[
  {"figure":"menu",
   "picture":{"language":"es","is_substitute":true,"taken_in":"46","media_type":"image/png",
     "sha256":"eaa4a94e…","url":"/releases/46/languages/es/pictures/menu?sha256=eaa4a94e…"},
   "stopgap":null}]}
```

The builder can download the file by that `url`, or by its figure. Either way it comes with
`Content-Language: es`.

```sh
curl -s $api/releases/47/languages/ca/figures/menu -D - -o chosen.png
```

The Catalan team is told that it still has this picture to take.

```sh
curl $api/releases/47/languages/ca/retakes
```
```json
{"retakes":[{"figure":"menu","pages_affected":1,"pages":["intro"],"reason":"never_taken",
  "substitute":"es","stopgap":null}]}
```

## Using it

The examples in this part go on from the one above.

### Which picture a manual gets

A team has at most one picture of a figure for each release. If several are current, a release prefers
its own, then the latest earlier one, and then the next later one.

A screen can also gain a button without any rewording. So a picture isn't current where it's
*superseded*. That's when the team has a picture of the figure from a later release, up to the
requested one, that shows a message which it doesn't.

### Filling a manual's holes

Where nothing along the chain is current, a manifest has no `picture`, but may have a *stopgap*. That's
an outdated picture, whose `changes` name the messages that it shows whose text is now different or
missing. A picture *qualifies* as a stopgap if it's from the requested release or an earlier one, and is
neither superseded nor barred (below). The first language along the chain that has one supplies it.
Among that language's, the fewest changes win, and then the latest release.

```sh
# Release 47 rewords `save`, so nothing is current for the menu.
curl -X PUT $api/releases/47/languages/es/messages -H "$admin" \
  --json '{"messages":{"open":"Abrir","save":"Archivar"}}'

# A builder takes each figure's picture or else its stopgap, and reports what to warn readers of.
curl -s $api/releases/47/languages/ca/manifest | python3 -c '
import json, sys, urllib.request
for entry in json.load(sys.stdin)["figures"]:
    figure, label = entry["figure"], entry["picture"] or entry["stopgap"]
    if label:
        urllib.request.urlretrieve(sys.argv[1] + label["url"], figure)
    if not entry["picture"]:
        print(figure, "has old wording in {language}: {changes}".format(**label) if label else "is a hole")
' $api

# Or it asks for one figure, and gets Picture-Status: stopgap with Content-Language: es.
curl -s "$api/releases/47/languages/ca/figures/menu?stopgap=true" -D - -o chosen.png

# If the old wording would mislead, a coordinator bars it from this release on, which leaves a hole.
curl -X PUT $api/releases/47/barred -H "$admin" --json '{"messages":["save"]}'
```

The builder's script prints `menu has old wording in es: ['save']`. A stopgap is still outdated, so its
figure stays on the retake list.

A release's list of barred messages applies to its own manuals and those of later releases, and only
affects stopgaps. It *bars* an earlier release's picture wherever one of those messages is among its
changes, even in a language that only rewords the message later. A picture from the listing release is
only barred if that message is among its changes there too, and a later one isn't barred. So a release
that rewords the message again should list it again.

### Sending a file again

An upload gets 409 `outdated_file`, and nothing is saved, if the team already has those very bytes
for that figure, from any release, and no such copy is current in the upload's release. The picture
that it would replace counts as a copy, and the messages that it names make no difference. The
figure's review says why. If the old file is right, as when a table's typo was mended, send it with
`confirm=true`. Every other refusal comes before this one, and `confirm` gets past no other.

Where a copy is current, the file may be sent again with any messages, and needs no `confirm`. That's
how a translator corrects the list. Take care: leaving one out can make the file current in a release
that has reworded or barred that message.

The service can't read a picture. So a file isn't recognized once it's re-encoded, or no longer
stored, or sent for another figure or language.

### Maintenance releases

A new release goes last, unless it names the one that it comes right `after`. That order, which
`GET /releases` gives, decides what's earlier and later everywhere.

```sh
curl $api/releases -H "$admin" --json '{"name":"46.1","after":"46"}'  # 46, 46.1, 47
```

A release can't be moved or removed, so one that's already in the wrong place stays there. Nor can
one go before the first.

### Regional languages

A language's *base* is the existing language with the longest tag that's left when whole parts are
dropped from the end of its own. For sr-Latn-RS that's sr-Latn, or else sr. Adding a language makes
two kinds of link, so a region and its base can be added in either order:
- If it names no `fallback`, it falls back on its base, if it has one.
- It *adopts* each language that has no fallback and whose base it now is. They fall back on it, and
  the reply lists them in `adopted`. That includes one whose fallback a coordinator deleted.

```sh
curl $api/languages -H "$admin" --json '{"tag":"pt-BR","name":"Português do Brasil"}'
curl $api/languages -H "$admin" --json '{"tag":"pt","name":"Português"}'      # adopts pt-BR
curl $api/languages -H "$admin" --json '{"tag":"pt-PT","name":"Português europeu"}'  # falls back on pt
```

A fallback that a language already has is never changed, so adding zh, zh-Hant-TW and zh-Hant in that
order leaves zh-Hant-TW on zh.

Since a chain can't loop, a language doesn't adopt the one that its own chain ends at. If pt were
added with the fallback pt-BR, then pt-BR would be left with none.

These are ordinary fallbacks, which a coordinator may replace or delete. They're only made when a
language is added, so a pt-BR that an older server stored beside pt has to be linked by hand.

### A lost or stolen administrator's account

If the administrator's account is lost, deleted or stolen, start the server with a new `ADMIN_NAME`
and its `ADMIN_PASSWORD`. That adds another administrator. The name must be one that hasn't been used
for this before, and that no member has. Each is tried only once, and adds nobody if a member has it
then, so choose one that a thief can't guess.

The new administrator can dismiss any earlier one by `DELETE /coordinators/:name`. That undoes none of
their appointments, and leaves them on their own teams. So take a stolen account off its teams as well.
Whoever it appointed or put on a team must also be removed by name. You can list each team, but no
route lists the coordinators.

## Routes

`…` stands for `/releases/:release/languages/:language`. An error is `{"error": code, "message": text}`.

| Route | Who | What |
|-|-|-|
| `POST /join`, `POST /login` | anyone | Takes `name` and `password`, and gives a bearer `token` |
| `POST /logout`, `DELETE /me` | a member | Ends the session, or deletes the account given its `password`. A wrong one or none gets 403 |
| `PUT`, `DELETE /coordinators/:name` | an administrator | Appoints or dismisses a coordinator. `DELETE` also dismisses an earlier administrator, and gets 403 for oneself or a later one |
| `POST /languages` | a coordinator | `{"tag", "name", "fallback"?}`. The fallback defaults to its base. The reply has its `chain`, and the tags that it `adopted`, sorted by bytes |
| `PUT`, `DELETE /languages/:language/fallback` | a coordinator | `{"fallback"}`. A loop gets 409 |
| `GET /languages/:language/team` | a coordinator | The translators' names |
| `PUT`, `DELETE /languages/:language/team/:name` | a coordinator | Adds or removes a translator |
| `POST /releases` | a coordinator | `{"name", "after"?}`. It goes right after that release, or else last. An unknown `after` gets 422 |
| `PUT /releases/:release/pages` | a coordinator | `{"pages": {page: [figure]}}` replaces all the pages |
| `PUT /releases/:release/barred` | a coordinator | `{"messages": [id]}` replaces the list of messages whose old wording no stopgap may show, for all languages |
| `PUT …/messages` | a coordinator | `{"messages": {id: text}}` replaces the whole table |
| `PUT …/pictures/:figure` | the team | A PNG, JPEG, GIF or WebP, with `?message=ID` for each visible message, or `?textless=true`. An outdated file gets 409 without `confirm=true`. Any other parameter gets 400 |
| `DELETE …/pictures/:figure` | the team | Removes the picture that was taken in that release. With `?sha256=`, 409 once it's replaced. Any other parameter gets 400 |
| `GET /languages`, `/releases`, `/releases/:release/pages` | anyone | What was uploaded, and each language's `chain` |
| `GET /releases/:release/barred` | anyone | That list, sorted by bytes |
| `GET …/messages` | anyone | Up to 1,000 at a time. Pass `next` as `?from=` |
| `GET …/manifest` | anyone | Each figure's chosen `picture` or null, with its `language`, `is_substitute`, `sha256` and `url`. Its `stopgap` is null, or such a label with `changes` |
| `GET …/figures/:figure` | anyone | The chosen file, with its real `Content-Language`, or 404 `no_current_picture`. With `?stopgap=true` it may be the stopgap, and `Picture-Status` is `current` or `stopgap` |
| `GET …/retakes` | anyone | The figures to take, most `pages_affected` first, with a `reason`: `never_taken`, `outdated` or `no_table`. `substitute` and `stopgap` are the languages of what the manifest has meanwhile, or null |
| `GET …/figures/:figure/review` | anyone | The team's pictures of a figure, with what each shows beside what the release says. `superseded_by` is the latest release whose picture supersedes it, and `barred_by` the latest that bars it, or null |
| `GET …/pictures/:figure` | anyone | The very file that was taken in that release, current or not. With `?sha256=`, 409 once it's replaced |
| `GET /healthz` | anyone | Whether the server is ready |

## Limits and speed

NOTES.md lists the limits, and test/largest.py sends the largest requests to the built server. These
times are for four cores:
- A table of 50,000 messages is saved in about a second.
- A manifest of 5,000 pictures with 200 messages each takes about 4 seconds.
- An upload for a figure that has 1,000 such pictures takes under half a second.
- With 500 languages, the slowest adoption takes about 30 ms.
- A manifest of 5,000 stopgaps with 200 changes each, behind 999 full barred lists, is 155 MB and
  takes about 9 seconds. Barred lists are kept in memory, and there the server peaks at 1.8 GB.

That last case is slow/many_stopgaps.py. Beside it, slow/long_reads.py tries reads that end near the
usual CPU limit. Each takes over a minute, so run them by hand, as in `slow/long_reads.py tmp/main`.

## What's proved, and what's only tested

In short, it's proved that:
- A manual gets the nearest current picture along its chain, labeled with its real language.
- An outdated picture is only chosen as a labeled stopgap, when nothing is current. A barred one isn't.
- A retake list has just the figures that the team has no current picture of, with the most pages first.
- No fallback chain loops.
- Only a language's team changes its pictures, and only coordinators change the languages, releases,
  pages, tables and barred lists.

It's only tested that requests are read and replies are written correctly, that uploads survive crashes
and races, and that the rules on accounts and administrators hold.

Nothing checks that a picture really shows the messages that its translator named, or shows them as
its release's table words them. So an outdated file counts as current if it's confirmed or isn't
recognized, or if its list leaves out the message that changed.

`stet prove --thorough` checks the proofs, and `stet test --thorough --scripts` runs the tests. The rest
of this page has the details. Its numbers are those of the rules in NOTES.md, and "earlier" and "later"
go by the order of `GET /releases`.

### The proofs

What's stored:
- An uploaded table is stored exactly, and nothing is left of the one that it replaces. No other
  table changes.
- A release's figures are just those that its uploaded pages show, and each lists just the pages that
  show it, once. No other release's figures change.
- Saving a release's barred ids stores just those, and changes no other release's.
- A picture is saved with just the messages that its translator named, each with the text that its
  release's table has then. If the table lacks one, nothing is saved.
- (8) An upload without `confirm` is refused if the team already has that file for the figure, and no
  copy is current in the release that it's sent to. Nothing is then saved. No other upload is refused
  as outdated. This protects only that release: sending the file to one where it's still current, and
  naming fewer messages, can make it current in others.

When a release is added:
- It goes right after the one that was named, or else last.
- (14) Each other release's manifests still have the same pictures and stopgaps.

When a language is added:
- It falls back on the language that was named, or else on its base, or on none if it has no base.
- It adopts just those that had no fallback and whose base it now is, except one that's along its own
  chain. No other language's fallback changes.
- Adopting never gets the request refused. `adopted` lists just those that were adopted, sorted.

Which picture is chosen, by a manifest or by a download of `…/figures/:figure`:
- (1) Unless it's marked as a stopgap, it's a stored picture of that figure which is current: it isn't
  superseded, and each message that its translator named has the same text in the requested release.
- (2) It comes from the first language along the chain that has a current picture. Among that
  language's, it's the release's own, or else the latest earlier one, or else the next later one.
  There's none only if nothing along the chain is current.
- (9, 10, 11) There's a stopgap just when nothing along the chain is current, and some picture along
  it qualifies. A download gives it only to a builder who asks for stopgaps.
- The stopgap comes from the first language that has a picture which qualifies. Among that
  language's, the fewest changes win, and then the latest release.
- (10) A stopgap always has a change, and never in a message that the requested release lists as barred.
- (10) Nor does it have one in a message that's listed by any release after its own, up to the
  requested one.
- While nothing changes, a download chooses the very picture or stopgap that the manifest lists, and
  finds none just when the manifest has none.

What builders and teams are told:
- (3, 9) A manifest lists each of the release's figures once, and no others. Each label has its
  picture's real language, release, type and hash, says whether it's a substitute, and has a `url` that
  names that picture and hash. A stopgap's `changes` are just those that it has, sorted.
- (3, 9) A download's `Content-Language` is that of the file that's sent, even if the picture is
  replaced meanwhile. A builder who asks for stopgaps also gets that file's true `Picture-Status`.
- A download by a `url` finds the picture that it names just when that still has the hash. It may be
  outdated or barred by then.
- A team's removal by a `url` succeeds just when the picture still has the hash, and removes no other.
- (6) A retake list has just the release's figures that lack a current picture in that language,
  once each. Those on the most pages come first, and ties go by name.
- Each retake has its figure's `pages` and the right `reason`. Its `substitute` is the nearest language
  that has a current picture, and its `stopgap` is the language of the figure's stopgap.

For every route:
- (4) No sequence of requests can make a fallback chain loop.
- (12) A change that adds a language never replaces or removes a fallback.
- (5) Nobody outside a language's team can add, replace or remove its pictures. But a coordinator may
  put anyone on a team, including themselves.
- (5) Only coordinators alter languages, teams, releases, pages, tables and barred lists, except
  that a member can take themselves off their teams, by deleting their account.
- (14) Releases are never reordered or removed.
- No two releases have the same place in the order, and each picture's and bar's release exists.

The server also checks the parts of rules 5, 12 and 14 in that last list at every change.

### Where the proofs stop

- They take the store and sign-in on trust, and that the server's library runs the function that a
  route gives it and hands back that function's result.
- They begin with a request that has been parsed, and end with a change to the store, a record to
  send as JSON, or a file to send. They're about the functions that save and look up. That a route
  does nothing more to what those save or find is only tested.
- They're about requests that finish. They don't rule out a panic, or a refusal for a limit or a quota.
- The rules on loops and on releases are proved from an empty store, and so is what rests on them.
  Nothing checks data that was written some other way.

### What's only tested

- That requests are routed and parsed as sent, that replies have the chosen bytes and the right
  JSON, and that a label's `url` leads to its route. src/model.tests compares every manifest,
  download and retake list with a plain model, over drawn sequences of uploads, files sent again,
  corrections, bars, removals, changes of fallback and restarts. It compares reviews over drawn
  histories of one figure, with releases added at drawn places, and chains and `adopted` over drawn
  orders of adding and linking languages.
- (13) A refused request adds no language and changes no fallback, and a restart changes no chain.
  Whatever fails, a language is saved with all its links or not at all.
- That `GET /releases` lists releases in their order, and that an unknown `after` is refused. Whatever
  fails, a release is added in its place or not at all.
- (15) Who appoints and dismisses whom. src/teams.tests compares that with a plain model, over drawn
  histories of administrators. A dismissal undoes no appointment.
- (16) `DELETE /me` needs the right password, at any age of the session. The compiler checks that no
  other route deletes an account. Logging out ends just that session.
- That a picture stays when its translator leaves, or the pages drop its figure.
- (7) Under crashes, power loss and a full disk, an upload of a picture, a table, pages or a barred
  list is saved whole or not at all, and is kept once acknowledged.
- Races: a download with a replacement or a removal that moves it to another language, uploads with
  each other, an upload with its sender's dismissal or a table's correction, new releases with each
  other, and a new language with other new ones or with changes of fallback.
- That an upload or a removal with a misspelled parameter is refused; that a team's valid upload
  gets as far as being saved; that a valid new language is accepted, and a fallback unless it would
  loop; that a team gets and loses the member whom a coordinator named; which tags are accepted; the
  order of a manifest's figures and of a retake's pages; that other refusals come before
  `outdated_file`; a barred list's limit and repeats, and reading it back; and reviews.
