# Translated Help Screenshots

An HTTP service that stores a manual's localized screenshots, detects which show outdated wording,
and serves the best current one along each language's fallback chain.

A *figure* is a place for a screenshot in the manual. A *picture* is one team's screenshot of a
figure, taken in one release. It's *current* in any release where each message that it shows still
has the same text.

## Running it

    stet build
    ADMIN_NAME=admin ADMIN_PASSWORD='a long password' tmp/main

It listens on `HOST` and `PORT` (127.0.0.1:8080), and keeps its data in `DATA` (data/). The first
start makes the administrator, who is also a coordinator. With any PNG as menu.png:

```sh
api=http://127.0.0.1:8080
token() { curl -s $api/$1 -d name=$2 -d 'password=a long password' | sed 's/.*"token":"\([^"]*\)".*/\1/'; }
admin="Authorization: Bearer $(token login admin)"
ann="Authorization: Bearer $(token join ann)"

# A coordinator adds languages, a team, and each release's pages and messages.
curl $api/languages -H "$admin" --json '{"tag":"es","name":"Español"}'
curl $api/languages -H "$admin" --json '{"tag":"ca","name":"Català","fallback":"es"}'
curl -X PUT $api/languages/es/team/ann -H "$admin"
for release in 46 47; do
  curl $api/releases -H "$admin" --json '{"name":"'$release'"}'
  curl -X PUT $api/releases/$release/pages -H "$admin" --json '{"pages":{"intro":["menu"]}}'
  curl -X PUT $api/releases/$release/languages/es/messages -H "$admin" \
    --json '{"messages":{"open":"Abrir","save":"Guardar"}}'
done

# A translator uploads a Spanish picture of release 46, and names the messages in it.
curl -T menu.png "$api/releases/46/languages/es/pictures/menu?message=open&message=save" -H "$ann"

# It's carried forward to 47, where it stands in for Catalan, with Content-Language: es.
curl $api/releases/47/languages/ca/manifest
curl $api/releases/47/languages/ca/figures/menu -D - -o chosen.png
curl $api/releases/47/languages/ca/retakes
```

## Routes

`…` stands for `/releases/:release/languages/:language`. An error is `{"error": code, "message": text}`.

| Route | Who | What |
|-|-|-|
| `POST /join`, `POST /login` | anyone | Takes `name` and `password`, and gives a bearer `token` |
| `POST /logout`, `DELETE /me` | a member | Ends the session, or deletes the account given its `password` |
| `PUT`, `DELETE /coordinators/:name` | the administrator | Appoints or dismisses a coordinator |
| `POST /languages` | a coordinator | `{"tag", "name", "fallback"?}` |
| `PUT`, `DELETE /languages/:language/fallback` | a coordinator | `{"fallback"}`. A loop gets 409 |
| `GET /languages/:language/team` | a coordinator | The translators' names |
| `PUT`, `DELETE /languages/:language/team/:name` | a coordinator | Adds or removes a translator |
| `POST /releases` | a coordinator | `{"name"}`. Add them oldest first |
| `PUT /releases/:release/pages` | a coordinator | `{"pages": {page: [figure]}}` replaces all the pages |
| `PUT …/messages` | a coordinator | `{"messages": {id: text}}` replaces the whole table |
| `PUT …/pictures/:figure` | the team | A PNG, JPEG, GIF or WebP, with `?message=ID` for each visible message, or `?textless=true` |
| `DELETE …/pictures/:figure` | the team | Removes the picture that was taken in that release |
| `GET /languages`, `/releases`, `/releases/:release/pages` | anyone | What was uploaded, and each language's `chain` |
| `GET …/messages` | anyone | 1,000 at a time. Pass `next` as `?from=` |
| `GET …/manifest` | anyone | Each figure's chosen `picture` or null, with its `language`, `is_substitute`, `sha256` and `url` |
| `GET …/figures/:figure` | anyone | The chosen file, with its real `Content-Language`, or 404 `no_current_picture` |
| `GET …/retakes` | anyone | The figures to take, most `pages_affected` first, with a `reason`: `never_taken`, `outdated` or `no_table` |
| `GET …/figures/:figure/review` | anyone | The team's pictures of a figure, with what each shows beside what the release says |
| `GET …/pictures/:figure` | anyone | The very file that was taken in that release, current or not. With `?sha256=`, 409 once it's replaced |
| `GET /healthz` | anyone | Whether the server is ready |

## What's proved

These take the store and sign-in on trust.

- The picture that's chosen for a manifest or a figure's download is a stored picture of that
  figure, and every message recorded with it has the same text in the requested release.
- It comes from the first language along the chain that has such a picture. A figure goes without
  only if none does.
- A manifest has the release's figures and no others, and names each picture's real language and
  whether it's a substitute.
- No sequence of requests can make a fallback chain loop.
- No route lets anyone outside a language's team add, replace or remove its pictures.
- A retake list has just the release's figures that lack a current picture in that language, in
  falling order of their stored page counts.

## What's only tested, or checked as it runs

- Checked at every change: only coordinators alter languages, teams, releases, pages and tables,
  though a member who leaves gives up their own seats.
- Tested: that uploads are read and stored as sent, including a picture's messages and the count of
  a figure's pages; that a download has the chosen bytes and `Content-Language`; which of a
  language's current pictures is preferred; that a fallback is accepted unless it would loop; who
  appoints coordinators; a retake's reason, substitute and ties; and reviews.
- Tested under crashes, power loss and a full disk: an upload of a picture or a table is saved whole
  or not at all, and is kept once acknowledged.
- Not checked at all: that a picture really shows the messages that its translator named.

test/largest.py sends the largest requests to the built server. On four cores, a table of 50,000
messages is saved in about a second, and a manifest of 5,000 pictures with 200 messages each takes
about 4 seconds.
