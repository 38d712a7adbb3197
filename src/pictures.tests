import server/scenarios { anonymous }
import ./editions { hash_of, spanish }
import ./scenes {
  add_translator, german_menu, png, put_picture, set_pages, webp, with_german_team,
  with_illustrated_manual, with_languages,
}

with scenarios

test "a translator adds, replaces and removes a picture" {
  with_german_team((_, ann) => {
    added =
      put_picture(ann, "{german_menu}?message=open&message=Save%20%26%20quit&message=open", "first")
    expect added.status() == 201
    expect added.json_at("wording")
      == `[{"id":"open","text":"Öffnen"},{"id":"Save & quit","text":"Fertig"}]`

    first = anonymous().get(german_menu)
    expect first.bytes() == png("first")
    expect first.header("content-type") == "image/png" and first.header("content-language") == "de"
    cached = anonymous().with_header("if-none-match", first.header("etag"))
    expect cached.get(german_menu).status() == 304

    expect put_picture(ann, "{german_menu}?textless=true", "second").status() == 200
    expect cached.get(german_menu).bytes() == png("second")

    expect ann.delete(german_menu).status() == 204
    expect ann.delete(german_menu).status() == 404 and anonymous().get(german_menu).status() == 404
  })
}

test "a picture stays when the pages drop its figure, and is served once they show it again" {
  with_illustrated_manual(project => {
    edition = spanish("46")
    expect set_pages(project.admin, "46", `{"intro":["dock","menu"]}`).status() == 204
    manifest = edition.manifest()
    expect manifest.int_at("figures.size") == 2
    expect [0, 1].map(at => manifest.text_at("figures.{at}.figure")) == ["dock", "menu"]
    refusal = edition.download("note")
    expect refusal.status() == 404 and refusal.text_at("error") == "unknown_figure"

    review = edition.review("note")
    expect review.int_at("pictures.size") == 1
    expect anonymous().get(review.text_at("pictures.0.url")).bytes() == webp

    expect set_pages(project.admin, "46", `{"intro":["dock","menu","note"]}`).status() == 204
    expect edition.download("note").bytes() == webp
  })
}

test "removing a picture by its url doesn't remove the one that replaced it" {
  with_german_team((admin, ann) => {
    expect put_picture(ann, "{german_menu}?message=open", "Ann's").status() == 201
    review = anonymous().get("/releases/46/languages/de/figures/menu/review")
    eva = add_translator(admin, "de", "eva")
    expect put_picture(eva, "{german_menu}?message=open", "Eva's").status() == 200

    expect ann.delete(review.text_at("pictures.0.url")).status() == 409
    expect ann.delete("{german_menu}?sha256=").status() == 409
    expect anonymous().get(german_menu).bytes() == png("Eva's")

    latest = anonymous().get("/releases/46/languages/de/figures/menu/review")
    expect ann.delete(latest.text_at("pictures.0.url")).status() == 204
    expect anonymous().get(german_menu).status() == 404
  })
}

test "a removal with a misspelled guard is refused, and keeps the picture" {
  with_german_team((_, ann) => {
    expect put_picture(ann, "{german_menu}?message=open", "kept").status() == 201
    reply = ann.delete("{german_menu}?sha=00")
    expect reply.status() == 400 and reply.text_at("error") == "unknown_parameter"
    expect anonymous().get("{german_menu}?sha=00").bytes() == png("kept")
  })
}

test "a removal needs the right hash, with no other parameter beside it" {
  with_languages(["es"], project => {
    project.add_spanish_release("46")
    project.take_picture(spanish("46"), "note", "message=wipe", "F")
    path = "/releases/46/languages/es/pictures/note"
    for (query, status, code) in [
      ("sha=00", 400, "unknown_parameter"),
      ("sha256={hash_of("F")}&x=1", 400, "unknown_parameter"),
      ("sha256=00", 409, "replaced"),
    ] {
      reply = project.translator.delete("{path}?{query}")
      expect reply.status() == status and reply.text_at("error") == code
      expect anonymous().get(path).bytes() == png("F")
    }

    expect project.translator.delete("{path}?sha256={hash_of("F")}").status() == 204
  })
}

// Some are near misses, and some are parameters of another route.
table Parameter | spelling: Str {
  hash          | "sha256"
  escaped_hash  | "sha%3256"
  capitals      | "SHA256"
  padded        | "sha256%20"
  brackets      | "sha256%5B%5D"
  nameless      | ""
  confirm       | "confirm"
  message       | "message"
}

type Query = List<(Parameter, Bool)> where it.size <= 3  // each with whether it has the right hash

test "a picture is only removed if all that the query says is understood, and true" (
  queries: [Query; 12],
) {
  with_german_team((_, ann) => {
    for query in queries {
      hash = put_picture(ann, "{german_menu}?message=open", "kept").text_at("sha256")
      pairs =
        query.map(((name, is_right)) => "{name.spelling}={if is_right { hash } else { "00" }}")
      path = "{german_menu}?{pairs.join("&")}"
      reply = ann.delete(path)
      if query.any(((name, _)) => name is not :hash | :escaped_hash) {
        expect reply.status() == 400
      } else {
        expect reply.status() == match query {
          [] | [(_, true)] => 204
          [(_, false)] => 409
          else => 400
        }
      }

      expect anonymous().get(german_menu).status() == if reply.status() == 204 { 404 } else { 200 }
    }
  })
}

test "nobody outside the team can replace or remove its picture" {
  with_german_team((admin, ann) => {
    expect put_picture(ann, "{german_menu}?message=open", "ours").status() == 201
    bo = add_translator(admin, "fr", "bo")
    expect admin.delete("/languages/de/team/ann").status() == 204
    for outsider in [admin, ann, bo] {
      expect put_picture(outsider, "{german_menu}?message=open", "theirs").text_at("error")
        == "not_on_team"
      expect outsider.delete(german_menu).text_at("error") == "not_on_team"
    }

    expect put_picture(anonymous(), "{german_menu}?message=open", "theirs").status() == 401
    expect anonymous().get(german_menu).bytes() == png("ours")
  })
}
