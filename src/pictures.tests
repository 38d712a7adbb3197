import tasks
import server/scenarios { anonymous }
import ./editions { hash_of, spanish }
import ./scenes {
  add_language, add_translator, german_menu, gif, jpeg, png, put_picture, set_messages, set_pages,
  webp, with_german_team, with_illustrated_manual, with_languages,
}

with scenarios

test "a translator adds, replaces and removes a picture" {
  with_german_team((_, ann) => {
    added =
      put_picture(ann, "{german_menu}?message=open&message=Save%20%26%20quit&message=open", "first")
    expect added.status() == 201
    expect added.json_at("wording")
      == `[{"id":"open","text":"Öffnen"},{"id":"Save & quit","text":"Fertig"}]`

    first = anonymous().get(german_menu)
    expect first.bytes() == png("first")
    expect first.header("content-type") == "image/png" and first.header("content-language") == "de"
    cached = anonymous().with_header("if-none-match", first.header("etag"))
    expect cached.get(german_menu).status() == 304

    expect put_picture(ann, "{german_menu}?textless=true", "second").status() == 200
    expect cached.get(german_menu).bytes() == png("second")

    expect ann.delete(german_menu).status() == 204
    expect ann.delete(german_menu).status() == 404 and anonymous().get(german_menu).status() == 404
  })
}

test "a GIF, a JPEG and a WebP are each labeled and served as what they are" {
  with_illustrated_manual(_ => {
    for (figure, file, media_type) in [
      ("dock", gif, "image/gif"),
      ("menu", jpeg, "image/jpeg"),
      ("note", webp, "image/webp"),
    ] {
      expect spanish("46").entry(figure, ["picture.media_type"]) == json.quote(media_type)
      reply = spanish("46").download(figure)
      expect reply.header("content-type") == media_type and reply.bytes() == file
    }
  })
}

test "a replacement may have another format, and its If-Match is ignored" {
  with_illustrated_manual(project => {
    ann = project.translator.with_header("if-match", `"wrong"`)
    expect put_picture(ann, spanish("46").path("pictures/menu?message=open"), "new").status() == 200
    expect spanish("46").serves("menu", "new")
    expect spanish("46").entry("menu", ["picture.media_type"]) == `"image/png"`
  })
}

test "a picture stays when the pages drop its figure, and is served once they show it again" {
  with_illustrated_manual(project => {
    edition = spanish("46")
    expect set_pages(project.admin, "46", `{"intro":["dock","menu"]}`).status() == 204
    manifest = edition.manifest()
    expect manifest.int_at("figures.size") == 2
    expect [0, 1].map(at => manifest.text_at("figures.{at}.figure")) == ["dock", "menu"]
    refusal = edition.download("note")
    expect refusal.status() == 404 and refusal.text_at("error") == "unknown_figure"

    review = edition.review("note")
    expect review.int_at("pictures.size") == 1
    expect anonymous().get(review.text_at("pictures.0.url")).bytes() == webp

    expect set_pages(project.admin, "46", `{"intro":["dock","menu","note"]}`).status() == 204
    expect edition.download("note").bytes() == webp
  })
}

test "removing a picture by its url doesn't remove the one that replaced it" {
  with_german_team((admin, ann) => {
    expect put_picture(ann, "{german_menu}?message=open", "Ann's").status() == 201
    review = anonymous().get("/releases/46/languages/de/figures/menu/review")
    eva = add_translator(admin, "de", "eva")
    expect put_picture(eva, "{german_menu}?message=open", "Eva's").status() == 200

    expect ann.delete(review.text_at("pictures.0.url")).status() == 409
    expect ann.delete("{german_menu}?sha256=").status() == 409
    expect anonymous().get(german_menu).bytes() == png("Eva's")

    latest = anonymous().get("/releases/46/languages/de/figures/menu/review")
    expect ann.delete(latest.text_at("pictures.0.url")).status() == 204
    expect anonymous().get(german_menu).status() == 404
  })
}

test "a removal with a misspelled guard is refused, and keeps the picture" {
  with_german_team((_, ann) => {
    expect put_picture(ann, "{german_menu}?message=open", "kept").status() == 201
    reply = ann.delete("{german_menu}?sha=00")
    expect reply.status() == 400 and reply.text_at("error") == "unknown_parameter"
    expect anonymous().get("{german_menu}?sha=00").bytes() == png("kept")
  })
}

test "a removal needs the right hash, with no other parameter beside it" {
  with_languages(["es"], project => {
    project.add_spanish_release("46")
    project.take_picture(spanish("46"), "note", "message=wipe", "F")
    path = "/releases/46/languages/es/pictures/note"
    for (query, status, code) in [
      ("sha=00", 400, "unknown_parameter"),
      ("sha256={hash_of("F")}&x=1", 400, "unknown_parameter"),
      ("sha256=00", 409, "replaced"),
    ] {
      reply = project.translator.delete("{path}?{query}")
      expect reply.status() == status and reply.text_at("error") == code
      expect anonymous().get(path).bytes() == png("F")
    }

    expect project.translator.delete("{path}?sha256={hash_of("F")}").status() == 204
  })
}

// Some are near misses, and some are parameters of another route.
table Parameter | spelling: Str {
  hash          | "sha256"
  escaped_hash  | "sha%3256"
  capitals      | "SHA256"
  padded        | "sha256%20"
  brackets      | "sha256%5B%5D"
  nameless      | ""
  confirm       | "confirm"
  message       | "message"
}

type Query = List<(Parameter, Bool)> where it.size <= 3  // each with whether it has the right hash

test "a picture is only removed if all that the query says is understood, and true" (
  queries: [Query; 12],
) {
  with_german_team((_, ann) => {
    for query in queries {
      hash = put_picture(ann, "{german_menu}?message=open", "kept").text_at("sha256")
      pairs =
        query.map(((name, is_right)) => "{name.spelling}={if is_right { hash } else { "00" }}")
      path = "{german_menu}?{pairs.join("&")}"
      reply = ann.delete(path)
      if query.any(((name, _)) => name is not :hash | :escaped_hash) {
        expect reply.status() == 400
      } else {
        expect reply.status() == match query {
          [] | [(_, true)] => 204
          [(_, false)] => 409
          else => 400
        }
      }

      expect anonymous().get(german_menu).status() == if reply.status() == 204 { 404 } else { 200 }
    }
  })
}

test "nobody outside the team can replace or remove its picture" {
  with_german_team((admin, ann) => {
    expect put_picture(ann, "{german_menu}?message=open", "ours").status() == 201
    bo = add_translator(admin, "fr", "bo")
    expect admin.delete("/languages/de/team/ann").status() == 204
    for outsider in [admin, ann, bo] {
      expect put_picture(outsider, "{german_menu}?message=open", "theirs").text_at("error")
        == "not_on_team"
      expect outsider.delete(german_menu).text_at("error") == "not_on_team"
    }

    expect put_picture(anonymous(), "{german_menu}?message=open", "theirs").status() == 401
    expect anonymous().get(german_menu).bytes() == png("ours")
  })
}

test "a translator who is removed during an upload saves nothing" {
  with_german_team((admin, ann) => {
    statuses = tasks.map_index(2, i => {
      if i == 0 {
        return put_picture(
          ann.with_slow_body(10s),
          "{german_menu}?message=open",
          "late ".repeat(99),
        ).status()
      }

      scenarios.wait(5s)
      admin.delete("/languages/de/team/ann").status()
    })

    expect statuses == [403, 204] and anonymous().get(german_menu).status() == 404
  })
}

test "an upload needs a known figure, known messages and a real picture" {
  with_german_team((_, ann) => {
    expect put_picture(ann, german_menu, "x").text_at("error") == "messages_needed"
    expect put_picture(ann, "{german_menu}?message=open&textless=true", "x").text_at("error")
      == "messages_needed"
    expect put_picture(ann, "{german_menu}?message=a&message=open&message=b", "x").json_at("ids")
      == `["a","b"]`
    expect put_picture(ann, "{german_menu}s?message=open", "x").text_at("error") == "unknown_figure"
    expect ann.call_with_bytes("PUT", "{german_menu}?message=open", "<svg></svg>").status() == 415

    too_many = List.filled_by(201, i => "message={i}").join("&")
    expect put_picture(ann, "{german_menu}?{too_many}", "x").text_at("error") == "too_many"
    expect anonymous().get(german_menu).status() == 404
  })
}

test "a misspelled parameter is refused, since the message that it names would be lost" {
  with_german_team((_, ann) => {
    query = each("message=open&mesage=save", "textless=true&messages=open", "message=open&%20quit")
    expect put_picture(ann, "{german_menu}?{query}", "x").text_at("error") == "unknown_parameter"
    expect anonymous().get(german_menu).status() == 404
  })
}

test "each message that a picture names can outdate it, however alike their ids are" {
  with_german_team((admin, ann) => {
    ids: List<Text> = [
      "a",
      "A",
      " a",
      "a\0",
      "a b",
      "a+b",
      "a%20b",
      "a,b",
      "a&b=c",
      "é",
      "e\u{301}",
    ]
    usual = Map.of(ids, id => (id, "usual"))
    expect set_messages(admin, "46", "de", json.encode(usual)).status() == 204
    query = ids.map(id => "message={id.percent_encode()}").join("&")
    expect put_picture(ann, "{german_menu}?{query}", "x").int_at("wording.size") == ids.size

    chosen = "/releases/46/languages/de/figures/menu"
    for id in ids {
      var reworded = copy usual, dropped = copy usual
      reworded[id] = "reworded"
      _ = dropped.swap_remove(id)
      for (messages, status) in [(reworded, 404), (usual, 200), (dropped, 404)] {
        expect set_messages(admin, "46", "de", json.encode(messages)).status() == 204
        expect anonymous().get(chosen).status() == status
      }
    }
  })
}

// main.tests races these two uploads under faults, but its runs are too long to try every fault.
test "under each fault, a lone picture or table is saved whole or not at all" {
  set_time_limit(5m)
  with_german_team((admin, ann) => {
    expect put_picture(ann, "{german_menu}?message=open", "first").status() == 201
    path = "/releases/46/languages/de/messages"
    is_picture = each(true, false)
    reply = simulate(() => {
      if is_picture {
        return put_picture(ann, "{german_menu}?textless=true", "second")
      }

      set_messages(admin, "46", "de", `{"help":"Hilfe","open":"Auf"}`)
    })

    // A failed sync can leave bytes that only seem to be saved, until the power fails.
    add_language(admin, "es")
    scenarios.power_loss()
    scenarios.start([])

    review = anonymous().get("/releases/46/languages/de/figures/menu/review")
    picture = (anonymous().get(german_menu).bytes(), review.int_at("pictures.0.messages.size"))
    if not is_picture or picture != (png("second"), 0) {
      expect picture == (png("first"), 1) and reply.end is not :status(200)
    }

    messages = anonymous().get(path).json_at("messages")
    if is_picture or messages != `{"help":"Hilfe","open":"Auf"}` {
      expect messages == `{"Save & quit":"Fertig","open":"Öffnen"}`
        and reply.end is not :status(204)
    }
  })
}
