import tasks
import server/scenarios { anonymous }
import ./editions { spanish }
import ./scenes {
  add_language, german_menu, gif, jpeg, png, put_picture, set_messages, webp, with_german_team,
  with_illustrated_manual,
}

with scenarios

test "a GIF, a JPEG and a WebP are each labeled and served as what they are" {
  with_illustrated_manual(_ => {
    for (figure, file, media_type) in [
      ("dock", gif, "image/gif"),
      ("menu", jpeg, "image/jpeg"),
      ("note", webp, "image/webp"),
    ] {
      expect spanish("46").entry(figure, ["picture.media_type"]) == json.quote(media_type)
      reply = spanish("46").download(figure)
      expect reply.header("content-type") == media_type and reply.bytes() == file
    }
  })
}

test "a replacement may have another format, and its If-Match is ignored" {
  with_illustrated_manual(project => {
    ann = project.translator.with_header("if-match", `"wrong"`)
    expect put_picture(ann, spanish("46").path("pictures/menu?message=open"), "new").status() == 200
    expect spanish("46").serves("menu", "new")
    expect spanish("46").entry("menu", ["picture.media_type"]) == `"image/png"`
  })
}

test "an upload needs a known figure, known messages and a real picture" {
  with_german_team((_, ann) => {
    expect put_picture(ann, german_menu, "x").text_at("error") == "messages_needed"
    expect put_picture(ann, "{german_menu}?message=open&textless=true", "x").text_at("error")
      == "messages_needed"
    expect put_picture(ann, "{german_menu}?message=a&message=open&message=b", "x").json_at("ids")
      == `["a","b"]`
    expect put_picture(ann, "{german_menu}s?message=open", "x").text_at("error") == "unknown_figure"
    expect ann.call_with_bytes("PUT", "{german_menu}?message=open", "<svg></svg>").status() == 415

    too_many = List.filled_by(201, i => "message={i}").join("&")
    expect put_picture(ann, "{german_menu}?{too_many}", "x").text_at("error") == "too_many"
    expect anonymous().get(german_menu).status() == 404
  })
}

test "a misspelled parameter is refused, since the message that it names would be lost" {
  with_german_team((_, ann) => {
    query = each("message=open&mesage=save", "textless=true&messages=open", "message=open&%20quit")
    expect put_picture(ann, "{german_menu}?{query}", "x").text_at("error") == "unknown_parameter"
    expect anonymous().get(german_menu).status() == 404
  })
}

test "each message that a picture names can outdate it, however alike their ids are" {
  with_german_team((admin, ann) => {
    ids: List<Text> = [
      "a",
      "A",
      " a",
      "a\0",
      "a b",
      "a+b",
      "a%20b",
      "a,b",
      "a&b=c",
      "é",
      "e\u{301}",
    ]
    usual = Map.of(ids, id => (id, "usual"))
    expect set_messages(admin, "46", "de", json.encode(usual)).status() == 204
    query = ids.map(id => "message={id.percent_encode()}").join("&")
    expect put_picture(ann, "{german_menu}?{query}", "x").int_at("wording.size") == ids.size

    chosen = "/releases/46/languages/de/figures/menu"
    for id in ids {
      var reworded = copy usual, dropped = copy usual
      reworded[id] = "reworded"
      _ = dropped.swap_remove(id)
      for (messages, status) in [(reworded, 404), (usual, 200), (dropped, 404)] {
        expect set_messages(admin, "46", "de", json.encode(messages)).status() == 204
        expect anonymous().get(chosen).status() == status
      }
    }
  })
}

test "a translator who is removed during an upload saves nothing" {
  with_german_team((admin, ann) => {
    statuses = tasks.map_index(2, i => {
      if i == 0 {
        return put_picture(
          ann.with_slow_body(10s),
          "{german_menu}?message=open",
          "late ".repeat(99),
        ).status()
      }

      scenarios.wait(5s)
      admin.delete("/languages/de/team/ann").status()
    })

    expect statuses == [403, 204] and anonymous().get(german_menu).status() == 404
  })
}

// main.tests races these two uploads under faults, but its runs are too long to try every fault.
test "under each fault, a lone picture or table is saved whole or not at all" {
  set_time_limit(5m)
  with_german_team((admin, ann) => {
    expect put_picture(ann, "{german_menu}?message=open", "first").status() == 201
    path = "/releases/46/languages/de/messages"
    is_picture = each(true, false)
    reply = simulate(() => {
      if is_picture {
        return put_picture(ann, "{german_menu}?textless=true", "second")
      }

      set_messages(admin, "46", "de", `{"help":"Hilfe","open":"Auf"}`)
    })

    // A failed sync can leave bytes that only seem to be saved, until the power fails.
    add_language(admin, "es")
    scenarios.power_loss()
    scenarios.start([])

    review = anonymous().get("/releases/46/languages/de/figures/menu/review")
    picture = (anonymous().get(german_menu).bytes(), review.int_at("pictures.0.messages.size"))
    if not is_picture or picture != (png("second"), 0) {
      expect picture == (png("first"), 1) and reply.end is not :status(200)
    }

    messages = anonymous().get(path).json_at("messages")
    if is_picture or messages != `{"help":"Hilfe","open":"Auf"}` {
      expect messages == `{"Save & quit":"Fertig","open":"Öffnen"}`
        and reply.end is not :status(204)
    }
  })
}
