import tasks
import server/scenarios { Reply, anonymous }
import ./editions { Edition, catalan, english, hash_of, spanish }
import ./scenes { png, put_picture, with_project }

with scenarios

test "a manifest labels each figure's picture with its real language" {
  with_project(project => {
    project.take_picture(catalan("1"), "menu", "message=open")
    project.take_picture(catalan("1"), "dock", "message=save")
    project.take_picture(english("2"), "dock", "message=save")
    project.reword(catalan("3"), "save")

    reply = catalan("3").manifest()
    expect reply.json_at("chain") == `["ca","es","en"]` and reply.int_at("figures.size") == 4
    expect reply.json_at("figures.0") == `{"figure":"applet","picture":null,"stopgap":null}`
    for (at, figure, language, taken_in) in [(1, "dock", "en", "2"), (2, "menu", "ca", "1")] {
      label = "figures.{at}.picture"
      expect reply.text_at("figures.{at}.figure") == figure
      expect reply.text_at("{label}.language") == language
      expect reply.json_at("{label}.is_substitute") == "{language != "ca"}"
      expect reply.text_at("{label}.taken_in") == taken_in

      file = anonymous().get(reply.text_at("{label}.url"))
      expect file.bytes() == png("{language} {figure} {taken_in}")
      expect file.header("content-language") == language
      expect reply.text_at("{label}.sha256") == hash_of("{language} {figure} {taken_in}")
    }

    expect catalan("4").manifest().status() == 404
    expect anonymous().get("/releases/3/languages/de/manifest").status() == 404
  })
}

test "a manifest's address never gives the picture that replaced it" {
  with_project(project => {
    project.take_picture(catalan("1"), "dock", "message=save")
    url = catalan("2").manifest().text_at("figures.1.picture.url")

    // The new picture has wording that release 2 doesn't.
    project.reword(catalan("1"), "save")
    expect project.upload(catalan("1"), "dock", "message=save", "retaken").status() == 200
    expect anonymous().get(url).text_at("error") == "replaced"
  })
}

// Returns the replies to downloads of the Catalan menu for release 2, made while `change` runs. In
// some orders, the file that a download has chosen is deleted before it's opened.
fn downloads_during(query: Str, change: concurrent fn() -> Reply) -> List<Reply> {
  replies = simulate(only: [:slow], () => tasks.map_index(12, i => {
    if i == 0 { return change() }
    scenarios.wait(1ms * (i - 1))
    catalan("2").download("menu", query)
  }))

  expect replies[0].status() is 200 | 204
  replies[1..]
}

test "a download that loses its picture to a removal or a retake labels the substitute" {
  with_project(project => {
    for language in ["ca", "es"] {
      project.take_picture(Edition { release: "1", language }, "menu", "message=open")
    }

    project.reword(catalan("1"), "open")  // so that a retake there isn't current in release 2
    path = "/releases/1/languages/ca/pictures/menu"
    is_removal = each(true, false)
    downloads = downloads_during("", () => {
      if is_removal { return project.translator.delete(path) }
      put_picture(project.translator, "{path}?message=open", "retaken")
    })

    for reply in downloads {
      label = reply.header("content-language")
      expect reply.status() == 200 and reply.bytes() == png("{label} menu 1")
    }

    expect catalan("2").serves("menu", "es menu 1", from: "es")
  })
}

test "a download that loses the last current picture says that there's none" {
  with_project(project => {
    project.take_picture(catalan("1"), "menu", "message=open")
    path = "/releases/1/languages/ca/pictures/menu"
    for reply in downloads_during("", () => project.translator.delete(path)) {
      if reply.status() == 200 {
        expect reply.bytes() == png("ca menu 1") and reply.header("content-language") == "ca"
      } else {
        expect reply.text_at("error") == "no_current_picture"
      }
    }
  })
}

test "a download that loses its current picture to a removal labels the stopgap" {
  with_project(project => {
    for language in ["ca", "es"] {
      project.take_picture(Edition { release: "1", language }, "menu", "message=open")
    }

    project.reword(spanish("2"), "open")
    path = "/releases/1/languages/ca/pictures/menu"
    for reply in downloads_during("?stopgap=true", () => project.translator.delete(path)) {
      label = reply.header("content-language")
      expect reply.status() == 200 and reply.bytes() == png("{label} menu 1")
      expect reply.header("picture-status") == if label == "ca" { "current" } else { "stopgap" }
    }
  })
}

test "a builder's cached copy is relabeled when the same bytes now come from another language" {
  with_project(project => {
    path = "/releases/1/languages/ca/figures/menu"
    project.take_picture(catalan("1"), "menu", "message=open")
    project.take_picture(spanish("1"), "menu", "message=open", "ca menu 1")
    cached = anonymous().with_header("if-none-match", anonymous().get(path).header("etag"))
    project.reword(catalan("1"), "open")
    expect cached.get(path).header("content-language") == "es"
  })
}
