import tasks
import server/scenarios { Reply, anonymous }
import ./editions { Edition, catalan, english, hash_of, spanish }
import ./scenes { png, put_picture, set_fallback, with_project }

with scenarios

test "a picture is carried forward until a message that it shows changes" {
  with_project(project => {
    project.take_picture(catalan("1"), "menu", "message=open&message=save")
    project.reword(catalan("2"), "quit")  // The picture doesn't show this one.
    project.reword(catalan("3"), "save")
    expect catalan("1").serves("menu", "ca menu 1") and catalan("2").serves("menu", "ca menu 1")
    expect catalan("3").refuses_download("menu")
  })
}

test "a substitute comes from the nearest language that has a current picture" {
  with_project(project => {
    for language in ["ca", "es", "en"] {
      project.take_picture(Edition { release: "1", language }, "menu", "message=open")
    }

    project.reword(catalan("2"), "open")
    expect catalan("2").serves("menu", "es menu 1", from: "es")
    project.reword(spanish("2"), "open")
    expect catalan("2").serves("menu", "en menu 1", from: "en")
    project.reword(english("2"), "open")
    expect catalan("2").refuses_download("menu")

    // A team's own old picture beats a substitute that was taken for this very release.
    project.take_picture(spanish("3"), "menu", "message=open")
    expect catalan("3").serves("menu", "ca menu 1")
    project.reword(catalan("3"), "open")
    expect catalan("3").serves("menu", "es menu 3", from: "es")
    expect set_fallback(project.admin, "ca", "en").status() == 200
    expect catalan("3").serves("menu", "en menu 1", from: "en")
  })
}

test "a correction to a table outdates even the pictures that were taken in its release" {
  with_project(project => {
    project.take_picture(catalan("1"), "menu", "message=open")
    project.reword(catalan("1"), "open")
    expect catalan("1").refuses_download("menu") and catalan("2").serves("menu", "ca menu 1")
  })
}

test "a message that's gone, or differs by a space or a capital, isn't the same" {
  with_project(project => {
    project.take_picture(catalan("1"), "menu", "message=open")
    for messages in [`{}`, `{"save":"ca open"}`, `{"open":"ca open "}`, `{"open":"ca Open"}`] {
      project.set_table(catalan("2"), messages)
      expect catalan("2").refuses_download("menu")
    }
  })
}

test "a release prefers its own picture, then the latest earlier one, then the next later one" {
  with_project(project => {
    project.take_picture(catalan("3"), "menu", "textless=true")
    expect catalan("1").serves("menu", "ca menu 3")
    project.take_picture(catalan("2"), "menu", "message=open")
    expect catalan("1").serves("menu", "ca menu 2")
    project.take_picture(catalan("1"), "menu", "message=open&message=save")
    for release in ["1", "2", "3"] { expect catalan(release).serves("menu", "ca menu {release}") }

    expect project.translator.delete("/releases/3/languages/ca/pictures/menu").status() == 204
    expect catalan("3").serves("menu", "ca menu 2")

    // Release 2 is retaken under a rewording that's then reverted, which outdates just its own.
    project.take_picture(catalan("3"), "menu", "textless=true")
    project.reword(catalan("2"), "open")
    expect project.upload(catalan("2"), "menu", "message=open", "retaken").status() == 200
    project.reword(catalan("2"), "")
    expect catalan("2").serves("menu", "ca menu 1")
  })
}

test "a manifest labels each figure's picture with its real language" {
  with_project(project => {
    project.take_picture(catalan("1"), "menu", "message=open")
    project.take_picture(catalan("1"), "dock", "message=save")
    project.take_picture(english("2"), "dock", "message=save")
    project.reword(catalan("3"), "save")

    reply = catalan("3").manifest()
    expect reply.json_at("chain") == `["ca","es","en"]` and reply.int_at("figures.size") == 4
    expect reply.json_at("figures.0") == `{"figure":"applet","picture":null,"stopgap":null}`
    for (at, figure, language, taken_in) in [(1, "dock", "en", "2"), (2, "menu", "ca", "1")] {
      label = "figures.{at}.picture"
      expect reply.text_at("figures.{at}.figure") == figure
      expect reply.text_at("{label}.language") == language
      expect reply.json_at("{label}.is_substitute") == "{language != "ca"}"
      expect reply.text_at("{label}.taken_in") == taken_in

      file = anonymous().get(reply.text_at("{label}.url"))
      expect file.bytes() == png("{language} {figure} {taken_in}")
      expect file.header("content-language") == language
      expect reply.text_at("{label}.sha256") == hash_of("{language} {figure} {taken_in}")
    }

    expect catalan("4").manifest().status() == 404
    expect anonymous().get("/releases/3/languages/de/manifest").status() == 404
  })
}

test "a manifest's address never gives the picture that replaced it" {
  with_project(project => {
    project.take_picture(catalan("1"), "dock", "message=save")
    url = catalan("2").manifest().text_at("figures.1.picture.url")

    // The new picture has wording that release 2 doesn't.
    project.reword(catalan("1"), "save")
    expect project.upload(catalan("1"), "dock", "message=save", "retaken").status() == 200
    expect anonymous().get(url).text_at("error") == "replaced"
  })
}

// Returns the replies to downloads of the Catalan menu for release 2, made while `change` runs. In
// some orders, the file that a download has chosen is deleted before it's opened.
fn downloads_during(query: Str, change: concurrent fn() -> Reply) -> List<Reply> {
  replies = simulate(only: [:slow], () => tasks.map_index(12, i => {
    if i == 0 { return change() }
    scenarios.wait(1ms * (i - 1))
    catalan("2").download("menu", query)
  }))

  expect replies[0].status() is 200 | 204
  replies[1..]
}

test "a download that loses its picture to a removal or a retake labels the substitute" {
  with_project(project => {
    for language in ["ca", "es"] {
      project.take_picture(Edition { release: "1", language }, "menu", "message=open")
    }

    project.reword(catalan("1"), "open")  // so that a retake there isn't current in release 2
    path = "/releases/1/languages/ca/pictures/menu"
    is_removal = each(true, false)
    downloads = downloads_during("", () => {
      if is_removal { return project.translator.delete(path) }
      put_picture(project.translator, "{path}?message=open", "retaken")
    })

    for reply in downloads {
      label = reply.header("content-language")
      expect reply.status() == 200 and reply.bytes() == png("{label} menu 1")
    }

    expect catalan("2").serves("menu", "es menu 1", from: "es")
  })
}

test "a download that loses the last current picture says that there's none" {
  with_project(project => {
    project.take_picture(catalan("1"), "menu", "message=open")
    path = "/releases/1/languages/ca/pictures/menu"
    for reply in downloads_during("", () => project.translator.delete(path)) {
      if reply.status() == 200 {
        expect reply.bytes() == png("ca menu 1") and reply.header("content-language") == "ca"
      } else {
        expect reply.text_at("error") == "no_current_picture"
      }
    }
  })
}

test "a download that loses its current picture to a removal labels the stopgap" {
  with_project(project => {
    for language in ["ca", "es"] {
      project.take_picture(Edition { release: "1", language }, "menu", "message=open")
    }

    project.reword(spanish("2"), "open")
    path = "/releases/1/languages/ca/pictures/menu"
    for reply in downloads_during("?stopgap=true", () => project.translator.delete(path)) {
      label = reply.header("content-language")
      expect reply.status() == 200 and reply.bytes() == png("{label} menu 1")
      expect reply.header("picture-status") == if label == "ca" { "current" } else { "stopgap" }
    }
  })
}

test "a builder's cached copy is relabeled when the same bytes now come from another language" {
  with_project(project => {
    path = "/releases/1/languages/ca/figures/menu"
    project.take_picture(catalan("1"), "menu", "message=open")
    project.take_picture(spanish("1"), "menu", "message=open", "ca menu 1")
    cached = anonymous().with_header("if-none-match", anonymous().get(path).header("etag"))
    project.reword(catalan("1"), "open")
    expect cached.get(path).header("content-language") == "es"
  })
}
