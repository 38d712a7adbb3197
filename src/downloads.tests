import io
import tasks
import server/scenarios { Reply, anonymous }
import ./editions { Edition, catalan, spanish }
import ./scenes { add_translator, german_menu, png, put_picture, with_german_team, with_project }

with scenarios

test "a download that races with replacements gets one whole picture" {
  with_german_team((admin, ann) => {
    eva = add_translator(admin, "de", "eva")
    expect put_picture(ann, "{german_menu}?message=open", "first").status() == 201
    replies = simulate(only: [], () => tasks.map_index(3, i => match i {
      0 => put_picture(ann, "{german_menu}?message=open", "Ann's")
      1 => put_picture(eva, "{german_menu}?message=open", "Eva's")
      else => anonymous().get(german_menu)
    }))

    expect replies.all(reply => reply.status() == 200)
    expect [png("first"), png("Ann's"), png("Eva's")].has(replies[2].bytes())
    expect replies[2].header("content-language") == "de"
    expect [png("Ann's"), png("Eva's")].has(anonymous().get(german_menu).bytes())
  })
}

test "a download whose file is really lost fails, and isn't tried forever" {
  with_german_team((_, ann) => {
    expect put_picture(ann, "{german_menu}?message=open", "lost").status() == 201
    for name in io.list_names("data/blobs") {
      path = "data/blobs/{name}"
      if scenarios.read_file_bytes(path) is some(stored) and stored.starts_with(png("lost")) {
        scenarios.remove_file(path)
      }
    }

    expect anonymous().get(german_menu).status() == 503
  })
}

// Returns the replies to downloads of the Catalan menu for release 2, made while `change` runs. In
// some orders, the file that a download has chosen is deleted before it's opened.
fn downloads_during(query: Str, change: concurrent fn() -> Reply) -> List<Reply> {
  replies = simulate(only: [:slow], () => tasks.map_index(12, i => {
    if i == 0 { return change() }
    scenarios.wait(1ms * (i - 1))
    catalan("2").download("menu", query)
  }))

  expect replies[0].status() is 200 | 204
  replies[1..]
}

test "a download that loses its picture to a removal or a retake labels the substitute" {
  with_project(project => {
    for language in ["ca", "es"] {
      project.take_picture(Edition { release: "1", language }, "menu", "message=open")
    }

    project.reword(catalan("1"), "open")  // so that a retake there isn't current in release 2
    path = "/releases/1/languages/ca/pictures/menu"
    is_removal = each(true, false)
    downloads = downloads_during("", () => {
      if is_removal { return project.translator.delete(path) }
      put_picture(project.translator, "{path}?message=open", "retaken")
    })

    for reply in downloads {
      label = reply.header("content-language")
      expect reply.status() == 200 and reply.bytes() == png("{label} menu 1")
    }

    expect catalan("2").serves("menu", "es menu 1", from: "es")
  })
}

test "a download that loses the last current picture says that there's none" {
  with_project(project => {
    project.take_picture(catalan("1"), "menu", "message=open")
    path = "/releases/1/languages/ca/pictures/menu"
    for reply in downloads_during("", () => project.translator.delete(path)) {
      if reply.status() == 200 {
        expect reply.bytes() == png("ca menu 1") and reply.header("content-language") == "ca"
      } else {
        expect reply.text_at("error") == "no_current_picture"
      }
    }
  })
}

test "a download that loses its current picture to a removal labels the stopgap" {
  with_project(project => {
    for language in ["ca", "es"] {
      project.take_picture(Edition { release: "1", language }, "menu", "message=open")
    }

    project.reword(spanish("2"), "open")
    path = "/releases/1/languages/ca/pictures/menu"
    for reply in downloads_during("?stopgap=true", () => project.translator.delete(path)) {
      label = reply.header("content-language")
      expect reply.status() == 200 and reply.bytes() == png("{label} menu 1")
      expect reply.header("picture-status") == if label == "ca" { "current" } else { "stopgap" }
    }
  })
}

test "a builder's cached copy is relabeled when the same bytes now come from another language" {
  with_project(project => {
    path = "/releases/1/languages/ca/figures/menu"
    project.take_picture(catalan("1"), "menu", "message=open")
    project.take_picture(spanish("1"), "menu", "message=open", "ca menu 1")
    cached = anonymous().with_header("if-none-match", anonymous().get(path).header("etag"))
    project.reword(catalan("1"), "open")
    expect cached.get(path).header("content-language") == "es"
  })
}
