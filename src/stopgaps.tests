import server/scenarios { anonymous }
import ./editions { Edition, catalan, spanish }
import ./scenes { png, with_project }

with scenarios

fn menu_barred_by(release: Str) -> Text {
  catalan(release).review("menu").json_at("pictures.0.barred_by")
}

test "a picture's own release only bars wording that its table no longer has" {
  with_project(project => {
    project.take_picture(catalan("1"), "menu", "message=open&message=save")
    project.reword(catalan("3"), "open")
    project.bar("1", ["open"])
    expect menu_barred_by("3") == "null"

    // Release 2 still has the picture's wording, which mustn't hide the bar in the one before.
    project.reword(catalan("1"), "open")
    expect menu_barred_by("3") == `"1"` and menu_barred_by("2") == "null"

    project.bar("2", ["open"])
    project.set_table(catalan("2"), `{}`)
    expect menu_barred_by("3") == `"2"` and menu_barred_by("1") == `"1"`
  })
}

test "a bar reaches a language that only rewords the message in a later release" {
  with_project(project => {
    project.take_picture(catalan("1"), "menu", "message=open")
    project.bar("2", ["open"])
    project.reword(catalan("3"), "open")
    expect menu_barred_by("2") == "null" and menu_barred_by("3") == `"2"`
    expect catalan("3").download("menu", "?stopgap=true").status() == 404
  })
}

test "a stopgap is labeled as a picture is, with its changes, and its url outlasts a bar" {
  with_project(project => {
    project.take_picture(spanish("1"), "applet", "message=save&message=quit&message=open")
    label = catalan("2").manifest().json_at("figures.0.picture")
    project.set_table(spanish("2"), `{"quit":"es quit","save":"Guardar"}`)

    manifest = catalan("2").manifest()
    expect manifest.json_at("figures.0.picture") == "null"
    expect manifest.json_at("figures.0.stopgap")
      == label.replace("}", `,"changes":["open","save"]}`)

    project.bar("2", ["open"])
    expect catalan("2").manifest().json_at("figures.0.stopgap") == "null"
    expect anonymous().get(manifest.text_at("figures.0.stopgap.url")).bytes() == png("es applet 1")
  })
}

test "each language's picture is barred by its own tables" {
  with_project(project => {
    for language in ["ca", "es"] {
      project.take_picture(Edition { release: "1", language }, "applet", "message=open")
      project.reword(Edition { release: "3", language }, "open")
    }

    project.reword(catalan("1"), "open")
    project.bar("1", ["open"])
    expect catalan("3").manifest().text_at("figures.0.stopgap.language") == "es"
  })
}

test "stopgap takes the values that textless does, and unless it's true a download is as before" {
  with_project(project => {
    project.take_picture(catalan("1"), "menu", "message=open")
    project.reword(catalan("2"), "open")
    value = each("true", "false", "1", "0", "on", "off", "yes", "TRUE", "")
    textless = project.upload(catalan("1"), "dock", "textless={value}", "dock")
    current = catalan("1").download("menu", "?stopgap={value}")
    outdated = catalan("2").download("menu", "?stopgap={value}")
    if textless.status() == 201 {
      expect current.contains("picture-status") and current.header("picture-status") == "current"
      expect outdated.header("picture-status") == "stopgap"
    } else if textless.text_at("error") == "messages_needed" {  // The value means false.
      expect current.status() == 200 and not current.contains("picture-status")
      expect outdated.text_at("error") == "no_current_picture"
    } else {
      expect current.status() == 400 and outdated.status() == 400
    }
  })
}

test "a download still ignores any other query" {
  with_project(project => {
    project.take_picture(catalan("1"), "menu", "message=open")
    query = each("", "v=1&v=2", "stopgaps=true", "v=%ff", "%zz", "&=&")
    reply = catalan("1").download("menu", "?{query}")
    expect reply.bytes() == png("ca menu 1") and not reply.contains("picture-status")
  })
}

test "a builder's cached copy is relabeled once it's only a stopgap, and refused once it's barred" {
  with_project(project => {
    project.take_picture(catalan("1"), "menu", "message=open")
    path = "/releases/2/languages/ca/figures/menu?stopgap=true"
    cached = anonymous().with_header("if-none-match", anonymous().get(path).header("etag"))
    project.reword(catalan("2"), "open")
    expect cached.get(path).header("picture-status") == "stopgap"
    project.bar("2", ["open"])
    expect cached.get(path).text_at("error") == "no_current_picture"
  })
}
