import server/scenarios { anonymous }
import ./editions { Edition, catalan, spanish }
import ./scenes { png, set_barred, set_messages, with_project }

with scenarios

fn menu_barred_by(release: Str) -> Text {
  anonymous()
    .get("/releases/{release}/languages/ca/figures/menu/review")
    .json_at("pictures.0.barred_by")
}

test "a picture's own release only bars wording that its table no longer has" {
  with_project(project => {
    project.take_picture(catalan("1"), "menu", "message=open&message=save")
    project.reword(catalan("3"), "open")
    expect set_barred(project.admin, "1", ["open"]).status() == 204
    expect menu_barred_by("3") == "null"

    // Release 2 still has the picture's wording, which mustn't hide the bar in the one before.
    project.reword(catalan("1"), "open")
    expect menu_barred_by("3") == `"1"` and menu_barred_by("2") == "null"

    expect set_barred(project.admin, "2", ["open"]).status() == 204
    expect set_messages(project.admin, "2", "ca", `{}`).status() == 204
    expect menu_barred_by("3") == `"2"` and menu_barred_by("1") == `"1"`
  })
}

test "a bar reaches a language that only rewords the message in a later release" {
  with_project(project => {
    project.take_picture(catalan("1"), "menu", "message=open")
    expect set_barred(project.admin, "2", ["open"]).status() == 204
    project.reword(catalan("3"), "open")
    expect menu_barred_by("2") == "null" and menu_barred_by("3") == `"2"`
    expect anonymous().get("/releases/3/languages/ca/figures/menu?stopgap=true").status() == 404
  })
}

test "a stopgap is labeled as a picture is, with its changes, and its url outlasts a bar" {
  with_project(project => {
    project.take_picture(spanish("1"), "applet", "message=save&message=quit&message=open")
    label = anonymous().get("/releases/2/languages/ca/manifest").json_at("figures.0.picture")
    expect set_messages(project.admin, "2", "es", `{"quit":"es quit","save":"Guardar"}`).status()
      == 204

    manifest = anonymous().get("/releases/2/languages/ca/manifest")
    expect manifest.json_at("figures.0.picture") == "null"
    expect manifest.json_at("figures.0.stopgap")
      == label.replace("}", `,"changes":["open","save"]}`)

    expect set_barred(project.admin, "2", ["open"]).status() == 204
    expect anonymous().get("/releases/2/languages/ca/manifest").json_at("figures.0.stopgap")
      == "null"
    expect anonymous().get(manifest.text_at("figures.0.stopgap.url")).bytes() == png("es applet 1")
  })
}

test "each language's picture is barred by its own tables" {
  with_project(project => {
    for language in ["ca", "es"] {
      project.take_picture(Edition { release: "1", language }, "applet", "message=open")
      project.reword(Edition { release: "3", language }, "open")
    }

    project.reword(catalan("1"), "open")
    expect set_barred(project.admin, "1", ["open"]).status() == 204
    expect anonymous()
        .get("/releases/3/languages/ca/manifest")
        .text_at("figures.0.stopgap.language")
      == "es"
  })
}

test "stopgap takes the values that textless does, and unless it's true a download is as before" {
  with_project(project => {
    project.take_picture(catalan("1"), "menu", "message=open")
    project.reword(catalan("2"), "open")
    value = each("true", "false", "1", "0", "on", "off", "yes", "TRUE", "")
    path = "/releases/1/languages/ca/pictures/dock?textless={value}"
    textless = scenes.put_picture(project.translator, path, "dock")
    current = anonymous().get("/releases/1/languages/ca/figures/menu?stopgap={value}")
    outdated = anonymous().get("/releases/2/languages/ca/figures/menu?stopgap={value}")
    if textless.status() == 201 {
      expect current.contains("picture-status") and current.header("picture-status") == "current"
      expect outdated.header("picture-status") == "stopgap"
    } else if textless.text_at("error") == "messages_needed" {  // The value means false.
      expect current.status() == 200 and not current.contains("picture-status")
      expect outdated.text_at("error") == "no_current_picture"
    } else {
      expect current.status() == 400 and outdated.status() == 400
    }
  })
}

test "a download still ignores any other query" {
  with_project(project => {
    project.take_picture(catalan("1"), "menu", "message=open")
    query = each("", "v=1&v=2", "stopgaps=true", "v=%ff", "%zz", "&=&")
    reply = anonymous().get("/releases/1/languages/ca/figures/menu?{query}")
    expect reply.bytes() == png("ca menu 1") and not reply.contains("picture-status")
  })
}

test "a builder's cached copy is relabeled once it's only a stopgap, and refused once it's barred" {
  with_project(project => {
    project.take_picture(catalan("1"), "menu", "message=open")
    path = "/releases/2/languages/ca/figures/menu?stopgap=true"
    cached = anonymous().with_header("if-none-match", anonymous().get(path).header("etag"))
    project.reword(catalan("2"), "open")
    expect cached.get(path).header("picture-status") == "stopgap"
    expect set_barred(project.admin, "2", ["open"]).status() == 204
    expect cached.get(path).text_at("error") == "no_current_picture"
  })
}
