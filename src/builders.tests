import server/scenarios { anonymous }
import ./editions { catalan, english, hash_of }
import ./scenes { png, with_project }

with scenarios

test "a manifest labels each figure's picture with its real language" {
  with_project(project => {
    project.take_picture(catalan("1"), "menu", "message=open")
    project.take_picture(catalan("1"), "dock", "message=save")
    project.take_picture(english("2"), "dock", "message=save")
    project.reword(catalan("3"), "save")

    reply = catalan("3").manifest()
    expect reply.json_at("chain") == `["ca","es","en"]` and reply.int_at("figures.size") == 4
    expect reply.json_at("figures.0") == `{"figure":"applet","picture":null,"stopgap":null}`
    for (at, figure, language, taken_in) in [(1, "dock", "en", "2"), (2, "menu", "ca", "1")] {
      label = "figures.{at}.picture"
      expect reply.text_at("figures.{at}.figure") == figure
      expect reply.text_at("{label}.language") == language
      expect reply.json_at("{label}.is_substitute") == "{language != "ca"}"
      expect reply.text_at("{label}.taken_in") == taken_in

      file = anonymous().get(reply.text_at("{label}.url"))
      expect file.bytes() == png("{language} {figure} {taken_in}")
      expect file.header("content-language") == language
      expect reply.text_at("{label}.sha256") == hash_of("{language} {figure} {taken_in}")
    }

    expect catalan("4").manifest().status() == 404
    expect anonymous().get("/releases/3/languages/de/manifest").status() == 404
  })
}

test "a manifest's address never gives the picture that replaced it" {
  with_project(project => {
    project.take_picture(catalan("1"), "dock", "message=save")
    url = catalan("2").manifest().text_at("figures.1.picture.url")

    // The new picture has wording that release 2 doesn't.
    project.reword(catalan("1"), "save")
    expect project.upload(catalan("1"), "dock", "message=save", "retaken").status() == 200
    expect anonymous().get(url).text_at("error") == "replaced"
  })
}

test "a download ignores any parameter but stopgap" {
  with_project(project => {
    project.take_picture(catalan("1"), "menu", "message=open")
    query = each("", "v=1&v=2", "stopgaps=true", "v=%ff", "%zz", "&=&")
    reply = catalan("1").download("menu", "?{query}")
    expect reply.bytes() == png("ca menu 1") and not reply.contains("picture-status")
  })
}
