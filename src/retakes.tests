import server/scenarios { anonymous }
import ./editions { Edition, catalan, english }
import ./scenes { add_release, png, set_pages, with_project }

with scenarios

fn listed_figures(edition: Edition) -> List<Text> {
  reply = edition.retakes()
  List.filled_by(reply.int_at("retakes.size"), at => reply.text_at("retakes.{at}.figure"))
}

test "retakes are ranked by that release's pages, and then by name" {
  with_project(project => {
    expect listed_figures(catalan("1")) == ["menu", "saver", "applet", "dock"]
    expect set_pages(project.admin, "2", `{"a":["menu","menu","menu","saver"],"b":["saver"]}`)
        .status()
      == 204
    expect listed_figures(catalan("2")) == ["saver", "menu"]
  })
}

test "a figure stays on the list until its own team has a current picture" {
  with_project(project => {
    for figure in ["menu", "saver"] { project.take_picture(catalan("1"), figure, "message=open") }
    project.take_picture(catalan("1"), "dock", "message=save")
    project.take_picture(english("1"), "menu", "message=open")
    project.reword(catalan("2"), "open")
    expect listed_figures(catalan("1")) == ["applet"]

    expect catalan("2").retakes().json_at("retakes")
      == [
        `[{"figure":"menu","pages_affected":3,"pages":["files","intro","wifi"],"reason":"outdated","substitute":"en","stopgap":null}`,
        `{"figure":"saver","pages_affected":2,"pages":["files","wifi"],"reason":"outdated","substitute":null,"stopgap":"ca"}`,
        `{"figure":"applet","pages_affected":1,"pages":["wifi"],"reason":"never_taken","substitute":null,"stopgap":null}]`,
      ].join(",")

    project.take_picture(catalan("2"), "menu", "message=open")
    expect listed_figures(catalan("2")) == ["saver", "applet"]
  })
}

test "a team is told when it's the table that's missing" {
  with_project(project => {
    project.take_picture(catalan("1"), "menu", "message=open")
    add_release(project.admin, "4", `{"intro":["menu"]}`)
    expect catalan("4").retakes().text_at("retakes.0.reason") == "no_table"
  })
}

test "a review shows what each picture says, and what the release does" {
  with_project(project => {
    project.take_picture(catalan("1"), "menu", "message=open&message=save&message=quit")
    project.set_table(catalan("2"), `{"open":"ca open","save":"Desa"}`)
    project.take_picture(catalan("2"), "menu", "message=save")

    reply = catalan("2").review("menu")
    expect reply.text_at("pictures.0.taken_in") == "2"
      and reply.json_at("pictures.0.is_current") == "true"
    expect reply.json_at("pictures.1.is_current") == "false"
    expect anonymous().get(reply.text_at("pictures.1.url")).bytes() == png("ca menu 1")
    expect reply.json_at("pictures.1.messages")
      == [
        `[{"id":"open","shown":"ca open","now":"ca open","is_same":true}`,
        `{"id":"save","shown":"ca save","now":"Desa","is_same":false}`,
        `{"id":"quit","shown":"ca quit","now":null,"is_same":false}]`,
      ].join(",")
  })
}
