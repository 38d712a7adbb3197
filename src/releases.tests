import server/scenarios { anonymous }
import ./scenes { add_release, png, put_picture, set_messages, with_project }

with scenarios

fn listed() -> Text { anonymous().get("/releases").json_at("releases") }

fn menu_in(release: Str) -> List<u8> {
  anonymous().get("/releases/{release}/languages/ca/figures/menu").bytes()
}

test "a maintenance release gets the screens of its own line, and passes none to a later one" {
  with_project(project => {
    project.take_picture("1", "ca", "menu", "message=open")
    project.take_picture("2", "ca", "menu", "message=open&message=save")
    add_release(project.admin, "1.1", `{"intro":["menu"]}`, after: "1")
    expect set_messages(project.admin, "1.1", "ca", `{"open":"ca open"}`).status() == 204
    expect listed() == `["1","1.1","2","3"]` and menu_in("1.1") == png("ca menu 1")

    path = "/releases/1.1/languages/ca/pictures/menu?message=open"
    expect put_picture(project.translator, path, "ca menu 1").status() == 201
    expect menu_in("3") == png("ca menu 2")
  })
}
