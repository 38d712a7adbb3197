import server/scenarios { anonymous }
import ./scenes { set_barred, set_messages, with_project }

with scenarios

fn menu_barred_by(release: Str) -> Text {
  anonymous()
    .get("/releases/{release}/languages/ca/figures/menu/review")
    .json_at("pictures.0.barred_by")
}

test "a release that lists a message only bars a picture whose wording it doesn't have" {
  with_project(project => {
    project.take_picture("1", "ca", "menu", "message=open&message=save")
    project.reword("3", "ca", "open")
    for release in ["1", "2"] {
      expect set_barred(project.admin, release, ["open"]).status() == 204
    }

    expect menu_barred_by("3") == "null"

    // Release 2 still has the picture's wording, which mustn't hide the bar in the one before.
    project.reword("1", "ca", "open")
    expect menu_barred_by("3") == `"1"` and menu_barred_by("2") == "null"

    expect set_messages(project.admin, "2", "ca", `{}`).status() == 204
    expect menu_barred_by("3") == `"2"` and menu_barred_by("1") == `"1"`
  })
}
