import server/scenarios
import ./editions { Edition, catalan, english, spanish }
import ./scenes { Project, set_fallback, with_project, with_reworded_releases }

with scenarios

test "a picture is carried forward until a message that it shows changes" {
  with_project(project => {
    project.take_picture(catalan("1"), "menu", "message=open&message=save")
    project.reword(catalan("2"), "quit")  // The picture doesn't show this one.
    project.reword(catalan("3"), "save")
    expect catalan("1").serves("menu", "ca menu 1") and catalan("2").serves("menu", "ca menu 1")
    expect catalan("3").refuses_download("menu")
  })
}

test "a substitute comes from the nearest language that has a current picture" {
  with_project(project => {
    for language in ["ca", "es", "en"] {
      project.take_picture(Edition { release: "1", language }, "menu", "message=open")
    }

    project.reword(catalan("2"), "open")
    expect catalan("2").serves("menu", "es menu 1", from: "es")
    project.reword(spanish("2"), "open")
    expect catalan("2").serves("menu", "en menu 1", from: "en")
    project.reword(english("2"), "open")
    expect catalan("2").refuses_download("menu")

    // A team's own old picture beats a substitute that was taken for this very release.
    project.take_picture(spanish("3"), "menu", "message=open")
    expect catalan("3").serves("menu", "ca menu 1")
    project.reword(catalan("3"), "open")
    expect catalan("3").serves("menu", "es menu 3", from: "es")
    expect set_fallback(project.admin, "ca", "en").status() == 200
    expect catalan("3").serves("menu", "en menu 1", from: "en")
  })
}

test "a correction to a table outdates even the pictures that were taken in its release" {
  with_project(project => {
    project.take_picture(catalan("1"), "menu", "message=open")
    project.reword(catalan("1"), "open")
    expect catalan("1").refuses_download("menu") and catalan("2").serves("menu", "ca menu 1")
  })
}

test "a message that's gone, or differs by a space or a capital, isn't the same" {
  with_project(project => {
    project.take_picture(catalan("1"), "menu", "message=open")
    for messages in [`{}`, `{"save":"ca open"}`, `{"open":"ca open "}`, `{"open":"ca Open"}`] {
      project.set_table(catalan("2"), messages)
      expect catalan("2").refuses_download("menu")
    }
  })
}

test "a release prefers its own picture, then the latest earlier one, then the next later one" {
  with_project(project => {
    project.take_picture(catalan("3"), "menu", "textless=true")
    expect catalan("1").serves("menu", "ca menu 3")
    project.take_picture(catalan("2"), "menu", "message=open")
    expect catalan("1").serves("menu", "ca menu 2")
    project.take_picture(catalan("1"), "menu", "message=open&message=save")
    for release in ["1", "2", "3"] { expect catalan(release).serves("menu", "ca menu {release}") }

    expect project.translator.delete("/releases/3/languages/ca/pictures/menu").status() == 204
    expect catalan("3").serves("menu", "ca menu 2")

    // Release 2 is retaken under a rewording that's then reverted, which outdates just its own.
    project.take_picture(catalan("3"), "menu", "textless=true")
    project.reword(catalan("2"), "open")
    expect project.upload(catalan("2"), "menu", "message=open", "retaken").status() == 200
    project.reword(catalan("2"), "")
    expect catalan("2").serves("menu", "ca menu 1")
  })
}

fn retake_a_bar_that_gained_a_button(project: Project) {
  project.take_picture(spanish("45"), "bar", "textless=true", "F")
  project.take_picture(spanish("46"), "bar", "message=share", "G")
  expect spanish("45").serves("bar", "F") and spanish("46").serves("bar", "G")
  expect spanish("47").refuses_download("bar")
  expect spanish("47").retake("bar", ["reason"]) == `"outdated"`
  expect spanish("47").verdicts("bar", ["taken_in", "is_current", "superseded_by"])
    == [`"46" false null`, `"45" false "46"`]
  expect spanish("45").verdicts("bar", ["taken_in", "is_current", "superseded_by"])
    == [`"45" true null`, `"46" true null`]
}

fn add_an_english_bar(project: Project) {
  project.take_picture(english("45"), "bar", "textless=true", "H")
  for edition in [spanish("47"), catalan("47")] {
    expect edition.serves("bar", "H", from: "en")
    expect edition.retake("bar", ["substitute"]) == `"en"`
  }
}

fn withdraw_the_retaken_bar(project: Project) {
  again = project.upload(spanish("47"), "bar", "textless=true", "F")
  expect again.status() == 409 and again.text_at("error") == "outdated_file"
  expect project.translator.delete("/releases/46/languages/es/pictures/bar").status() == 204
  expect spanish("47").serves("bar", "F")
  expect spanish("47").retake("bar", ["reason"]) is none
}

fn retake_a_dock_whose_rewording_is_reverted(project: Project) {
  project.take_picture(spanish("45"), "dock", "message=save", "F")
  project.take_picture(spanish("46"), "dock", "message=save", "G")
  expect spanish("47").serves("dock", "F")
  expect spanish("47").retake("dock", ["reason"]) is none
  expect spanish("47").verdicts("dock", ["taken_in", "is_current", "superseded_by"])
    == [`"46" false null`, `"45" true null`]
}

test "a retake only supersedes an earlier picture if it shows another message, and until it's removed" {
  with_reworded_releases(project => {
    retake_a_bar_that_gained_a_button(project)
    add_an_english_bar(project)
    withdraw_the_retaken_bar(project)
    retake_a_dock_whose_rewording_is_reverted(project)
  })
}
