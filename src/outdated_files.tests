// Sending an old file again mustn't make it current, and so take it off its team's retake list.
import io
import tasks
import server/scenarios { Reply }
import ./editions { english, spanish }
import ./scenes { Project, put_picture, set_messages, set_pages, with_reworded_releases }

with scenarios

fn is_refused(reply: Reply) -> Bool {
  reply.status() == 409 and reply.text_at("error") == "outdated_file"
}

fn send_one_menu_for_every_release(project: Project) {
  for release in ["45", "46"] {
    project.take_picture(spanish(release), "menu", "message=open", "F")
  }

  for query in ["message=open", "textless=true"] {
    expect is_refused(project.upload(spanish("47"), "menu", query, "F"))
  }

  expect project.upload(spanish("47"), "menu", "message=nope", "F").status() == 422
  expect spanish("47").refuses_download("menu")
  expect spanish("47").retake("menu", ["reason"]) == `"outdated"`
}

fn confirm_the_menu(project: Project) {
  project.take_picture(spanish("47"), "menu", "message=open&confirm=true", "F")
  expect project.upload(spanish("47"), "menu", "message=open", "F").status() == 200
  for release in ["46", "47"] {
    expect spanish(release).serves("menu", "F")
    expect spanish(release).retake("menu", ["reason"]) is none
  }
}

fn send_a_note_again_after_a_correction(project: Project) {
  project.take_picture(spanish("46"), "note", "message=quit", "F")
  corrected = `{"open":"Abrir","share":"Compartir","save":"Guardar…","quit":"Cerrar"}`
  project.set_table(spanish("46"), corrected)
  expect is_refused(project.upload(spanish("46"), "note", "message=quit", "F"))
  expect spanish("46").review("note").text_at("pictures.0.messages.0.shown") == "Salir"
  expect project.upload(spanish("46"), "note", "message=quit", "G").status() == 200
}

test "a file is refused wherever it has old wording, until the translator confirms it" {
  with_reworded_releases(project => {
    send_one_menu_for_every_release(project)
    confirm_the_menu(project)
    send_a_note_again_after_a_correction(project)
  })
}

// Runs a scene in which F is stored for the menu of 46, and is outdated in 47.
fn with_outdated_menu(scene: fn(Project)) {
  with_reworded_releases(project => {
    project.take_picture(spanish("46"), "menu", "message=open", "F")
    scene(project)
  })
}

test "a refusal says where to look and how to confirm, and keeps nothing" {
  with_outdated_menu(project => {
    files = io.list_names("data/blobs")
    refusal = project.upload(spanish("47"), "menu", "message=save", "F")
    expect is_refused(refusal)
    expect refusal.text_at("message").contains(" /releases/47/languages/es/figures/menu/review ")
    expect refusal.text_at("message").contains("confirm=true")
    expect spanish("47").verdicts("menu", ["taken_in", "is_current", "superseded_by"])
      == [`"46" false null`]
    expect spanish("46").serves("menu", "F")
    expect scenarios.becomes_true(1m, () => io.list_names("data/blobs") == files)
  })
}

test "confirm takes the values that textless does, and is harmless where it isn't needed" {
  with_outdated_menu(project => {
    value = each("true", "false", "1", "0", "on", "off", "yes", "TRUE", "")
    textless = project.upload(spanish("47"), "note", "textless={value}", "G")
    confirmed = project.upload(spanish("47"), "menu", "message=open&confirm={value}", "F")
    if textless.status() == 400 and textless.text_at("error") == "messages_needed" {
      expect is_refused(confirmed)  // The value means false.
    } else {
      expect textless.status() is 201 | 400 and confirmed.status() == textless.status()
    }

    project.take_picture(spanish("47"), "dock", "message=open&confirm=true", "H")
  })
}

test "an outdated file is refused last, and confirming it gets past no other refusal" {
  with_outdated_menu(project => {
    confirm = "confirm={each(false, true)}"
    for (query, error) in [
      ("message=nope", "unknown_message"),
      ("textless=false", "messages_needed"),
      ("message=open&mesage=save", "unknown_parameter"),
    ] {
      expect project.upload(spanish("47"), "menu", "{query}&{confirm}", "F").text_at("error")
        == error
    }

    path = "/releases/47/languages/es/pictures/menu?message=open&{confirm}"
    expect put_picture(project.admin, path, "F").text_at("error") == "not_on_team"
    expect set_pages(project.admin, "47", `{}`).status() == 204
    expect put_picture(project.translator, path, "F").text_at("error") == "unknown_figure"
  })
}

test "a file isn't recognized for another figure or language, or once it's no longer stored" {
  with_outdated_menu(project => {
    project.take_picture(spanish("47"), "note", "message=open", "F")
    project.take_picture(english("47"), "menu", "textless=true", "F")
    expect is_refused(project.upload(spanish("47"), "menu", "message=open", "F"))
    expect project.upload(spanish("46"), "menu", "message=open", "G").status() == 200
    project.take_picture(spanish("47"), "menu", "message=open", "F")
  })
}

test "a stored file that's outdated while it's being sent again is refused" {
  with_outdated_menu(project => {
    path = "/releases/46/languages/es/pictures/menu?message=open"
    statuses = tasks.map_index(2, i => {
      if i == 0 {
        return put_picture(project.translator.with_slow_body(10s), path, "F").status()
      }

      scenarios.wait(2s)
      set_messages(project.admin, "46", "es", `{"open":"Abre"}`).status()
    })

    expect statuses == [409, 204] and spanish("46").retake("menu", ["reason"]) == `"outdated"`
  })
}

test "when one file is sent at once for two releases that word it differently, one is refused" {
  with_reworded_releases(project => {
    releases = ["46", "47"]
    statuses = simulate(only: [], () => {
      tasks.map_index(
        2,
        i => project.upload(spanish(releases[i]), "menu", "message=open", "F").status(),
      )
    })

    expect statuses.sorted() == [201, 409]
    for i, release in releases {
      expect (spanish(release).retake("menu", ["reason"]) is none) == (statuses[i] == 201)
    }
  })
}
