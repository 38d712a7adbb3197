// Sends a picture's file with its labels. Every route that gives a file does so through here.
import error
import server/attachments
import server/http { Request }
import server/marks
import server/saved_state { Database }
import ./choice { Choice }
import ./state { database, State }

pub type Status = current | stopgap

// Only a builder who would take a stopgap is told the status.
pub data Download { choice: Choice, status: Status? }

// Sends the picture that `look_up` finds, labeled with the language that it's in and any status.
pub fn send(
  request: Request,
  edit out: http.Stream,
  look_up: pure fn(State) -> Download fails error.Error allowing marks.Rows,
) {
  claim before attachments.show(_, _, file, media_type, _) {
    last Database<State>.read<Download>(_, _, _) returned found
      and (file, media_type) == (found.choice.picture.file, found.choice.picture.media_type)
      and last http.add_response_header("content-language", found.choice.language) returned _
      and if found.status is some(status) {
        last http.add_response_header("picture-status", status.name) returned _
      }
  }

  claim if succeeds { attachments.show returned _ }

  var last_try: (attachments.File, error.Error)? = none
  loop {
    Download { choice: chosen, status } = database.read(request, look_up)
    (file, media_type) = (chosen.picture.file, chosen.picture.media_type)
    if last_try is some((tried, e)) and tried == file { fail e }

    http.add_response_header("content-language", chosen.language)
    if status is some(known) { http.add_response_header("picture-status", known.name) }
    attachments.show(request, database.upload_folder(), file, media_type, edit out) catch e {
      // A file is deleted as soon as it's replaced, which may be between the lookup and opening it.
      has_begun = out.status() != 0
      if e.status != 503 or has_begun { fail e }
      last_try = (file, e)
      continue
    }

    return
  }
}
