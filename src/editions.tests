// How scenes read what the server says about an edition, which is one release in one language.
import codec
import json
import sha256
import server/scenarios { Reply, anonymous }
import ./scenes { png }

pub data Edition { release: Text, language: Text }

pub fn catalan(release: Str) -> Edition { Edition { release, language: "ca" } }
pub fn spanish(release: Str) -> Edition { Edition { release, language: "es" } }
pub fn english(release: Str) -> Edition { Edition { release, language: "en" } }

pub fn Edition.path(self, rest: Str) -> Text { "/releases/{@release}/languages/{@language}/{rest}" }

pub fn Edition.manifest(self) -> Reply { anonymous().get(@path("manifest")) }

pub fn Edition.retakes(self) -> Reply { anonymous().get(@path("retakes")) }

pub fn Edition.review(self, figure: Str) -> Reply {
  anonymous().get(@path("figures/{figure}/review"))
}

// `query` begins with its question mark.
pub fn Edition.download(self, figure: Str, query: Str = "") -> Reply {
  anonymous().get(@path("figures/{figure}{query}"))
}

// Returns some fields of one item, each as JSON, with spaces between them.
fn fields_at(reply: Reply, item: Str, fields: [Str]) -> Text {
  fields.map(field => reply.json_at("{item}.{field}")).join(" ")
}

fn fields_for_figure(reply: Reply, list: Str, figure: Str, fields: [Str]) -> Text? {
  for at in 0..reply.int_at("{list}.size") {
    item = "{list}.{at}"
    if reply.text_at("{item}.figure") == figure { return fields_at(reply, item, fields) }
  }

  none
}

// Returns these fields of the figure's entry in the manifest.
pub fn Edition.entry(self, figure: Str, fields: [Str]) -> Text {
  fields_for_figure(@manifest(), "figures", figure, fields) else panic("the figure isn't listed")
}

// Returns these fields of the figure's retake, or none if it isn't on the list.
pub fn Edition.retake(self, figure: Str, fields: [Str]) -> Text? {
  fields_for_figure(@retakes(), "retakes", figure, fields)
}

// Returns these fields of each picture in the figure's review.
pub fn Edition.verdicts(self, figure: Str, fields: [Str]) -> List<Text> {
  reply = @review(figure)
  List.filled_by(reply.int_at("pictures.size"), at => fields_at(reply, "pictures.{at}", fields))
}

// Here and below, a file is named by the content that `scenes.png` was given.
pub fn hash_of(file: Str) -> Text { codec.hex(sha256.sha256(png(file))) }

// Whether the manifest and a download both give this file as current, and label it with the
// language that it's `from`. By default that's the edition's own.
pub fn Edition.serves(self, figure: Str, file: Str, from: Str? = none) -> Bool {
  language = from else @language
  reply = @download(figure)
  reply.bytes() == png(file)
    and reply.header("content-language") == language
    and @entry(figure, ["picture.sha256", "picture.language", "stopgap"])
      == "\"{hash_of(file)}\" \"{language}\" null"
}

pub fn Edition.refuses_download(self, figure: Str, query: Str = "") -> Bool {
  reply = @download(figure, query)
  reply.status() == 404 and reply.text_at("error") == "no_current_picture"
}

// Whether neither the manifest nor a download has a picture or a stopgap for the figure.
pub fn Edition.is_hole(self, figure: Str) -> Bool {
  @entry(figure, ["picture", "stopgap"]) == "null null"
    and @refuses_download(figure, "?stopgap=true")
}

// Checks that the manifest has no picture, and has this file as its stopgap. Returns the stopgap's
// `language`, `is_substitute`, `taken_in` and `changes`.
pub fn Edition.stopgap_label(self, figure: Str, file: Str) -> Text {
  expect @entry(figure, ["picture", "stopgap.sha256"]) == "null \"{hash_of(file)}\""
  url = json.decode<Text>(@entry(figure, ["stopgap.url"]))
  expect anonymous().get(url).bytes() == png(file)
  fields = ["stopgap.language", "stopgap.is_substitute", "stopgap.taken_in", "stopgap.changes"]
  @entry(figure, fields)
}

// Checks that a builder who would take a stopgap gets this file. Returns its language and status.
pub fn Edition.served_as(self, figure: Str, file: Str) -> Text {
  reply = @download(figure, "?stopgap=true")
  expect reply.bytes() == png(file)
  "{reply.header("content-language")} {reply.header("picture-status")}"
}
