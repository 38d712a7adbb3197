// The routes for documentation builders.
import error
import server/http { Anyone, Request }
import server/verbs { Verbs }
import ./chains
import ./choice
import ./names { Name, Tag }
import ./pictures
import ./state { database }

pub fn add_routes(edit router: http.Router<Text>) {
  router.stream("GET /releases/:release/languages/:language/figures/:figure", download_chosen)
}

fn download_chosen(
  _: Anyone,
  edit out: http.Stream,
  request: Request,
  release: Name,
  language: Tag,
  figure: Name,
) {
  chosen = database.read(request, state => {
    state.require_edition(release, language)
    state.require_figure(release, figure)
    choice.choose(state, release, chains.chain_of(state.languages, language), figure)
      else fail error.new(
        404,
        "No language in the chain has a current picture.",
        code: "no_current_picture",
      )
  })

  pictures.send(request, chosen.picture, chosen.language, edit out)
}
