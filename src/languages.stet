// The routes for languages and their fallbacks.
import error
import json { Json }
import server/http { Anyone, Created, Reply, Request, Response, Staff }
import server/verbs { Verbs }
import ./bases
import ./chains
import ./names { NewTag, Tag, Title }
import ./state { database, State }

const max_languages = 500

pub fn add_routes(edit router: http.Router<Text>) {
  router.read("GET /languages", list)
  router.write("POST /languages", create)
  router.write("PUT /languages/:language/fallback", set_fallback)
  router.write("DELETE /languages/:language/fallback", clear_fallback)
}

data LanguageView is Json { tag: Text, name: Text, chain: List<Text> }
data LanguageList is Json { languages: List<LanguageView> }

fn view(state: State, tag: Text) -> LanguageView {
  language = state.languages.get(tag) else panic("the caller has found this language")
  LanguageView { tag, name: language.name, chain: chains.chain_of(state.languages, tag) }
}

fn list(_: Anyone, request: Request) -> LanguageList {
  database.read(request, state => {
    LanguageList { languages: state.languages.all().keys().map(tag => view(state, tag)) }
  })
}

data NewLanguage is Json { tag: NewTag, name: Title, fallback: Tag? }
data AddedLanguage is Json { tag: Text, name: Text, chain: List<Text>, adopted: List<Text> }

fn create(caller: Staff<Text>, request: Request, new: NewLanguage) -> Response {
  database.write(request, caller, (state, _) => {
    claim if succeeds {
      bases.has_first_fallback(state.languages, new.tag, new.fallback)
    }

    claim if succeeds {
      bases.has_adopted((old state).languages, state.languages, new.tag)
    }

    if state.languages.has(new.tag) {
      fail error.conflict("That language already exists.", code: "exists")
    }

    if state.languages.size() >= max_languages {
      fail error.conflict("There are too many languages.", code: "too_many")
    }

    chains.add(edit state.languages, new.tag, new.name)
    link(edit state, new.tag, new.fallback else bases.base_of(state.languages, new.tag))
    prove bases.has_first_fallback(state.languages, new.tag, new.fallback)
    prove every other: Text {
      other == new.tag or state.languages.row(other) == (old state).languages.row(other)
    }

    adopted = bases.adopt(edit state.languages, new.tag)
    LanguageView { tag, name, chain } = view(state, new.tag)
    Created(AddedLanguage { tag, name, chain, adopted }).respond()
  })
}

data NewFallback is Json { fallback: Tag }

fn set_fallback(
  caller: Staff<Text>,
  request: Request,
  language: Tag,
  new: NewFallback,
) -> Response {
  database.write(request, caller, (state, _) => {
    link(edit state, language, new.fallback)
    http.json_of(200, view(state, language))
  })
}

fn clear_fallback(caller: Staff<Text>, request: Request, language: Tag) -> Response {
  database.write(request, caller, (state, _) => {
    link(edit state, language, none)
    http.json_of(200, view(state, language))
  })
}

fn link(edit state: State, language: Text, fallback: Text?) {
  state.require_language(language)
  if fallback is some(tag) and not state.languages.has(tag) {
    fail error.new(422, "Add the fallback language first.", code: "unknown_fallback")
  }

  chains.set_fallback(edit state.languages, language, fallback)
}
