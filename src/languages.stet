// The routes for languages.
import error
import json { Json }
import server/http { Anyone, Created, Reply, Request, Response, Staff }
import server/verbs { Verbs }
import ./names { Tag, Title }
import ./state { database, Language }

const max_languages = 500

pub fn add_routes(edit router: http.Router<Text>) {
  router.read("GET /languages", list)
  router.write("POST /languages", create)
}

data LanguageView is Json { tag: Text, name: Text }
data LanguageList is Json { languages: List<LanguageView> }

fn list(_: Anyone, request: Request) -> LanguageList {
  database.read(request, state => {
    LanguageList {
      languages: state.languages.all()
        .map(row => LanguageView { tag: row.key(), name: row.value().name }),
    }
  })
}

data NewLanguage is Json { tag: Tag, name: Title }

fn create(caller: Staff<Text>, request: Request, new: NewLanguage) -> Response {
  database.write(request, caller, (state, _) => {
    if state.languages.has(new.tag) {
      fail error.conflict("That language already exists.", code: "exists")
    }

    if state.languages.size() >= max_languages {
      fail error.conflict("There are too many languages.", code: "too_many")
    }

    state.languages.insert(new.tag, Language { name: new.name })
    Created(LanguageView { tag: new.tag, name: new.name }).respond()
  })
}
