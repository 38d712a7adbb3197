type Pick = Int where 0 <= it < 5

const tags: List<Text> = ["ca", "de", "en", "es", "pt"]

// The model is a list of each language's fallback. It has a loop if some walk outlasts the list.
fn model_chain(fallbacks: [Pick?], start: Pick) -> List<Text>? {
  var chain = List<Text>(), at = start
  for _ in fallbacks {
    chain.push(tags[at])
    at = fallbacks[at] else return chain
  }

  none
}

test "just the fallbacks that would make a loop are refused" (links: List<(Pick, Pick?)>) {
  var languages: Languages = store.Table(), model: List<Pick?> = [none, none, none, none, none]
  for tag in tags { add(edit languages, tag, "A language") }

  for (from, to) in links {
    var wanted = copy model
    wanted[from] = to
    fallback = to.map(at => tags[at])
    if model_chain(wanted, from) is none {
      expect set_fallback(edit languages, tags[from], fallback) fails error.Error {
        status: 409,
        ..,
      }
    } else {
      set_fallback(edit languages, tags[from], fallback)
      model = wanted
    }

    for at in 0..5 {
      expect model_chain(model, at) == chain_of(languages, tags[at])
    }
  }
}
