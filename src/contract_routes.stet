// The routes for the contract's terms.
import error
import json { Json }
import time { Date }
import server/http { Request, Response, SignedIn, Staff }
import server/verbs { Verbs }
import ./contract { Terms }
import ./state { database }

pub fn add_routes(edit router: http.Router<Text>) {
  router.read("GET /contract", list_terms)

  // allow(mass-assignment): the owner sets every term.
  router.write("PUT /contract/:from", set_terms)
  router.write("DELETE /contract/:from", remove_terms)
}

data Version is Json { from: Date, terms: Terms }
data Contract is Json { versions: List<Version> }

fn list_terms(_: SignedIn<Text>, request: Request) -> Contract {
  database.read(request, state => {
    Contract {
      versions: state.terms.all().map(row => Version { from: row.key(), terms: row.value() }),
    }
  })
}

fn set_terms(owner: Staff<Text>, request: Request, from: Date, terms: Terms) -> Response {
  database.write(request, owner, (state, _) => {
    state.terms.put(from, terms)
    http.json_of(200, Version { from, terms })
  })
}

fn remove_terms(owner: Staff<Text>, request: Request, from: Date) -> Response {
  database.write(request, owner, (state, _) => {
    if not state.terms.has(from) { fail error.not_found() }
    state.terms.remove(from)
    http.empty(204)
  })
}
