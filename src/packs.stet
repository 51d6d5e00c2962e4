// The routes for packs as a whole.
import error
import json { Json }
import server/http { Created, Reply, Request, Response, SignedIn }
import server/verbs { Verbs }
import ./names { Name }
import ./state { database, Pack }

pub fn add_routes(edit router: http.Router<Text>) { router.write("POST /packs", create) }

data NewPack is Json { name: Name }

fn create(caller: SignedIn<Text>, request: Request, new: NewPack) -> Response {
  database.write(request, caller, (state, tx) => {
    if state.packs.has(new.name) { fail error.conflict("That name is in use.", code: "taken") }
    version = tx.new_id()
    state.packs.insert(new.name, Pack { owner: tx.user_id, version })
    Created(new).respond()
  })
}
