// The routes for dimming profiles.
import error
import server/http { Request, Response, SignedIn }
import server/verbs { Verbs }
import ./state { database, Name, Profile }

pub fn add_routes(edit router: http.Router<Text>) {
  // allow(mass-assignment): an engineer sets all of a profile.
  router.write("PUT /profiles/:name", put)
  router.read("GET /profiles/:name", show)
}

fn put(caller: SignedIn<Text>, request: Request, name: Name, profile: Profile) -> Response {
  database.write(request, caller, (state, _) => {
    state.profiles.put(name, profile)
    http.json_of(200, profile)
  })
}

fn show(_: SignedIn<Text>, request: Request, name: Name) -> Profile {
  error.found(database.read(request, state => state.profiles.get(name)))
}
