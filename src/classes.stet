// The routes for road classes, each of which sets a safety minimum for its crossings.
import error
import server/http { Request, Response, SignedIn }
import server/verbs { Verbs }
import ./reviews
import ./room
import ./state { database, Name, RoadClass }

pub fn add_routes(edit router: http.Router<Text>) {
  // allow(mass-assignment): an engineer sets all of a class.
  router.write("PUT /classes/:name", put)
  router.read("GET /classes/:name", show)
}

fn put(caller: SignedIn<Text>, request: Request, name: Name, class: RoadClass) -> Response {
  room.write_when_full(request, caller, (state, _) => {
    if state.classes.get(name) is some(was) {
      if class.safety_minimum > was.safety_minimum { reviews.begin_round(edit state) }
      if class.safety_minimum < was.safety_minimum { reviews.request_recheck(edit state) }
    }

    state.classes.put(name, class)
    http.json_of(200, class)
  })
}

fn show(_: SignedIn<Text>, request: Request, name: Name) -> RoadClass {
  error.found(database.read(request, state => state.classes.get(name)))
}
