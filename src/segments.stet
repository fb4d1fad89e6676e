// The routes for street segments.
import error
import json { Json }
import server/http { Request, Response, SignedIn }
import server/verbs { Verbs }
import ./dusk { Latitude, Longitude, Night }
import ./refusals
import ./reviews
import ./room
import ./schedule { Switch }
import ./sizes { max_segments }
import ./state { database, Name, PushKey, Segment }

pub fn add_routes(edit router: http.Router<Text>) {
  router.with(sizes.bulk_options, group => group.write("POST /segments", put_all))
  router.read("GET /segments/:id", show)
  router.read("GET /segments/:id/schedule", preview)
}

// has_crossing has no default, so that a crossing can't be lost by leaving it out.
data NamedSegment is Json {
  id: Name,
  latitude: Latitude,
  longitude: Longitude,
  class: Name,
  has_crossing: Bool,
}

type NamedSegments = List<NamedSegment> where it.size <= max_segments
data Batch is Json { segments: NamedSegments }

fn put_all(caller: SignedIn<Text>, request: Request, batch: Batch) -> Response {
  refusals.check_distinct(batch.segments.map(segment => segment.id))
  room.write_when_full(request, caller, (state, _) => {
    reviews.request_recheck(edit state)  // This may lower a floor.

    var raises_a_floor = false
    spec before = state
    for index, named in batch.segments {
      invariant every key: Name {
        identical(state.segments.row(key), before.segments.row(key))
          or (state.segments.row(key) is some(saved) and state.classes.has(saved.class))
      }

      invariant raises_a_floor or every key: PushKey {
        if state.is_too_dark(key) { before.is_too_dark(key) }
      }

      NamedSegment { id, latitude, longitude, class, has_crossing } = named
      if not state.classes.has(class) {
        fail refusals.of_segment(index, "unknown_class", "that segment's class doesn't exist")
      }

      segment = Segment { latitude, longitude, class, has_crossing }
      if state.segments.get(id) is some(was) and state.floor_of(segment) > state.floor_of(was) {
        raises_a_floor = true
      }

      state.segments.put(id, segment)
    }

    if raises_a_floor { reviews.begin_round(edit state) }
    http.empty(204)
  })
}

fn show(_: SignedIn<Text>, request: Request, id: Name) -> NamedSegment {
  Segment { latitude, longitude, class, has_crossing } =
    error.found(database.read(request, state => state.segments.get(id)))
  NamedSegment { id, latitude, longitude, class, has_crossing }
}

data Wanted is http.Query { profile: Name, night: Night }
data Preview is Json { dusk: Moment, switches: List<Switch> }

// Shows what a rollout would push to this segment.
fn preview(_: SignedIn<Text>, request: Request, id: Name, wanted: Wanted) -> Preview {
  database.read(request, state => {
    segment = error.found(state.segments.get(id))
    profile = state.profiles.get(wanted.profile) else fail refusals.unknown_profile()
    dusk = segment.dusk(wanted.night)
      else fail error.new(422, "that segment has no dusk that night", "no_dusk")
    Preview { dusk, switches: state.schedule_for(segment, profile.steps, dusk).switches }
  })
}
