// The routes for standing plans.
import error
import json { Json }
import server/http { Request, Response, SignedIn }
import server/verbs { Verbs }
import ./calendar { Weekdays }
import ./dusk { Night }
import ./refusals
import ./room
import ./sizes { PageSize, SegmentIds }
import ./state { database, Name, Plan, State }

pub fn add_routes(edit router: http.Router<Text>) {
  // allow(mass-assignment): an engineer sets all of a plan.
  router.with(sizes.bulk_options, group => group.write("PUT /plans/:name", put))
  router.write("DELETE /plans/:name", delete)
  router.read("GET /plans/:name", show)

  // A page may count every segment in the city, for each near night.
  router.with(http.Options { slow: :finish }, group => group.read("GET /plans", list))
}

fn put(caller: SignedIn<Text>, request: Request, name: Name, plan: Plan) -> Response {
  refusals.check_distinct(plan.segments)
  room.for_change(has_room => {
    database.write(request, caller, (state, _) => {
      if not has_room { fail refusals.no_room() }

      check(state, name, plan)
      state.plans.put(name, plan)
      http.json_of(200, plan)
    })
  })
}

fn check(state: State, name: Name, plan: Plan) {
  claim succeeds
    == (state.profiles.has(plan.profile)
      and (every id in plan.segments { state.segments.has(id) })
      and (any night: Night { plan.calendar().has(night) })
      and not any other: Name { other != name and overlaps(state, other, plan) })

  if not state.profiles.has(plan.profile) { fail refusals.unknown_profile() }
  if plan.segments.find_where(id => not state.segments.has(id)) is some(index) {
    fail refusals.unknown_segment(index)
  }

  if plan.calendar().is_empty() { fail error.new(422, "that plan has no nights", "no_nights") }
  if overlaps_another(state, name, plan) {
    fail error.conflict("another plan has one of those segments on one of those nights", "overlap")
  }
}

spec fn overlaps(state: State, name: Name, plan: Plan) -> Bool {
  state.plans.row(name) is some(other)
    and (any night: Night { other.calendar().has(night) and plan.calendar().has(night) })
    and any id in other.segments { plan.segments.has(id) }
}

fn overlaps_another(state: State, name: Name, plan: Plan) -> Bool {
  claim result == any other: Name { other != name and overlaps(state, other, plan) }

  (ids, nights) = (Set.of(plan.segments), plan.calendar())
  for row in state.plans.all() {
    is_shared = row.read(other => {
      other.calendar().shares_a_night(nights) and other.segments.any(id => ids.has(id))
    })

    if is_shared and row.key() != name { return true }
  }

  false
}

fn delete(caller: SignedIn<Text>, request: Request, name: Name) -> Response {
  room.write_when_full(request, caller, (state, tx) => {
    if not state.plans.has(name) { fail error.not_found() }
    tx.allow_when_full()
    state.plans.remove(name)
    http.empty(204)
  })
}

data NightView is Json { night: Night, scheduled: Int, no_dusk: Int, waiting: Int }

spec fn counts_each_once(state: State, plan: Plan, entry: NightView) -> Bool {
  entry.scheduled + entry.no_dusk + entry.waiting == plan.segments.size
    and entry.scheduled == plan.segments.count(id => state.has_schedule(entry.night, id))
    and entry.waiting == plan.segments.count(id => state.is_waiting(entry.night, id))
}

fn view_night(state: State, plan: Plan, night: Night) -> NightView {
  claim result.night == night
  claim counts_each_once(state, plan, result)

  var counts = NightView { night, scheduled: 0, no_dusk: 0, waiting: 0 }
  for id in plan.segments {
    match state.coverage(night, id) {
      :scheduled => counts.scheduled += 1
      :no_dusk => counts.no_dusk += 1
      :waiting => counts.waiting += 1
    }
  }

  counts
}

data PlanView is Json {
  name: Name,
  profile: Name,
  segments: SegmentIds? = none,  // A list of plans leaves these out.
  first_night: Night,
  last_night: Night?,
  days: Weekdays?,
  nights: List<NightView>,
}

fn view(state: State, name: Name, plan: Plan, now: Moment) -> PlanView {
  claim every entry in result.nights { counts_each_once(state, plan, entry) }
  claim every night: Night {
    plan.is_near(night, now) == any entry in result.nights { entry.night == night }
  }

  PlanView {
    name,
    profile: plan.profile,
    first_night: plan.first_night,
    last_night: plan.last_night,
    days: plan.days,
    nights: plan.near_nights(now).map(night => view_night(state, plan, night)),
  }
}

fn show(_: SignedIn<Text>, request: Request, name: Name) -> PlanView {
  now = Clock.now()
  database.read(request, state => {
    plan = error.found(state.plans.get(name))
    PlanView { ..view(state, name, plan, now), segments: plan.segments }
  })
}

data PlansWanted is http.Query { from: Text = "", limit: PageSize = 100 }
data Plans is Json { plans: List<PlanView>, next: Text? }

fn list(_: SignedIn<Text>, request: Request, wanted: PlansWanted) -> Plans {
  now = Clock.now()
  database.read(request, state => {
    by_name = state.plans.all()
    page = by_name.page(wanted.from, wanted.limit, (name, it) => some(view(state, name, it, now)))
    Plans { plans: page.items, next: page.next }
  })
}
