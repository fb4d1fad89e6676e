// Each test breaks a rule in rules/ on purpose, so that it's noticed if the rule is
// weakened.
import time
import ./schedule { Step }

const first_night = time.Date { year: 2027, month: 3, day: 1 }
const second_night = time.Date { year: 2027, month: 3, day: 2 }
const elm = Segment { latitude: 51.5, longitude: 0.0, class: "lane", has_crossing: true }

fn steps_at(level: Level) -> Steps { [Step { minutes_after_dusk: 0, level }] }

fn push_at(level: Level, status: Status, night: Night = first_night) -> Push {
  Push { night, schedule: Schedule.from_steps(steps_at(level), Moment.epoch(), 0), status }
}

// Adds the next rollout, as `starting.start` would, with this push for one segment.
fn add_rollout(edit state: State, push: Push, segment: Name = "elm") {
  state.last_rollout += 1
  state.last_revision += 1
  state.rollouts.insert(state.last_rollout, Rollout {
    profile: "saver",
    night: first_night,
    started_at: first_night.start_of_day(),
    revision: state.last_revision,
    corrects: none,
  })

  state.pushes.insert((state.last_rollout, segment), push)
}

fn remove_rollout(edit state: State, id: RolloutId) {
  state.rollouts.remove(id)
  _ = state.pushes.remove_range(:under(id))
}

fn edit_rollout(edit state: State, id: RolloutId, change: fn(edit Rollout)) {
  expect state.rollouts.update(id, change)
}

fn set_minimum(edit state: State, safety_minimum: Level) {
  state.classes.put("lane", RoadClass { safety_minimum })
}

// Returns whether the rules allow this change to a state in which rollout 1 dims elm to 50%.
// That rollout has `old_jobs` jobs, and any that's added gets `jobs`. The service's own
// changes have no user.
fn allows(
  change: fn(edit State),
  now: Moment = first_night.start_of_day(),
  status: Status = :confirmed,
  old_jobs: Size = 0,
  jobs: Size = 1,
  user: Str = "ann",
  plan: Name? = none,
  is_canceled: Bool = false,
  pushes: Size = 1,
) -> Bool {
  var before = State {}
  before.classes.insert("lane", RoadClass { safety_minimum: 30 })
  before.profiles.insert("saver", Profile { steps: steps_at(50) })
  before.segments.insert("elm", elm)
  add_rollout(edit before, push_at(50, status))
  for n in 1..pushes { before.pushes.insert((1, Name("s{n}")), push_at(50, status)) }
  edit_rollout(edit before, 1, it => { it = Rollout { ..it, plan, is_canceled } })

  var after = copy before, tx = saved_state.fake_tx(user, now)
  for _ in 0..old_jobs { pusher.enqueue(edit tx, 1, "elm", :near) }
  change(edit after)
  if after.rollouts.has(2) {
    for _ in 0..jobs { pusher.enqueue(edit tx, 2, "elm", :near) }
  }

  saved_state.run_rules(before, after, edit tx)
  tx.broken_rule is none
}

test "a segment always has a class" {
  expect allows(state => state.segments.put("oak", elm))
  expect not allows(state => state.segments.put("oak", Segment { ..elm, class: "other" }))
  expect not allows(state => state.classes.remove("lane"))
}

test "a profile or a segment is never removed" {
  expect not allows(state => state.profiles.remove("saver"))
  expect not allows(state => state.segments.remove("elm"))
}

test "a push has a rollout for its night" {
  expect not allows(state => state.pushes.put((2, "elm"), push_at(50, :pending)))
  expect not allows(state => add_rollout(edit state, push_at(50, :pending, second_night)))
}

test "a push begins safe and pending" {
  expect allows(state => add_rollout(edit state, push_at(30, :pending)))
  expect not allows(state => add_rollout(edit state, push_at(29, :pending)))
  expect not allows(state => add_rollout(edit state, push_at(30, :pending), "unknown"))
  status = each(Status.confirmed, Status.withdrawn)
  expect not allows(state => add_rollout(edit state, push_at(30, status)))
}

test "a rollout's schedules never change" {
  expect not allows(state => state.pushes.put((1, "elm"), push_at(49, :confirmed)))
  expect not allows(state => state.pushes.put((1, "oak"), push_at(50, :pending)))
}

test "a confirmation is never undone" {
  status = each(Status.pending, Status.withdrawn)
  expect not allows(state => state.pushes.put((1, "elm"), push_at(50, status)))
}

test "a withdrawn push can still be confirmed, but is never pending again" {
  expect allows(state => state.pushes.put((1, "elm"), push_at(50, :confirmed)), status: :withdrawn)
  expect not allows(
    state => state.pushes.put((1, "elm"), push_at(50, :pending)),
    status: :withdrawn,
  )
}

test "only a push that's too dark is withdrawn" {
  minimum: Level = each(50, 51)
  is_allowed = allows(status: :pending, state => {
    set_minimum(edit state, minimum)
    state.pushes.put((1, "elm"), push_at(50, :withdrawn))
  })

  expect is_allowed == (minimum == 51)
}

test "a canceled push can only be confirmed" {
  expect allows(state => edit_rollout(edit state, 1, it => { it.is_canceled = true }))
  expect not allows(is_canceled: true, state => edit_rollout(edit state, 1, it => {
    it.is_canceled = false
  }))

  status = each(Status.confirmed, Status.withdrawn)
  is_allowed = allows(status: :pending, is_canceled: true, state => {
    set_minimum(edit state, 51)
    state.pushes.put((1, "elm"), push_at(50, status))
  })

  expect is_allowed == (status is :confirmed)
}

test "a rollout's night and revision never change" {
  expect allows(state => edit_rollout(edit state, 1, it => { it.needs_review = true }))
  expect not allows(state => edit_rollout(edit state, 1, it => { it.night = second_night }))
  expect not allows(state => edit_rollout(edit state, 1, it => { it.revision = 0 }))
}

test "editing the city or rolling out edits no old rollout" {
  (change, edits_rollout) = (each(0..3), each(false, true))
  is_allowed = allows(state => {
    match change {
      0 => set_minimum(edit state, 40)
      1 => state.segments.put("oak", elm)
      else => add_rollout(edit state, push_at(50, :pending))
    }

    edit_rollout(edit state, 1, it => { it.needs_review = edits_rollout })
  })

  expect is_allowed != edits_rollout
}

test "a new rollout has the highest id and revision yet" {
  expect not allows(state => { state.last_rollout = 0 })
  expect not allows(state => { state.last_revision = 0 })
  expect not allows(state => state.rollouts.put(0, state.rollouts.get(1) else panic("it's there")))
  expect not allows(state => {
    state.last_revision -= 1
    add_rollout(edit state, push_at(50, :pending))
  })

  expect not allows(state => {
    add_rollout(edit state, push_at(50, :pending))
    state.last_rollout -= 1
  })
}

test "a rollout begins with a job for each push" {
  jobs: Size = each(0, 1, 2)
  expect allows(state => add_rollout(edit state, push_at(50, :pending)), jobs: jobs) == (jobs == 1)
}

test "a rollout that's removed leaves no job" {
  expect not allows(
    state => remove_rollout(edit state, 1),
    first_night.start_of_day() + 72h,
    old_jobs: 1,
  )
}

test "a rollout that's removed leaves no push held" {
  expect not allows(now: first_night.start_of_day() + 72h, state => {
    state.held.put((1, "elm"), Held { failing_since: none })
    remove_rollout(edit state, 1)
  })
}

test "pushes are removed in parts that fit when memory is full" {
  more = each(0, 1)
  now = first_night.start_of_day() + 72h
  expect allows(state => remove_rollout(edit state, 1), now, pushes: pushes_per_part + more)
    == (more == 0)
}

test "a rollout that's removed leaves no push" {
  expect not allows(state => state.rollouts.remove(1), first_night.start_of_day() + 72h)
}

test "a rollout and its pushes stay until its night is over" {
  expect not allows(state => state.pushes.remove((1, "elm")))
  expect not allows(state => remove_rollout(edit state, 1), first_night.start_of_day() + 60h)
  expect allows(state => remove_rollout(edit state, 1), first_night.start_of_day() + 72h)
}

test "a plan's profile and segments exist" {
  plan = Plan { profile: "saver", segments: ["elm"], first_night, last_night: none, days: none }
  expect allows(state => state.plans.put("town", plan))
  expect not allows(state => state.plans.put("town", Plan { ..plan, profile: "other" }))
  expect not allows(state => state.plans.put("town", Plan { ..plan, segments: ["elm", "oak"] }))
}

test "a plan schedules only a near night that has no schedule" {
  segment: Name = each("elm", "oak")
  since_start = each(-24h - 1ms, -24h, 72h - 1ms, 72h)
  is_allowed = allows(
    now: first_night.start_of_day() + since_start,
    status: each(Status.all),
    state => {
      state.segments.put("oak", elm)
      add_rollout(edit state, push_at(50, :pending), segment)
      edit_rollout(edit state, 2, it => { it.plan = "town" })
    },
  )

  expect is_allowed == (segment == "oak" and -24h <= since_start < 72h)
}

test "a plan may schedule over a canceled push only if that has no plan" {
  (status, plan) = (each(Status.all), each(none, some(Name("town"))))
  is_allowed = allows(status: status, plan: plan, is_canceled: true, state => {
    add_rollout(edit state, push_at(50, :pending))
    edit_rollout(edit state, 2, it => { it.plan = "town" })
  })

  expect is_allowed == (status is not :confirmed and plan is none)
}

test "a correction has the plan of what it corrects" {
  plan: Name? = each(none, some("town"))
  is_allowed = allows(state => {
    add_rollout(edit state, push_at(50, :pending))
    edit_rollout(edit state, 2, it => { it = Rollout { ..it, corrects: 1, plan } })
  })

  expect is_allowed == (plan is none)
}

test "the service deletes only a plan's rollout, after ten days" {
  plan: Name? = each(none, some("town"))
  age = each(72h, 240h - 1ms, 240h, 24_000h)
  now = first_night.start_of_day() + age
  expect allows(state => remove_rollout(edit state, 1), now, plan: plan)
  expect allows(state => remove_rollout(edit state, 1), now, user: "", plan: plan)
    == (plan is not none and age >= 240h)
}

test "a rollout loses a push before it's deleted only when whoever does that could delete it" {
  plan: Name? = each(none, some("town"))
  (age, user) = (each(72h - 1ms, 72h, 240h - 1ms, 240h), each("", "ann"))
  now = first_night.start_of_day() + age
  expect allows(state => state.pushes.remove((1, "elm")), now, user: user, plan: plan)
    == if user == "" { plan is not none and age == 240h } else { age >= 72h }
}
