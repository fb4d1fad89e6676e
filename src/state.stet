// The stored data. The rules that every change to it follows are in rules/, by subject.
part rules/city, rules/deleting, rules/plans, rules/pushes, rules/rollouts

import json { Json }
import server/saved_state { Tx }
import server/store
import ./calendar { Calendar, Weekdays }
import ./corrections
import ./dusk { Latitude, Longitude, Night }
import ./pusher
import ./reviews
import ./schedule { Level, Schedule, Steps }
import ./sizes { SegmentIds }

const name_bytes = ascii_set_where(c => c is 'a'..='z' | 'A'..='Z' | '0'..='9' | '-' | '_')

// Names go in URLs as they are, so they have nothing that a path would treat specially.
pub type Name = Text
  where 1 <= it.size <= 64 and it.bytes.all(c => name_bytes.has(c)),
    "must be 1 to 64 letters, digits, - or _"

pub data RoadClass is Json { safety_minimum: Level }
pub data Profile is Json { steps: Steps }
pub data Segment { latitude: Latitude, longitude: Longitude, class: Name, has_crossing: Bool }

pub fn Segment.dusk(self, night: Night) -> Moment? { dusk.dusk(@latitude, @longitude, night) }

// Says which profile some segments follow, night after night.
pub data Plan is Json {
  profile: Name,
  segments: SegmentIds,
  first_night: Night,
  last_night: Night?,
  days: Weekdays?,
}

pub fn Plan.calendar(self) -> Calendar {
  Calendar { first: @first_night, last: @last_night, days: @days }
}

pub spec fn Plan.is_near(self, night: Night, now: Moment) -> Bool {
  @calendar().has(night) and dusk.stage(night, now) is :near
}

pub fn Plan.near_nights(self, now: Moment) -> List<Night> {
  claim every night in result { @is_near(night, now) }
  claim every night: Night {
    if @is_near(night, now) { result.has(night) }
  }

  claim every i in 0..result.size, j in 0..i { result[j].day_number() < result[i].day_number() }

  dusk.near_nights(now).filter(night => @calendar().has(night))
}

// Each rollout's is higher than the last.
pub type RolloutId = Int

pub data Rollout {
  profile: Name,
  night: Night,
  started_at: Moment,
  revision: Int,
  corrects: RolloutId?,  // the rollout whose too-dark or withdrawn pushes it replaces
  plan: Name? = none,    // the plan that it comes of, which may have been deleted since

  // reviews.stet says how these three fit together.
  round: Int = 0,
  needs_review: Bool = false,
  awaits_room: Bool = false,

  is_canceled: Bool = false,
}

// Returns when the service is to delete it, which it never does to one made by hand.
pub fn Rollout.expires_at(self) -> Moment? {
  if @plan is none { none } else { @night.start_of_day() + 24h * 10 }
}

pub fn Rollout.has_expired(self, now: Moment) -> Bool {
  @expires_at() is some(expiry) and now >= expiry
}

pub data RolloutIndexes {
  near_from: store.Index<Moment>,
  reviews: store.Due,
  reviews_not_put_off: store.Index<Moment>,
  round: store.Index<(Int, Night)>,
  expires: store.Index<Moment>,
}

RolloutIndexes is store.Indexes<RolloutId, Rollout> {
  fn add_keys(edit self, _id: RolloutId, rollout: Rollout) {
    @near_from.add(dusk.near_from(rollout.night))
    @reviews.add(reviews.due_key(rollout))
    @reviews_not_put_off.add(reviews.not_put_off_key(rollout))
    @round.add(reviews.round_key(rollout))
    if rollout.expires_at() is some(expiry) { @expires.add(expiry) }
  }
}

// A push is withdrawn if it has become too dark before it's confirmed (see corrections.stet).
//
// One that isn't confirmed is canceled if its rollout is, so ask `State.is_pending`. That keeps a
// cancel to one small row, which can be saved however large the rollout is, and however full
// memory.
pub type Status = pending | confirmed | withdrawn

// What one rollout has planned for one segment.
pub type Push {
  pub readonly night: Night,
  pub readonly schedule: Schedule,
  pub readonly status: Status = :pending,
}

pub Push is store.Row
pub Push is Equal

pub fn Push.new(night: Night, take schedule: Schedule) -> Push { Push { night, schedule } }
pub fn Push.withdrawn(take self) -> Push { Push { ..self, status: :withdrawn } }

// main.stet says who may call this.
pub fn Push.confirm(edit self) { @status = :confirmed }

pub type PushKey = (RolloutId, Name)

// When memory is full, a change may get less than a megabyte, which is enough to remove this many.
pub const pushes_per_part = 50

pub data PushIndexes { status: store.Index<(RolloutId, Text)>, night: store.Index<(Night, Name)> }

PushIndexes is store.Indexes<PushKey, Push> {
  fn add_keys(edit self, key: PushKey, push: Push) {
    @status.add((key.0, push.status.name))
    @night.add((push.night, key.1))
  }
}

// What's left of a job while its push is too dark, and waits for a review (see pusher/held.stet).
pub data Held { failing_since: Moment? }

pub type State {
  pub classes: store.Table<Name, RoadClass> = store.Table(),
  pub profiles: store.Table<Name, Profile> = store.Table(),
  pub segments: store.Table<Name, Segment> = store.Table(),
  pub plans: store.Table<Name, Plan> = store.Table(),
  pub rollouts: store.Table<RolloutId, Rollout, store.InMemory, RolloutIndexes> = store.Table(),
  pub pushes: store.Table<PushKey, Push, store.InMemory, PushIndexes> = store.Table(),
  pub held: store.Table<PushKey, Held> = store.Table(),
  pub last_rollout: RolloutId = 0,
  pub last_revision: Int = 0,

  // reviews.stet says how these three fit together.
  pub round: Int = 1,  // An older build's rollouts are in round 0, in case it missed something.
  pub passed_until: Moment = Moment.epoch(),
  pub rechecks_requested: Int = 0,
}

pub State is store.Tables { rechecks_requested as "second_looks" }

// Returns the lowest level that the segment may be dimmed to.
pub fn State.floor_of(self, segment: Segment) -> Level {
  if not segment.has_crossing { return 0 }
  class = @classes.get(segment.class) else panic("a segment's class exists")
  class.safety_minimum
}

// The safety rule, in the words of SPEC.md.
pub spec fn State.is_safe(self, segment: Segment, schedule: Schedule) -> Bool {
  if segment.has_crossing {
    @classes.row(segment.class) is some(class)
      and every switch in schedule.switches { switch.level >= class.safety_minimum }
  }
}

pub spec fn State.is_safe_for(self, id: Name, schedule: Schedule) -> Bool {
  @segments.row(id) is some(segment) and @is_safe(segment, schedule)
}

pub spec fn State.is_too_dark(self, key: PushKey) -> Bool {
  @pushes.row(key) is some(push) and not @is_safe_for(key.1, push.schedule)
}

// Returns whether that segment exists, and the schedule doesn't dim it below its floor.
pub fn State.allows(self, id: Name, schedule: Schedule) -> Bool {
  claim result == @is_safe_for(id, schedule)

  @segments.get(id) is some(segment) and not schedule.dims_below(@floor_of(segment))
}

pub fn State.schedule_for(self, segment: Segment, steps: Steps, dusk: Moment) -> Schedule {
  claim @is_safe(segment, result)
  claim result.switches.size == steps.size
  claim every i, step in steps {
    switch = result.switches[i]
    minimum = if segment.has_crossing { @classes.row(segment.class)?.safety_minimum } else { none }
    switch.at - dusk == 1m * step.minutes_after_dusk
      and switch.level == max(step.level, minimum else 0)
  }

  Schedule.from_steps(steps, dusk, @floor_of(segment))
}

pub fn State.count_pushes(self, rollout: RolloutId, status: Status) -> Int {
  @pushes.count_by(it => it.status, (rollout, status.name))
}

pub fn State.is_canceled(self, rollout: RolloutId) -> Bool {
  @rollouts.read(rollout, it => it.is_canceled) == true
}

// Returns whether that push is still to be sent.
pub fn State.is_pending(self, key: PushKey) -> Bool {
  @pushes.read(key, it => it.status) == some(:pending) and not @is_canceled(key.0)
}

pub fn State.has_pending(self, rollout: RolloutId) -> Bool {
  claim every segment: Name {
    if @is_pending((rollout, segment)) { result }
  }

  @count_pushes(rollout, :pending) > 0 and not @is_canceled(rollout)
}

pub fn State.near_rollouts(self, now: Moment) -> List<RolloutId> {
  var ids = List<RolloutId>()
  for row in @rollouts.all_by(it => it.near_from).through(now).reversed() {
    if dusk.is_over(row.value().night, now) { break }
    ids.push(row.key())
  }

  ids
}

pub spec fn State.has_push(self, id: RolloutId, night: Night, segment: Name) -> Bool {
  @pushes.row((id, segment)) is some(push) and push.night == night
}

// A push stands unless it's canceled, so its controller has it, or is to get it or its correction.
// One that's canceled may have arrived too, but nothing can rely on that.
pub spec fn State.stands(self, id: RolloutId, night: Night, segment: Name) -> Bool {
  @has_push(id, night, segment)
    and (@pushes.row((id, segment))?.status == some(:confirmed) or not @is_canceled(id))
}

pub spec fn State.is_replaced(self, id: RolloutId, night: Night, segment: Name) -> Bool {
  any other: RolloutId { other > id and @stands(other, night, segment) }
}

// The pushes for one night and segment that aren't replaced, by their rollouts: the last one that
// stands, and the canceled ones that came after it.
pub data Unreplaced { standing: RolloutId?, canceled: List<(RolloutId, Push)> }

pub fn Unreplaced.replaces(self, id: RolloutId) -> Bool { @standing is some(last) and id < last }

pub fn State.unreplaced(self, night: Night, segment: Name) -> Unreplaced {
  claim if result.standing is some(last) { @stands(last, night, segment) }
  claim every id: RolloutId {
    if @stands(id, night, segment) { result.standing is some(last) and id <= last }
  }

  claim every item in result.canceled { identical(@pushes.row((item.0, segment)), some(item.1)) }
  claim every id: RolloutId {
    if @has_push(id, night, segment) and not result.replaces(id) {
      result.standing == some(id) or any item in result.canceled { item.0 == id }
    }
  }

  var canceled = List<(RolloutId, Push)>()
  for row in @pushes.all_with_key(it => it.night, (night, segment)).reversed() {
    invariant every item in canceled { identical(@pushes.row((item.0, segment)), some(item.1)) }
    invariant every other: RolloutId {
      if @has_push(other, night, segment) and _rest.rows_left().get((other, segment)) is none {
        not @stands(other, night, segment) and any item in canceled { item.0 == other }
      }
    }

    id = row.key().0
    if not @is_canceled(id) { return Unreplaced { standing: id, canceled } }
    push = row.value()
    if push.status is :confirmed { return Unreplaced { standing: id, canceled } }
    canceled.push((id, push))
  }

  Unreplaced { standing: none, canceled }
}

// For plans, any push counts as a schedule if its rollout has a plan. One by hand does unless it's
// canceled, and a correction by hand counts only through the push that it corrects.
pub spec fn State.is_schedule(self, key: PushKey) -> Bool {
  if @rollouts.row(key.0) is some(rollout) and rollout.plan is none {
    not (rollout.is_canceled and @pushes.row(key)?.status != some(:confirmed))
      and not (rollout.corrects is some(corrected) and @pushes.has((corrected, key.1)))
  }
}

pub spec fn State.has_schedule(self, night: Night, segment: Name) -> Bool {
  any id: RolloutId {
    @has_push(id, night, segment) and @is_schedule((id, segment))
  }
}

fn State.counts_for_plans(self, key: PushKey) -> Bool {
  claim result == @is_schedule(key)

  is_left_out = @rollouts.read(key.0, rollout => {
    if rollout.plan is not none { return false }
    (rollout.is_canceled and @pushes.read(key, it => it.status) != some(:confirmed))
      or (rollout.corrects is some(corrected) and @pushes.has((corrected, key.1)))
  })

  is_left_out != true
}

fn State.is_scheduled(self, night: Night, segment: Name) -> Bool {
  claim result == @has_schedule(night, segment)

  // This is asked of every plan's every segment every few seconds, and the first nearly always
  // does.
  first = @pushes.all_with_key(it => it.night, (night, segment)).limit(1).keys()
  if first.is_empty() { return false }
  @counts_for_plans(first[0])
    or @pushes
      .all_with_key(it => it.night, (night, segment))
      .keys()
      .any(key => @counts_for_plans(key))
}

pub spec fn State.is_waiting(self, night: Night, segment: Name) -> Bool {
  not @has_schedule(night, segment) and @segments.row(segment)?.dusk(night) is not none
}

// How a segment stands for one of its plan's nights.
pub type Coverage = scheduled | no_dusk | waiting

pub fn State.coverage(self, night: Night, id: Name) -> Coverage {
  claim (result is :scheduled) == @has_schedule(night, id)
  claim (result is :waiting) == @is_waiting(night, id)

  if @is_scheduled(night, id) { return :scheduled }
  segment = @segments.get(id) else panic("a plan's segments exist")
  if segment.dusk(night) is none { :no_dusk } else { :waiting }
}

pub State is saved_state.Stored {
  keeps_jobs = true

  // This runs after every change, whichever route or job made it. If a rule is broken, nothing is
  // saved.
  fn rules(before: State, after: State, edit tx: Tx) {
    // A new table won't compile until it's listed here. See whether it needs a rule.
    State {
      classes: _,
      profiles: _,
      segments: _,
      plans: _,
      rollouts: _,
      pushes: _,
      held: _,
      last_rollout: _,
      last_revision: _,
      round: _,
      passed_until: _,
      rechecks_requested: _,
    } = after

    // rules/city.stet
    city_stays(before, after, edit tx)
    classes_exist(before, after, edit tx)

    // rules/pushes.stet
    new_pushes_are_sound(before, after, edit tx)
    confirmations_stay(before, after, edit tx)
    no_push_reopens(before, after, edit tx)
    withdraws_only_too_dark(before, after, edit tx)
    cancels_stay(before, after, edit tx)

    // rules/rollouts.stet
    counts_up(before, after, edit tx)
    rollouts_are_fixed(before, after, edit tx)
    schedules_are_fixed(before, after, edit tx)
    stays_small(before, after, edit tx)
    jobs_match_pushes(before, after, edit tx)

    // rules/plans.stet
    plans_name_what_exists(before, after, edit tx)
    inherits_plan(before, after, edit tx)
    plans_only_fill_gaps(before, after, edit tx)

    // rules/deleting.stet
    lasts_the_night(before, after, edit tx)
    leaves_no_pushes(before, after, edit tx)
    service_removes_only_expired(before, after, edit tx)
    removes_in_parts(before, after, edit tx)

    // This is about rows that a change doesn't touch, so it's proved, and not checked as it runs.
    if not tx.skips_proof {
      proof corrections.none_comes_into_force(before, after)
      proved require if corrections.misses_nothing(before) { corrections.misses_nothing(after) }
    }
  }
}

pub const database = saved_state.Database<State>.new()
