// Keeps track of which rollouts await a review, which the routes show as `awaits_correction`. A
// review corrects whatever a rollout has left too dark (corrections.stet), and reviewer.stet has
// the loops that make them. Only this file edits the fields below, or reads their indexes.
//
// A rollout awaits a review in either of two ways:
// - It's behind, which means that its `round` is less than the State's. There may be too many
//   rollouts for a rise to edit them all, so it only begins a new *round*. That then reaches them a
//   part at a time, near nights first, and asks for their reviews.
// - Its review has been asked for, by a round or a cancel, so it has `needs_review`. If a later
//   night's review would add a correction, and there's no room for one, it's put off, and also has
//   `awaits_room`. It's tried again when there's room, when its night is near, or when the State's
//   `rechecks_requested` goes up.
//
// A night that's over isn't corrected, but the clock that says so may be fast. So the State's
// `passed_until` keeps the end of the last night that was passed over. If the clock goes back
// before that, every rollout counts as behind, and a new round begins.
import server/store
import ./dusk { Night }
import ./state { Rollout, RolloutId, State }

pub fn is_awaited(state: State, rollout: Rollout, now: Moment) -> Bool {
  rollout.needs_review or rollout.round < round_at(state, now)
}

pub fn count_awaited(state: State, now: Moment) -> Int {
  state.rollouts.all_by(it => it.reviews.index).before(no_review).count()
    + state.rollouts.all_by(it => it.round).before(round_at(state, now)).count()
}

// This counts a round that's about to begin.
fn round_at(state: State, now: Moment) -> Int {
  if has_clock_gone_back(state, now) { state.round + 1 } else { state.round }
}

// Call this in any change that raises a segment's floor. Without it, that change won't prove.
pub fn begin_round(edit state: State) {
  state.round += 1
  state.passed_until = Moment.epoch()
}

// Call this in any change that may leave a night uncorrected because it's over.
pub fn pass_over(edit state: State, night: Night) {
  state.passed_until = max(state.passed_until, dusk.over_from(night))
}

pub spec fn has_passed(state: State, night: Night) -> Bool {
  dusk.is_over(night, state.passed_until)
}

pub fn has_clock_gone_back(state: State, now: Moment) -> Bool { now < state.passed_until }

// Brings these rollouts into the round, and asks for the reviews of those that still matter.
pub fn reach(edit state: State, ids: [RolloutId], now: Moment) {
  for id in ids {
    invariant only_reaches(old state, state)

    var rollout = state.rollouts.get(id) else continue  // It has been deleted since it was found.
    if dusk.is_over(rollout.night, now) and not state.has_pending(id) {
      pass_over(edit state, rollout.night)
    } else {
      rollout.needs_review = true
    }

    rollout.round = state.round
    state.rollouts.put(id, rollout)
  }
}

spec fn only_reaches(before: State, after: State) -> Bool {
  after.passed_until >= before.passed_until and every id: RolloutId {
    identical(after.rollouts.row(id), before.rollouts.row(id))
      or (before.rollouts.row(id) is some(was)
        and after.rollouts.row(id) is some(row)
        and identical(row, Rollout { ..was, round: before.round, needs_review: row.needs_review })
        and (row.needs_review or (has_passed(after, row.night) and not before.has_pending(id))))
  }
}

// One change can edit this many rollouts, even when memory is full.
pub const rollouts_per_part = 100

// Asks for these rollouts' reviews, or begins a round if they're too many for one change.
pub fn ask_for(edit state: State, ids: Set<RolloutId>) {
  claim only_asks(old state, state)
  claim state.round > old state.round or every id: RolloutId {
    if ids.has(id) { state.rollouts.row(id)?.needs_review != some(false) }
  }

  if ids.size > rollouts_per_part { return begin_round(edit state) }

  for id in ids {
    invariant only_asks(old state, state)

    _ = state.rollouts.update(id, row => { row.needs_review = true })
  }
}

pub spec fn only_asks(before: State, after: State) -> Bool {
  (after.round > before.round
      or (after.round == before.round and after.passed_until >= before.passed_until))
    and every id: RolloutId {
      (was, row) = (before.rollouts.row(id), after.rollouts.row(id))
      identical(row, was)
        or (was is some(rollout)
          and identical(row, some(Rollout { ..rollout, needs_review: true })))
    }
}

pub fn put_off(edit state: State, id: RolloutId) {
  _ = state.rollouts.update(id, row => { row.awaits_room = true })
}

// Call this in any change after which a review that was put off may have nothing to correct.
pub fn request_recheck(edit state: State) { state.rechecks_requested += 1 }

pub fn finish(edit state: State, id: RolloutId, rollout: Rollout) {
  reviewed = Rollout { ..rollout, round: state.round, needs_review: false, awaits_room: false }
  state.rollouts.put(id, reviewed)
}

// Every rollout has a key in each of the three indexes, and one that doesn't belong there has a key
// that comes last. So asking for a review only moves keys, which a cancel can do even when the
// store has no room to add any.
const no_review = Moment.from_seconds(1 << 36)

// The key for `reviews`, which has those that have been asked for, by when their nights are near.
pub fn due_key(rollout: Rollout) -> Moment {
  if rollout.needs_review { dusk.near_from(rollout.night) } else { no_review }
}

// The key for `reviews_not_put_off`, which is the same without those that await room.
pub fn not_put_off_key(rollout: Rollout) -> Moment {
  if rollout.awaits_room { no_review } else { due_key(rollout) }
}

// The key for `round`. No round has to reach a rollout whose review has already been asked for.
pub fn round_key(rollout: Rollout) -> (Int, Night) {
  (if rollout.needs_review { Int.max_value() } else { rollout.round }, rollout.night)
}

// A review is due once its night is near, so those that are due include past nights'.
pub fn due_times(state: State) -> store.Times<RolloutId> { state.rollouts.times(it => it.reviews) }

// Returns the reviews that have been asked for but aren't due yet, soonest first.
pub fn for_later_nights(state: State, includes_put_off: Bool, now: Moment) -> List<RolloutId> {
  if includes_put_off {
    state.rollouts.all_by(it => it.reviews.index).after(now).before(no_review).keys()
  } else {
    state.rollouts.all_by(it => it.reviews_not_put_off).after(now).before(no_review).keys()
  }
}

// Past nights' reviews go ahead of near ones, so only a few seconds' worth may be due at once.
const max_due = 10_000

// Returns the rollouts that the round is to reach next.
pub fn next_to_reach(state: State, now: Moment) -> List<RolloutId> {
  // The round before may not have ended, so the rollouts can be in several.
  var round = -1
  loop {
    behind = state.rollouts.all_by(it => it.round).from(round + 1).before(state.round)
    [first] = behind.limit(1).values() else break
    round = first.round
    for night in dusk.near_nights(now) {
      near = state.rollouts.all_with_key(it => it.round, (round, night))
      ids = near.limit(rollouts_per_part).keys()
      if not ids.is_empty() { return ids }
    }
  }

  if state.rollouts.all_by(it => it.reviews.index).through(now).count() > max_due { return [] }
  state.rollouts.all_by(it => it.round).before(state.round).limit(rollouts_per_part).keys()
}
