// The background loops that ask for reviews (reviews.stet) and make them (corrections.stet). Each
// review is a change of its own.
import logging
import tasks
import server/jobs
import server/rules
import server/store
import ./corrections
import ./nightly
import ./reviews
import ./room
import ./state { database }

// Takes each round through the rollouts.
pub fn run_rounds() {
  while not tasks.is_canceled() {
    advance_round() catch e {
      logging.warn("couldn't ask for reviews", [("reason", "{e}")])
      if tasks.sleep(1s) is not :woke { return }
    }
  }
}

fn advance_round() {
  // Nothing says when the clock is set back, so it keeps looking.
  if reviews.has_clock_gone_back(database.state(), Clock.now()) {
    database.change(rules.no_caller(), (state, tx) => {
      tx.allow_when_full()
      if reviews.has_clock_gone_back(state, tx.now) { reviews.begin_round(edit state) }
    })
  }

  round = database.state().round
  ids = reviews.next_to_reach(database.state(), Clock.now())
  if ids.is_empty() {
    _ = store.on_sync.wait_until(1s, () => database.state().round != round)
  } else {
    database.change(rules.no_caller(), (state, tx) => {
      tx.allow_when_full()
      reviews.reach(edit state, ids, tx.now)
    })
  }
}

pub fn run_near_and_past() {
  jobs.when_due(database, reviews.due_times, corrections.review_near_or_past)
}

// Reviews the later nights, soonest first. Nothing says when there's room again, so it keeps
// looking.
pub fn run_later() {
  // Without room, it goes back to those that it has put off only on request, or after a failure.
  var rechecks_made: Int? = none
  loop {
    requested = database.state().rechecks_requested
    includes_put_off = room.is_spare() or rechecks_made != requested
    ids = reviews.for_later_nights(database.state(), includes_put_off, Clock.now())
    rechecks_made = requested

    // A plan's near night has no other room, and these can still use the kept room in their turn.
    if not ids.is_empty() { nightly.roll_out_waiting() }

    for id in ids {
      room.for_change(has_room => {
        database.change(
          rules.no_caller(),
          (state, tx) => corrections.review_later(edit state, edit tx, id, has_room),
        )
      }) catch e {
        logging.warn("couldn't review a later night", [("rollout", "{id}"), ("reason", "{e}")])
        rechecks_made = none
        if tasks.sleep(1s) is not :woke { return }
      }
    }

    if tasks.sleep(1s) is not :woke { return }
  }
}
