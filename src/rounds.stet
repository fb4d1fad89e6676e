// Takes each round (reviews.stet) through the rollouts, in the background.
import logging
import tasks
import server/rules
import server/store
import ./reviews
import ./state { database }

pub fn run() {
  while not tasks.is_canceled() {
    advance() catch e {
      logging.warn("couldn't ask for reviews", [("reason", "{e}")])
      if tasks.sleep(1s) is not :woke { return }
    }
  }
}

fn advance() {
  // Nothing says when the clock is set back, so it keeps looking.
  if reviews.has_clock_gone_back(database.state(), Clock.now()) {
    database.change(rules.no_caller(), (state, tx) => {
      tx.allow_when_full()
      if reviews.has_clock_gone_back(state, tx.now) { reviews.begin_round(edit state) }
    })
  }

  round = database.state().round
  ids = reviews.next_to_reach(database.state(), Clock.now())
  if ids.is_empty() {
    _ = store.on_sync.wait_until(1s, () => database.state().round != round)
  } else {
    database.change(rules.no_caller(), (state, tx) => {
      tx.allow_when_full()
      reviews.reach(edit state, ids, tx.now)
    })
  }
}
