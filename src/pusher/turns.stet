// Shares the gateway's limit among the queues, a turn at a time.
part of pusher

locked port GatewayLimit = rate_limit.Limiter

// The limiter has two lines, and near nights have the first. These are the places in the second.
shared port LaterPlaces = semaphore.Semaphore
shared port PastPlaces = semaphore.Semaphore

// The limiter gives its line of follow-ups eight turns in nine. The other line is served in order,
// so later and past nights share it as they do its places.
fn wait_in_line(queue: Stage) {
  claim if succeeds { rate_limit.wait_for_turn returned _ }

  match queue {
    :near => rate_limit.wait_for_turn(GatewayLimit, is_follow_up: true)
    :later => semaphore.with_permit(LaterPlaces, () => rate_limit.wait_for_turn(GatewayLimit))
    :over => semaphore.with_permit(PastPlaces, () => rate_limit.wait_for_turn(GatewayLimit))
  }
}

// Returns whether a push may begin now. None does after SIGTERM, since the shutdown could cut it
// off before its confirmation was recorded.
fn wait_for_turn(queue: Stage) -> Bool {
  claim if result { rate_limit.wait_for_turn returned _ }

  (has_turn, _) = tasks.race(
    () => {
      wait_in_line(queue) catch _ { return false }
      true
    },
    () => Signal.wait_for_term(),
  )

  has_turn and not http.is_stopping()
}
