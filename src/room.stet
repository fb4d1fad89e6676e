// The store is full at three quarters of the memory limit. Half of that is kept for correcting near
// nights, and engineers' rollouts and later nights' corrections share the other half.
import error
import runtime
import semaphore
import tasks
import server/http { Request, Response, SignedIn }
import server/saved_state
import ./state { database, State }

pub data Usage { used: Int, limit: Int }

pub port Memory {
  usage() readonly -> Usage?
}

data ThisProcess {}

ThisProcess is Memory {
  fn usage(self) -> Usage? {
    Usage { used: try runtime.read(:memory_long_lived), limit: try runtime.read(:memory_limit) }
  }
}

default Memory = ThisProcess {}

// A held push grows by less than this if it gets its job back, which can't wait for room.
const bytes_per_release = 100

// Returns whether there's any room apart from what's kept.
pub fn is_spare() -> Bool {
  usage = Memory.usage() else return true
  usage.used + database.state().held.size() * bytes_per_release < usage.limit / 8 * 3
}

pub locked port Turn = semaphore.Semaphore

pub fn one_at_a_time() -> semaphore.Semaphore { semaphore.Semaphore.new(1) }

// Runs a change that may not use the kept room, and tells it whether there's any other. A change
// can't read memory itself, so they take turns, or many could count on the same room.
pub fn for_change<R: Owned>(change: fn(Bool) -> R fails error.Error) -> R {
  semaphore.with_permit(Turn, () => change(is_spare())) catch tasks.CancelReason(_) {
    fail error.unavailable("it ended while waiting for other changes")
  }
}

// Makes a write that has to work when the store is full. If there's no room to keep the request's
// idempotency key, that's ignored, so the change has to be safe to repeat.
pub inline fn write_when_full(
  request: Request,
  caller: SignedIn<Text>,
  change: saved_state.Edit<State, Response>,
) -> Response {
  database.write(request, caller, change) catch error.Error { status: 429 | 507, .. } {
    database.change(caller, change)
  }
}
