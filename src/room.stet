// The store is full at three quarters of the memory limit. Half of that is kept for correcting near
// nights, and engineers' rollouts and later nights' corrections share the other half.
import error
import runtime
import semaphore
import tasks

pub data Usage { used: Int, limit: Int }

pub port Memory {
  usage() readonly -> Usage?
}

data ThisProcess {}

ThisProcess is Memory {
  fn usage(self) -> Usage? {
    Usage { used: try runtime.read(:memory_long_lived), limit: try runtime.read(:memory_limit) }
  }
}

default Memory = ThisProcess {}

// Returns whether memory is short of the room that's kept.
pub fn is_spare() -> Bool {
  usage = Memory.usage() else return true
  usage.used < usage.limit / 8 * 3
}

pub locked port Turn = semaphore.Semaphore

pub fn one_at_a_time() -> semaphore.Semaphore { semaphore.Semaphore.new(1) }

// Runs a change that may not use the kept room, and tells it whether there's any other. A change
// can't read memory itself, so they take turns, or many could count on the same room.
pub fn for_change<R: Owned>(change: fn(Bool) -> R fails error.Error) -> R {
  semaphore.with_permit(Turn, () => change(is_spare())) catch tasks.CancelReason(_) {
    fail error.unavailable("it ended while waiting for other changes")
  }
}
