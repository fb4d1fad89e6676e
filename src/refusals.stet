// The refusals that several routes share.
import error
import ./state { Name }

pub fn no_room() -> error.Error {
  full = error.new(507, "the rest of memory is kept for corrections", code: "no_room")
  error.with_client_message(full, "there's no room for another rollout until past ones are deleted")
}

pub fn unknown_profile() -> error.Error {
  error.new(422, "that profile doesn't exist", "unknown_profile")
}

// Refuses a request because of one of its "segments".
pub fn of_segment(index: Int, code: error.Sentence, reason: error.Sentence) -> error.Error {
  error.with_field(error.new(422, reason, code), "segments[{index}]")
}

pub fn unknown_segment(index: Int) -> error.Error {
  of_segment(index, "unknown_segment", "that segment doesn't exist")
}

// Fails if an id comes twice in a request's "segments".
pub fn check_distinct(ids: [Name]) {
  var seen = Set<Name>()
  for index, id in ids {
    if seen.has(id) {
      fail of_segment(index, "repeated_segment", "that segment is listed twice")
    }

    seen.add(id)
  }
}
