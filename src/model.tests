// Generated requests, outages and restarts, against a plain model of what the lamps should do.
import server/access_test { Customer }
import server/request_search
import server/scenarios {
  Peers, checkpoint, kill, move_clock, power_loss, send_sigterm, start, wait,
}
import ./controllers { Controllers, levels_in_force }
import ./scene {
  engineer, midnight, put_segments, roll_out, segment, segments_with, set_minimum, set_up_city,
  with_server,
}

with scenarios, Peers = Controllers {}

type Street = elm | high
type Class = arterial | lane

table Minimum | level: Int {
  none_at_all | 0
  as_dark     | 40
  just_over   | 41
  bright      | 75
}

table Evening | date: Str {
  tonight     | "2027-03-01"
  tomorrow    | "2027-03-02"
  day_after   | "2027-03-03"  // This becomes near at the first midnight.
  next_week   | "2027-03-08"
}

type Action =
  | set_minimum(Class, Minimum)
  | put_segment(Street, Class, has_crossing: Bool)
  | roll_out(Evening, Street?)  // to both, if it names none
  | toggle_outage(Street)
  | reach_midnight
  | kill
  | power_loss
  | sigterm

type Actions = List<Action> where it.size <= 12

// It begins as `set_up_city` leaves it, with a second class.
data City {
  minimums: Map<Class, Int> = Map.of_pairs([(Class.arterial, 60), (Class.lane, 0)]),
  crossings: Map<Street, Class?> = Map.of_pairs([(Street.high, some(Class.arterial))]),
  lamps: Map<(Evening, Street), List<Int>> = Map(),
}

fn City.floor(self, street: Street) -> Int {
  if @crossings.get(street) is some(some(class)) { @minimums[class] } else { 0 }
}

fn City.act(edit self, action: Action) {
  match action {
    :set_minimum(class, minimum) => {
      set_minimum(class.name, minimum.level)
      @minimums[class] = minimum.level
    }
    :put_segment(street, class, has_crossing) => {
      expect put_segments([segment(street.name, has_crossing, class.name)]).status() == 204
      @crossings[street] = if has_crossing { class } else { none }
    }
    :roll_out(evening, only) => {
      streets = Street.all.filter(street => only is none or only == some(street))
      expect roll_out(streets.map(street => Text(street.name)), evening.date).status() == 201
      for street in streets { @lamps[(evening, street)] = [70, 40] }
    }
    :toggle_outage(street) => {
      if Peers.offline.has(street.name) {
        _ = Peers.offline.swap_remove(street.name)
      } else {
        Peers.offline.add(street.name)
      }
    }
    :reach_midnight => move_clock(max(midnight - Moment.from_ms(checkpoint().at), 0s))
    :kill => {
      kill()
      start([])
    }
    :power_loss => {
      power_loss()
      start([])
    }
    :sigterm => {
      send_sigterm()
      start([])
    }
  }

  for (evening, street) in @lamps.keys() {
    floor = @floor(street)
    for edit level in @lamps[(evening, street)] { level = max(level, floor) }
  }
}

// Returns the rollout and the segment of each push that the service says has this status.
fn pushes_that_are(status: Str) -> List<(Int, Text)> {
  rollouts = List.filled_by(engineer().get("/rollouts").int_at("rollouts.size"), index => index + 1)
  rollouts.flat_map(id => segments_with(id, status).map(name => (id, name)))
}

fn pushes_since(count: Int) -> List<(Int, Text)> {
  Peers.arrivals[count..].map(it => (it.message.rollout, Text(it.message.segment))).sorted()
}

test "the lamps end up as a plain model says, and a restart pushes exactly what's pending" (
  actions: Actions,
) {
  set_time_limit(10m)
  with_server(() => {
    set_up_city()
    set_minimum("lane", 0)
    var city = City {}
    city.act(:toggle_outage(:high))
    city.act(:roll_out(:tonight, none))

    for action in actions {
      confirmed = pushes_that_are("confirmed")
      before = Peers.arrivals.size
      city.act(action)
      wait(20ms)  // A push that began before the action arrives in this time.
      since = Peers.arrivals.size
      wait(2s)

      expect engineer().get("/rollouts").int_at("awaiting_correction") == 0
      expect pushes_since(before).all(push => not confirmed.has(push))
      for arrival in Peers.arrivals[since..] {
        floor = city.floor(Street.from_name(arrival.message.segment) else panic("it's a street"))
        expect arrival.message.switches.all(switch => switch.level >= floor)
      }
    }

    Peers.offline.extend(["elm", "high"])
    wait(20ms)
    pending = pushes_that_are("pending")
    kill()
    wait(20ms)
    Peers.offline.clear()
    before = Peers.arrivals.size
    start([])
    wait(3m)
    expect pushes_since(before) == pending and pushes_that_are("pending").is_empty()

    for (evening, street), levels in city.lamps {
      expect levels_in_force(Peers.arrivals[..], street.name, evening.date) == levels
    }
  })
}

test "no request breaks a rule or gets a 500" (seed: request_search.Seed) {
  set_time_limit(10m)
  request_search.run(with_server, seed, _ => {
    set_up_city()
    _ = roll_out(["elm", "high"])
    _ = roll_out(["oak"], night: "2027-02-01")
    Customer { people: [engineer()] }
  })
}
