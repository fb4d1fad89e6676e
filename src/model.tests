// Generated requests, outages and restarts, against a plain model of what the lamps should do.
import json
import server/access_test { Customer }
import server/request_search
import server/scenarios { Peers, kill, move_clock, power_loss, send_sigterm, start, wait }
import ./controllers { Controllers, let_pushes_arrive, levels_in_force }
import ./scene {
  cancel, count_awaiting, count_rollouts, engineer, midnight, nights_of, put_plan, put_segments,
  roll_out, segment, segments_with, set_minimum, set_up_city, set_up_town, until, with_server,
}

with scenarios, Peers = Controllers {}

type Street = elm | high
type Class = arterial | lane

table Minimum | level: Int {
  none_at_all | 0
  as_dark     | 40
  just_over   | 41
  bright      | 75
}

table Evening | date: Str    | weekday: Str {
  tonight     | "2027-03-01" | "mon"
  tomorrow    | "2027-03-02" | "tue"
  day_after   | "2027-03-03" | "wed"  // This becomes near at the first midnight.
  next_week   | "2027-03-08" | "mon"
}

table Look | levels: [Int] {
  saver    | [70, 40]
  bright   | [90]
}

type PlanName = town | city

// Without a street it has both, and `only_on` limits it to that evening's day of the week.
data Standing { look: Look, only: Street?, first: Evening, last: Evening?, only_on: Evening? }

fn streets(only: Street?) -> List<Street> {
  Street.all.filter(street => only is none or only == some(street))
}

fn ids(only: Street?) -> List<Text> { streets(only).map(street => Text(street.name)) }

// Returns its nights in March, by their day of the month.
fn Standing.nights(self) -> List<Int> {
  List.filled_by(31, index => index + 1).filter(day => {
    date = "2027-03-{day.zero_pad(2)}"
    weekday = ["sun", "mon", "tue", "wed", "thu", "fri", "sat"][day % 7]
    date >= @first.date
      and (@last is not some(last) or date <= last.date)
      and (@only_on is not some(evening) or weekday == evening.weekday)
  })
}

fn Standing.has(self, evening: Evening) -> Bool {
  @nights().any(day => evening.date == "2027-03-{day.zero_pad(2)}")
}

fn Standing.overlaps(self, other: Standing) -> Bool {
  streets(@only).any(street => streets(other.only).has(street))
    and @nights().any(day => other.nights().has(day))
}

type Age = Int where 0 <= it <= 3  // how many newer rollouts there are

type Action =
  | set_minimum(Class, Minimum)
  | put_segment(Street, Class, has_crossing: Bool)
  | roll_out(Evening, Street?)  // to both, if it names none
  | cancel(Age)
  | put_plan(PlanName, Standing)
  | delete_plan(PlanName)
  | toggle_outage(Street)
  | reach_midnight
  | kill
  | power_loss
  | sigterm

type Actions = List<Action> where it.size <= 12

// Who has given a lamp a schedule that counts for plans.
type Source = a_plan | by_hand(rollout: Int)

// It begins as `set_up_town` leaves it, with a second class.
data City {
  minimums: Map<Class, Int> = Map.of_pairs([(Class.arterial, 60), (Class.lane, 0)]),
  crossings: Map<Street, Class?> = Map.of_pairs([(Street.high, some(Class.arterial))]),
  lamps: Map<(Evening, Street), List<Int>> = Map(),
  sources: Map<(Evening, Street), List<Source>> = Map(),
  canceled: List<(Int, Text)> = [],
  plans: Map<PlanName, Standing> = Map(),
  near: List<Evening> = [:tonight, :tomorrow],
  planned_by_plans: Int = 0,
}

fn City.floor(self, street: Street) -> Int {
  if @crossings.get(street) is some(some(class)) { @minimums[class] } else { 0 }
}

fn City.act(edit self, action: Action) {
  match action {
    :set_minimum(class, minimum) => {
      set_minimum(class.name, minimum.level)
      @minimums[class] = minimum.level
    }
    :put_segment(street, class, has_crossing) => {
      expect put_segments([segment(street.name, has_crossing, class.name)]).status() == 204
      @crossings[street] = if has_crossing { class } else { none }
    }
    :roll_out(evening, only) => {
      reply = roll_out(ids(only), evening.date)
      expect reply.status() == 201
      for street in streets(only) {
        @lamps[(evening, street)] = [70, 40]
        @sources.get_or_insert((evening, street), []).push(:by_hand(reply.int_at("id")))
      }
    }
    :cancel(age) => @cancel(max(count_rollouts() - age, 1))
    :put_plan(name, plan) => {
      last = plan.last.map(evening => Text(evening.date))
      days = plan.only_on.map(evening => List.filled(1, Text(evening.weekday)))
      reply = put_plan(name.name, ids(plan.only), plan.first.date, last, days, plan.look.name)
      if plan.nights().is_empty() {
        expect reply.status() == 422
      } else if @plans.any((other_name, other) => other_name != name and plan.overlaps(other)) {
        expect reply.status() == 409
      } else {
        expect reply.status() == 200
        @plans[name] = plan
      }
    }
    :delete_plan(name) => {
      status = if @plans.swap_remove(name) is none { 404 } else { 204 }
      expect engineer().delete("/plans/{name.name}").status() == status
    }
    :toggle_outage(street) => {
      if Peers.offline.has(street.name) {
        _ = Peers.offline.swap_remove(street.name)
      } else {
        Peers.offline.add(street.name)
      }
    }
    :reach_midnight => {
      move_clock(max(until(midnight), 0s))
      @near.push_unique(:day_after)
    }
    :kill => {
      kill()
      start([])
    }
    :power_loss => {
      power_loss()
      start([])
    }
    :sigterm => {
      send_sigterm()
      start([])
    }
  }

  for _, plan in @plans {
    for evening in @near.filter(it => plan.has(it)) {
      for street in streets(plan.only) {
        edit sources = @sources.get_or_insert((evening, street), [])
        if not sources.is_empty() { continue }
        sources.push(:a_plan)
        @lamps[(evening, street)] = copy plan.look.levels
        @planned_by_plans += 1
      }
    }
  }

  for (evening, street) in @lamps.keys() {
    floor = @floor(street)
    for edit level in @lamps[(evening, street)] { level = max(level, floor) }
  }
}

fn City.cancel(edit self, id: Int) {
  pending = segments_with(id, "pending")
  reply = cancel(id)
  expect reply.int_at("pending") == 0
  let_pushes_arrive()

  evening = Evening.all.first_where(it => it.date == reply.text_at("night")) else panic("it's one")
  canceled = pending.filter(it => not segments_with(id, "confirmed").has(it))
  @canceled.extend(canceled.map(name => (id, name)))
  for name in canceled + segments_with(id, "withdrawn") {
    lamp = (evening, Street.from_name(name) else panic("it's a street"))
    @sources[lamp].retain(source => source != :by_hand(id))
    _ = @lamps.swap_remove(lamp)  // It has to be safe, and crossing.tests checks what it gets.
  }
}

// Checks that every plan's near nights are scheduled, and that the plans have repeated nothing.
fn City.check_plans(self) {
  for name, plan in @plans {
    nights = @near.filter(evening => plan.has(evening))
    expect nights_of(name.name) == nights.map(it => "{it.date} {streets(plan.only).size} 0 0")
  }

  listed = json.parse(engineer().get("/rollouts?limit=1000").body)
  var planned = 0
  for progress in listed.at("rollouts").items() {
    if progress.at("plan").opt_text() is not none and progress.at("corrects").opt_int() is none {
      planned += progress.at("planned").int()
    }
  }

  expect planned == @planned_by_plans
}

// Returns the rollout and the segment of each push that the service says has this status.
fn pushes_that_are(status: Str) -> List<(Int, Text)> {
  rollouts = List.filled_by(count_rollouts(), index => index + 1)
  rollouts.flat_map(id => segments_with(id, status).map(name => (id, name)))
}

fn pushes_since(count: Int) -> List<(Int, Text)> {
  Peers.arrivals[count..].map(it => (it.message.rollout, Text(it.message.segment))).sorted()
}

test "the lamps end up as a plain model says, and a restart pushes exactly what's pending" (
  actions: Actions,
) {
  set_time_limit(10m)
  with_server(() => {
    set_up_town()
    set_minimum("lane", 0)
    var city = City {}
    city.act(:toggle_outage(:high))
    city.act(:roll_out(:tonight, none))

    for action in actions {
      confirmed = pushes_that_are("confirmed")
      before = Peers.arrivals.size
      city.act(action)
      let_pushes_arrive()
      since = Peers.arrivals.size
      wait(2s)

      expect count_awaiting() == 0
      if not city.plans.is_empty() { wait(4s) }  // Plans are looked at every five seconds.
      city.check_plans()
      expect pushes_that_are("canceled") == city.canceled.sorted()
      expect pushes_since(since).all(push => not city.canceled.has(push))
      expect pushes_since(before).all(push => not confirmed.has(push))
      for arrival in Peers.arrivals[since..] {
        floor = city.floor(Street.from_name(arrival.message.segment) else panic("it's a street"))
        expect arrival.message.switches.all(switch => switch.level >= floor)
      }
    }

    Peers.offline.extend(["elm", "high"])
    let_pushes_arrive()
    pending = pushes_that_are("pending")
    kill()
    let_pushes_arrive()
    Peers.offline.clear()
    before = Peers.arrivals.size
    start([])
    wait(3m)
    expect pushes_since(before) == pending and pushes_that_are("pending").is_empty()

    for (evening, street), levels in city.lamps {
      expect levels_in_force(Peers.arrivals[..], street.name, evening.date) == levels
    }

    // Every lamp is safe, whether the pushes that weren't confirmed reached it or not.
    confirmed = pushes_that_are("confirmed")
    surely_arrived =
      Peers.arrivals.filter(it => confirmed.has((it.message.rollout, it.message.segment)))
    for (evening, street) in city.sources.keys() {
      for arrivals in [Peers.arrivals[..], surely_arrived[..]] {
        expect levels_in_force(arrivals, street.name, evening.date)
          .all(it => it >= city.floor(street))
      }
    }
  })
}

test "no request breaks a rule or gets a 500" (seed: request_search.Seed) {
  set_time_limit(10m)
  request_search.run(with_server, seed, _ => {
    set_up_city()
    _ = roll_out(["elm", "high"])
    _ = roll_out(["oak"], night: "2027-02-01")
    _ = put_plan("town", ["elm", "oak"], days: ["mon", "sat"])
    Customer { people: [engineer()] }
  })
}
