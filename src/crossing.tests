// Random rises, cancels and clock faults, all aimed at one crossing's night so that they meet.
import json
import random
import server/scenarios { Peers, becomes_true, kill, move_clock, start, wait }
import ./controllers { Controllers }
import ./scene {
  cancel, count_awaiting, engineer, put_plan, put_segments, roll_out, segment, set_minimum,
  set_up_crossing, with_server,
}

with scenarios, Peers = Controllers {}

type Action =
  | roll_out(profile: Text)
  | cancel(newer_rollouts: Int)
  | set_minimum(Int)
  | toggle_crossing
  | toggle_outage
  | toggle_fast_clock
  | save_plan
  | kill

fn draw(edit rng: random.Rng) -> Action {
  match rng.below(20) {
    0..=3 => :roll_out(["wrong", "right", "bright"][rng.below(3)])
    4..=9 => :cancel([0, 0, 1, 2][rng.below(4)])
    10..=14 => :set_minimum([30, 30, 38, 50, 85][rng.below(5)])
    15 => :toggle_crossing
    16 => :toggle_outage
    17 => :toggle_fast_clock
    18 => :save_plan
    else => :kill
  }
}

// A rollout's one push, as the service shows it.
data Push { id: Int, corrects: Int?, has_plan: Bool, status: Text, levels: List<Int> }

fn all_pushes() -> List<Push> {
  var pushes = List<Push>()
  listed = json.parse(engineer().get("/rollouts").body)
  for progress in listed.at("rollouts").items() {
    id = progress.at("id").int()
    reply = engineer().get("/rollouts/{id}/segments")
    count = reply.int_at("segments.0.switches.size")
    pushes.insert(0, Push {
      id,
      corrects: progress.at("corrects").opt_int(),
      has_plan: progress.at("plan").opt_text() is not none,
      status: reply.text_at("segments.0.status"),
      levels: List.filled_by(count, n => reply.int_at("segments.0.switches.{n}.level")),
    })
  }

  pushes
}

data Street {
  minimum: Int = 30,
  has_crossing: Bool = true,
  is_clock_fast: Bool = false,
  has_plan: Bool = false,
  cancels: Set<Int> = Set(),
}

fn Street.is_canceled(self, push: Push) -> Bool {
  @cancels.has(push.id) and push.status != "confirmed"
}

fn Street.raised(self, levels: [Int]) -> List<Int> {
  levels.map(level => if @has_crossing { max(level, @minimum) } else { level })
}

fn Street.is_safe(self, levels: [Int]) -> Bool { @raised(levels) == levels }

fn Street.act(edit self, action: Action) {
  before = all_pushes()
  match action {
    :roll_out(profile) => expect roll_out(["x"], profile: profile).status() == 201
    :cancel(newer) => {
      id = max(before.size - newer, 1)
      expect cancel(id).status() == 200
      @cancels.add(id)
    }
    :set_minimum(minimum) => {
      @minimum = minimum
      set_minimum("arterial", minimum)
    }
    :toggle_crossing => {
      @has_crossing = not @has_crossing
      expect put_segments([segment("x", @has_crossing)]).status() == 204
    }
    :toggle_outage => if Peers.offline.is_empty() {
      Peers.offline.add("x")
    } else {
      Peers.offline.clear()
    }
    :toggle_fast_clock => {
      @is_clock_fast = not @is_clock_fast
      move_clock(if @is_clock_fast { 96h } else { -96h })
    }
    :save_plan => {
      @has_plan = true
      expect put_plan("town", ["x"], last: "2027-03-01").status() == 200
    }
    :kill => {
      kill()
      start([])
    }
  }

  wait(6s)  // Plans are looked at every five seconds.
  expect count_awaiting() == 0
  if @is_clock_fast { return }

  after = all_pushes()
  @check_safe(after)
  @check_plan(before, after)
  @check_latest(before, after)
}

// Whatever corrections the action has led to, the last push to be sent has the latest schedule that
// isn't canceled, raised only as far as it has to be.
fn Street.check_latest(self, before: [Push], after: [Push]) {
  asked_for = after.filter(it => it.id <= before.size or it.corrects is none)
  wanted = asked_for.last_where(it => not @is_canceled(it)) else return
  sent = after.last_where(it => it.status is "pending" | "confirmed")
  expect sent?.levels == @raised(wanted.levels)
  if wanted.status == "withdrawn" { expect sent?.corrects == wanted.id }
}

// The plan rolls out once, as soon as all that an engineer has rolled out is canceled.
fn Street.check_plan(self, before: [Push], after: [Push]) {
  by_hand = after.filter(it => it.corrects is none and not it.has_plan)
  is_due = before.any(it => it.has_plan) or (@has_plan and by_hand.all(it => @is_canceled(it)))
  expect after.count(it => it.corrects is none and it.has_plan) == if is_due { 1 } else { 0 }
}

// The crossing is to end up safe, whether or not the pushes that were stopped have reached it.
fn Street.check_safe(self, pushes: [Push]) {
  if pushes.last() is some(last) { expect @is_safe(last.levels) }
  if pushes.last_where(it => it.status is "pending" | "confirmed") is some(last) {
    expect @is_safe(last.levels)
  }
}

// A test with generated inputs would get too few runs, so this one tries a fixed range of seeds.
test "whatever is done, and whatever the clock said then, the crossing gets what it should" {
  set_time_limit(10m)
  with_server(() => {
    set_up_crossing()
    var street = Street {}
    street.act(:toggle_outage)
    street.act(:roll_out("wrong"))
    var rng = random.new(each(0..150))
    for _ in 0..14 { street.act(draw(edit rng)) }
    if street.is_clock_fast { street.act(:toggle_fast_clock) }

    Peers.offline.clear()
    expect becomes_true(10m, () => all_pushes().all(it => it.status != "pending"))
    expect street.is_safe(controllers.levels("x"))
  })
}
