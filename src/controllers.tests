// A fake of the gateway and the controllers behind it.
import json
import server/scenarios { FakeResponse, PeerRequest, Peers, wait }
import ./gateway { Message }

with scenarios, Peers = Controllers {}

pub data Arrival { message: Message, at: Moment }

pub shared type Controllers {
  pub arrivals: List<Arrival> = [],
  pub offline: Set<Text> = Set(),   // The gateway responds with 502 for these segments.
  pub garbling: Set<Text> = Set(),  // These get a level wrong, and confirm that.
  pub stalling: Set<Text> = Set(),  // These don't respond in time.
  pub busy_until: Moment = Moment.epoch(),
  pub delay_ms: Int = 0,  // how long a push that has arrived waits for a confirmation or a 502
}

pub Controllers is Peers {
  fn respond(edit self, request: PeerRequest) -> FakeResponse {
    message = json.decode<Message>(request.body) catch _ { panic("a push is a Message") }
    expect request.route == ["PUT", "segments", message.segment, "schedule"]
    @arrivals.push(Arrival { message, at: request.at })

    if request.at < @busy_until {
      seconds = (@busy_until - request.at).ms().ceil_div(1000)
      return FakeResponse { status: 429, headers: [("retry-after", "{seconds}")] }
    }

    if @stalling.has(message.segment) { return FakeResponse { status: 504, delay_ms: 30_000 } }
    if @offline.has(message.segment) { return FakeResponse { status: 502, delay_ms: @delay_ms } }
    if @garbling.has(message.segment) {
      return FakeResponse { body: request.body.replace(`"level":70`, `"level":7`) }
    }

    FakeResponse { body: request.body, delay_ms: @delay_ms }
  }
}

pub fn segments_of(arrivals: [Arrival]) -> List<Text> {
  arrivals.map(arrival => Text(arrival.message.segment)).sorted()
}

// Returns whether no `period` had more than `limit` requests.
pub fn keeps_to(arrivals: [Arrival], limit: Int, period: Duration) -> Bool {
  every i in limit..arrivals.size { arrivals[i].at - arrivals[i - limit].at >= period }
}

// Returns the levels that a segment's controller would follow in a night, given these arrivals.
pub fn levels_in_force(arrivals: [Arrival], id: Str, night: Str) -> List<Int> {
  messages = arrivals.map(it => it.message).filter(it => it.segment == id and "{it.night}" == night)
  latest = messages.max_by(it => it.revision) else return []
  latest.switches.map(switch => Int(switch.level))
}

// Returns the levels that it follows now. The night is written as it is for `roll_out`.
pub fn levels(id: Str, night: Str = "2027-03-01") -> List<Int> {
  levels_in_force(Peers.arrivals, id, night)
}

// Waits for any push that has begun to reach its controller, and be answered.
pub fn let_pushes_arrive() { wait(20ms) }

// The same after a simulation, which may have held up a call for much longer.
pub fn let_delayed_pushes_arrive() { wait(31s) }

// Mends the controllers that are offline, and forgets every push that has begun so far.
pub fn mend_and_forget() {
  let_pushes_arrive()
  Peers.offline.clear()
  Peers.arrivals.clear()
}
