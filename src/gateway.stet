// The client for the gateway, through which every segment's controller is reached.
import error
import json { Json }
import settings
import web
import ./dusk { Night }
import ./schedule { Switch }
import ./state { Name, RolloutId }

// What a controller is sent, and what it sends back to confirm. Pushes can arrive late or twice, so
// of those for one night, the controller follows the one with the highest revision.
pub data Message is Json {
  rollout: RolloutId,
  segment: Name,
  night: Night,
  revision: Int,
  switches: List<Switch>,
}

// This is a little shorter than the time for which a shutdown waits for the pushes under way.
const timeout = 8s

// `spacing` is the shortest time between two requests that keeps to the gateway's limit.
pub type Gateway { api: web.Client, pub readonly spacing: Duration } where 1ms <= spacing <= 1m

pub fn from_settings() -> Gateway {
  api = web.from_env(url: "GATEWAY_URL", bearer: "GATEWAY_TOKEN")
  per_minute = settings.int("GATEWAY_REQUESTS_PER_MINUTE", 1, 60_000) else 600
  Gateway { api: web.Client { ..api, timeout }, spacing: 1m / per_minute }
}

// Returns how many pushes have to be under way to use every turn, even if they all time out.
pub fn Gateway.pushes_at_once(self) -> Int { min(timeout / @spacing + 2, 256) }

// Returns how long the gateway wants to be left alone, if that's why a push failed.
pub fn requested_pause(failure: error.Error) -> Duration? {
  if failure.code == "429" { max(failure.wait(), 1s) } else { none }
}

// Makes one request, and fails unless the controller confirms this very message.
pub fn Gateway.push(self, message: Message) {
  claim if succeeds {
    any web.Response.parse_json<Message>(_) returned received { received == message }
  }

  call = web.Request {
    method: "PUT",
    body: :json(json.encode(message)),
    max_body: 65_536,
    truncate_body: true,  // Otherwise a 429 whose body is long or broken loses its Retry-After.
  }

  response = @api.request("/segments/{message.segment}/schedule", call)
  if response.parse_json<Message>() != message {
    fail error.other("the controller confirmed something other than what it was sent")
  }
}
