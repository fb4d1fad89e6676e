// The client for the gateway, through which every segment's controller is reached.
import error
import json { Json }
import web
import ./dusk { Night }
import ./schedule { Switch }
import ./state { Name, RolloutId }

// What a controller is sent, and what it sends back to confirm. Pushes can arrive late or twice, so
// of those for one night, the controller follows the one with the highest revision.
pub data Message is Json {
  rollout: RolloutId,
  segment: Name,
  night: Night,
  revision: Int,
  switches: List<Switch>,
}

pub type Gateway { api: web.Client }

pub fn from_settings() -> Gateway {
  Gateway { api: web.from_env(url: "GATEWAY_URL", bearer: "GATEWAY_TOKEN") }
}

// Makes one request, and fails unless the controller confirms this very message.
pub fn Gateway.push(self, message: Message) {
  claim if succeeds {
    any web.Response.parse_json<Message>(_) returned received { received == message }
  }

  call = web.Request { method: "PUT", body: :json(json.encode(message)), max_body: 65_536 }
  response = @api.request("/segments/{message.segment}/schedule", call)
  if response.parse_json<Message>() != message {
    fail error.other("the controller confirmed something other than what it was sent")
  }
}
