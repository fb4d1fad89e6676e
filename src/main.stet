// Rolls out dimming profiles to street segments. NOTES.md has the rules that must always hold.
import client
import cores
import settings
import system
import server/auth
import server/config
import server/http
import server/jobs
import server/saved_state
import ./canceling
import ./classes
import ./corrections
import ./deleting
import ./gateway
import ./nightly
import ./plans
import ./profiles
import ./pusher
import ./reviewer
import ./rollouts
import ./room
import ./segments
import ./starting
import ./state { database }

// A job is added only along with its push, or in place of another, and nothing but a job pushes.
claim never uses jobs.Queue.add except [pusher.add_job]

claim never uses pusher.add_job except [
  pusher.enqueue,
  pusher.save,
  pusher.move_ahead,
  pusher.release,
]

claim never uses pusher.hold except [pusher.save]
claim never uses pusher.enqueue except [starting.start]
claim never uses gateway.Gateway.push except [pusher.push]

// Only a near night's review adds a rollout without asking for room.
claim never uses starting.start except [rollouts.create, nightly.roll_out_next, corrections.review]

claim never uses corrections.review except [
  corrections.review_near_or_past,
  corrections.review_later,
]

// A write with an idempotency key needs room, so it suits only the routes that do anyway.
claim never uses saved_state.Database.write except [
  rollouts.create,
  plans.put,
  profiles.put,
  room.write_when_full,
]

// Only an engineer cancels a rollout.
claim never uses canceling.cancel_unconfirmed except [rollouts.cancel]

// A rollout is deleted only by hand, or once it has expired.
claim never uses deleting.remove_part except [rollouts.delete, nightly.clear_part]
claim never uses deleting.remove_pushes except [deleting.remove_part]

// Jobs are removed only where it's proved that they're replaced, or their rollout or push is gone.
claim never uses jobs.Queue.remove_for except [pusher.remove_all_jobs]
claim never uses jobs.Queue.cancel except [pusher.move_ahead, pusher.remove_some_jobs]
claim never uses pusher.remove_some_jobs except [deleting.remove_pushes]

// This would start a job's waits afresh, unless it keeps track of them itself.
claim never uses jobs.again_in except [pusher.try_job]

// A segment is marked as confirmed only where its job's answer is saved.
claim never uses state.Push.confirm except [pusher.record]
claim never uses pusher.record except [pusher.save]
claim never uses pusher.save except [pusher.run]

fn add_routes(edit router: http.Router<Text>) {
  claim before http.Router.adds(_, route, _) {
    route.entry is :credential or route.text == "GET /healthz"
  }

  classes.add_routes(edit router)
  profiles.add_routes(edit router)
  segments.add_routes(edit router)
  rollouts.add_routes(edit router)
  plans.add_routes(edit router)
  router.background(() => pusher.run())
  router.background(() => reviewer.run_rounds())
  router.background(() => reviewer.run_near_and_past())
  router.background(() => reviewer.run_later())
  router.background(() => nightly.run())
  router.background(() => nightly.clear_up())
  router.health("/healthz", () => true)
}

pub fn main() {
  system.private_file_modes()  // so that this machine's other users can't read what it saves
  host = settings.host("HOST") else "127.0.0.1"
  port = settings.port("PORT") else 8080
  engineers = config.tokens_from_env("ENGINEER_TOKENS")
  controllers = gateway.from_settings()
  http_config = http.Config { max_body: 65_536 }

  // Check the settings first, since opening the data may upgrade it, and that can't be undone.
  http_config.validate(host)
  with saved_state.Store = database.open(),
      settings.Given = settings.give(controllers),
      room.Turn = room.one_at_a_time() {
    cores.each(config.core_count(port), _ => {
      with Http = client.new_pool() {
        http.serve(
          host,
          port,
          http_config,
          request => auth.by_token(request.bearer(), engineers),
          http.coded_errors,
          add_routes,
          store: database.upkeep(),
        )
      }
    })
  }
}
