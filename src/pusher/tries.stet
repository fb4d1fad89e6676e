// One try of a push: deciding whether to send it, and sending it.
part of pusher

// How a try ends its job, without a confirmation.
type Skip = not_pending | too_dark | belongs_in(Stage)
type Answer = confirmed | skipped(Skip)

type Action = send(Message) | skip(Skip)

// Decides what a segment needs now. Its floor may have risen, or its night moved on, since its job
// was added.
fn action_for(state: State, target: Target, queue: Stage, now: Moment) -> Action {
  spec planned = state.pushes.row((target.rollout, target.segment))
  claim (result is not :skip(:not_pending))
    == (planned?.status == some(:pending)
      and state.rollouts.row(target.rollout)?.is_canceled != some(true))
  claim if result is not :skip(:not_pending) {
    planned is some(push)
      and state.segments.row(target.segment) is some(segment)
      and (result is :skip(:too_dark)) != state.is_safe(segment, push.schedule)
  }

  claim if result is :skip(:belongs_in(stage)) {
    planned is some(push) and stage == dusk.stage(push.night, now) and stage != queue
  }

  claim if result is :send(message) {
    message.rollout == target.rollout
      and message.segment == target.segment
      and state.rollouts.row(target.rollout)?.revision == some(message.revision)
      and planned is some(push)
      and dusk.stage(push.night, now) == queue
      and message.night == push.night
      and message.switches == push.schedule.switches
  }

  push = state.pushes.get((target.rollout, target.segment)) else return :skip(:not_pending)
  if not state.is_pending((target.rollout, target.segment)) { return :skip(:not_pending) }

  segment = state.segments.get(target.segment) else panic("a push's segment exists")
  if push.schedule.dims_below(state.floor_of(segment)) { return :skip(:too_dark) }

  stage = dusk.stage(push.night, now)
  if stage != queue { return :skip(:belongs_in(stage)) }

  rollout = state.rollouts.get(target.rollout) else panic("a push's rollout exists")
  :send(Message {
    rollout: target.rollout,
    segment: target.segment,
    night: push.night,
    revision: rollout.revision,
    switches: push.schedule.switches,
  })
}

// Makes one try. If this fails, the job is tried again.
fn push(target: Target, queue: Stage) -> Answer {
  claim before Gateway.push(_, _) { wait_for_turn(queue) returned true }
  claim before Gateway.push(_, sent) {
    last action_for(_, target, queue, _) returned :send(chosen) and chosen == sent
  }

  // A floor can rise or a cancel come during the wait, so a decision from before it won't do.
  claim after wait_for_turn returned true { action_for called }

  claim Gateway.push.calls.size <= 1
  claim (succeeds and result is :confirmed) == (Gateway.push returned _)

  // Returning ends the job, so a push that has to stay in its queue fails.
  claim if succeeds and result is :skipped(why) {
    last action_for(_, target, queue, _) returned :skip(chosen) and chosen == why
  }

  // A push that's skipped needs no turn. The wait may be long, so the rest decide after it.
  if action_for(database.state(), target, queue, Clock.now()) is :skip(why) { return :skipped(why) }
  moves = Tries.count_moves(target.rollout)
  if not wait_for_turn(queue) { fail error.other("it had no turn before the shutdown") }
  message = match action_for(database.state(), target, queue, Clock.now()) {
    :send(message) => message
    :skip(why) => return :skipped(why)
  }

  // Nothing may wait between that decision and this.
  key = (target.rollout, target.segment)
  if queue is :later {
    // The clock can be set back after a move, and then the night looks later again.
    if Tries.count_moves(target.rollout) != moves { fail error.other("its job has been moved") }
    Tries.add_sent(key)
  }

  fields: List<(LogLine, LogLine)> = [
    ("rollout", "{target.rollout}"),
    ("segment", "{target.segment}"),
  ]
  with Log = logging.ExtraFields { fields } {
    logging.info("push")
    settings.Given<Gateway>.get().push(message) catch e {
      Tries.remove_sent(key)
      logging.warn("unconfirmed", [("reason", "{e}")])
      if gateway.requested_pause(e) is some(pause) { GatewayLimit.pause(pause) }
      fail e
    }

    logging.info("confirmed")
  }

  :confirmed
}
