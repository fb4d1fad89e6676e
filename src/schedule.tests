const seven_pm = Moment.epoch() + 19h

fn step(minutes_after_dusk: MinutesAfterDusk, level: Level) -> Step {
  Step { minutes_after_dusk, level }
}

test "each step is timed from dusk" {
  expect Schedule.from_steps([step(120, 70), step(300, 40)], seven_pm, 0).switches
    == [Switch { at: seven_pm + 2h, level: 70 }, Switch { at: seven_pm + 5h, level: 40 }]
}

test "a floor raises only the steps that are below it" {
  schedule = Schedule.from_steps([step(0, 70), step(1, 50), step(2, 49), step(3, 0)], seven_pm, 50)
  expect schedule.switches.map(switch => switch.level) == [70, 50, 50, 50]
}

test "steps can't be empty, tied or out of order" {
  expect Steps.of([]) is none
  expect Steps.of([step(60, 70), step(60, 40)]) is none
  expect Steps.of([step(120, 70), step(60, 40)]) is none
}
