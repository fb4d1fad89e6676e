// Turns a profile's steps into a schedule, which is one night's switching times and levels.
import json { Json }
import server/store

// A percentage of a lamp's full output.
pub type Level = Int where 0 <= it <= 100

pub type MinutesAfterDusk = Int where 0 <= it < 24 * 60
pub data Step is Json { minutes_after_dusk: MinutesAfterDusk, level: Level }

pub type Steps = List<Step>
  where 1 <= it.size <= 48 and is_in_order(it),
    "must be 1 to 48 steps, each later than the one before"

fn is_in_order(steps: [Step]) -> Bool {
  every i in 1..steps.size {
    steps[i - 1].minutes_after_dusk < steps[i].minutes_after_dusk
  }
}

pub data Switch is Json { at: Moment, level: Level }

pub type Schedule { pub readonly switches: List<Switch> }
  claim every switch in @switches { 0 <= switch.level <= 100 }
  claim every i in 1..@switches.size { @switches[i - 1].at < @switches[i].at }

pub Schedule is store.Row

// Gives each step its time. One that would dim below `floor` dims only that far.
pub fn Schedule.from_steps(steps: Steps, dusk: Moment, floor: Level) -> Schedule {
  require dusk <= Moment.from_seconds(1 << 36)  // Times stop increasing at the end of their range.
  claim result.switches.size == steps.size
  claim every i, step in steps {
    result.switches[i].at - dusk == 1m * step.minutes_after_dusk
      and result.switches[i].level == if step.level < floor { floor } else { step.level }
  }

  claim every switch in result.switches { switch.level >= floor }

  Schedule {
    switches: steps.map(step => Switch {
      at: dusk + 1m * step.minutes_after_dusk,
      level: max(step.level, floor),
    }),
  }
}

pub fn Schedule.dims_below(self, floor: Level) -> Bool { @switches.any(it => it.level < floor) }

pub fn Schedule.raised_to(self, floor: Level) -> Schedule {
  claim result.switches.size == @switches.size
  claim every i, switch in @switches {
    result.switches[i].at == switch.at
      and result.switches[i].level == if switch.level < floor { floor } else { switch.level }
  }

  Schedule { switches: @switches.map(it => Switch { at: it.at, level: max(it.level, floor) }) }
}
