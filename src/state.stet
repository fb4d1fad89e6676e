// The stored data, and the rules that every change to it follows.
import json { Json }
import server/saved_state { Tx }
import server/store
import ./schedule { Level, Steps }

const name_bytes = ascii_set_where(c => c is 'a'..='z' | 'A'..='Z' | '0'..='9' | '-' | '_')

// Names go in URLs as they are, so they have nothing that a path would treat specially.
pub type Name = Text
  where 1 <= it.size <= 64 and it.bytes.all(c => name_bytes.has(c)),
    "must be 1 to 64 letters, digits, - or _"

pub data RoadClass is Json { safety_minimum: Level }
pub data Profile is Json { steps: Steps }

pub type State {
  pub classes: store.Table<Name, RoadClass> = store.Table(),
  pub profiles: store.Table<Name, Profile> = store.Table(),
}

pub State is store.Tables

pub State is saved_state.Stored {
  // This runs after every change, whichever route or job made it. If a rule is broken, nothing is
  // saved.
  fn rules(before: State, after: State, edit tx: Tx) {
    // A new table won't compile until it's listed here. Give it a rule, or write `name: _`.
    State { classes, profiles: _ } = after

    classes_stay = classes.all_changes(before.classes, (_, _, class) => class is not none)
    kept_classes = tx.keeps_rule("a class is never removed", classes_stay)
    proved require kept_classes
  }
}

pub const database = saved_state.Database<State>.new()
