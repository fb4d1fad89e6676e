// The rules for classes, profiles and segments.
part of state

fn city_stays(before: State, after: State, edit tx: Tx) {
  holds = after.classes.all_changes(before.classes, (_, _, class) => class is not none)
    and after.profiles.all_changes(before.profiles, (_, _, profile) => profile is not none)
    and after.segments.all_changes(before.segments, (_, _, segment) => segment is not none)
  kept = tx.keeps_rule("a class, profile or segment is never removed", holds)
  proved require kept
}

fn classes_exist(before: State, after: State, edit tx: Tx) {
  holds =
    after.segments.all_new_values(before.segments, it => it.class, name => after.classes.has(name))
  kept = tx.keeps_rule("a segment's class exists", holds)
  proved require kept
}
