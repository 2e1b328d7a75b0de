// Facts about timelines that the proofs about undoing need.
part of timeline

pub proof fn passed_move_stays(earlier: [Statement], later: [Statement], day: Date) {
  require leave_move_on(earlier, day), every statement in later { statement.passes_by(day) }
  claim leave_move_on(earlier + later, day)

  if not later.is_empty() { passed_move_stays(earlier, later[..later.size - 1], day) }
}

pub proof fn home_on_the_eve(timeline: Timeline, day: Date) {
  claim timeline.home_before(day)
    == if day.plus_days(-1) is some(eve) { timeline.home_on(eve) } else { none }

  prove every other: Date {
    (other < day) == (day.plus_days(-1) is some(eve) and other <= eve)
  }
}
