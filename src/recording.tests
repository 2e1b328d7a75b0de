import ./model { date_of }
import ./period { Period }
import ./register { timeline_at }
import ./rehearsal { with_people_and_places }
import ./timeline { Statement }

test "one revision can say two things about a resident, and either may be disputed" {
  var state = with_people_and_places()
  tx = saved_state.fake_tx("ann", Moment.epoch())
  early = Statement {
    kind: :correction,
    period: Period { from: date_of(0), until: date_of(2) },
    home: "elm",
  }

  late = Statement { kind: :move, period: Period { from: date_of(3), until: none }, home: "oak" }
  var both = Plan.of("mia", early)
  both.statements["mia"] = [early, late]
  expect record(edit state, tx, both, 0) == :recorded(1)
  expect timeline_at(state, "mia", 0).moves.is_empty()
  expect timeline_at(state, "mia", 1).stays().map(stay => stay.period)
    == [early.period, late.period]

  changed = each(early, late)
  expect record(edit state, tx, Plan.of("mia", Statement { ..changed, home: "ash" }), 1)
    == :recorded(2)
  expect record(edit state, tx, both, 1)
    == :disputed([Dispute { resident: "mia", revision: 2, period: changed.period }])
}
