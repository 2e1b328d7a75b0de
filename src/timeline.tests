fn may(day: time.Day) -> Date { Date { year: 2020, month: 5, day } }

fn Timeline.say(edit self, kind: Kind, from: time.Day, until: time.Day?, home: Text?) {
  @apply(Statement {
    kind,
    period: Period { from: may(from), until: until.map(day => may(day)) },
    home,
  })
}

fn Timeline.summary(self) -> Text {
  @stays()
    .map(stay => {
      until = stay.period.until.map(end => "{end.day}") else ""
      "{stay.address} {stay.period.from.day}..{until}"
    })
    .join(", ")
}

test "a correction splits a stay, and undoing it joins the parts again" {
  var timeline = Timeline {}
  timeline.say(:move, 1, none, "elm")
  timeline.say(:correction, 10, 20, "oak")
  expect timeline.summary() == "elm 1..10, oak 10..20, elm 20.."
  expect timeline.home_on(may(19)) == "oak" and timeline.home_on(may(20)) == "elm"

  timeline.say(:correction, 10, 20, "elm")
  expect timeline.summary() == "elm 1.." and timeline.moves.size == 1
}

test "a correction replaces the stays inside it and trims those at its ends" {
  var timeline = Timeline {}
  timeline.say(:move, 1, none, "elm")
  timeline.say(:move, 10, none, "oak")
  timeline.say(:move, 20, none, "ash")
  timeline.say(:correction, 5, 25, "fir")
  expect timeline.summary() == "elm 1..5, fir 5..25, ash 25.."
}

test "days with no address are a gap between stays" {
  var timeline = Timeline {}
  timeline.say(:correction, 5, 25, "elm")
  timeline.say(:correction, 10, 11, none)
  expect timeline.summary() == "elm 5..10, elm 11..25"
  expect timeline.home_on(may(4)) is none and timeline.home_on(may(10)) is none

  timeline.say(:correction, 1, none, none)
  expect timeline.moves.is_empty()
}

test "two moves to one address are one stay, but both are remembered" {
  var timeline = Timeline {}
  timeline.say(:move, 20, none, "elm")
  timeline.say(:move, 1, 20, "elm")
  expect timeline.summary() == "elm 1.." and timeline.moves.size == 2
}

fn at(home: Text?, from: time.Day, until: time.Day?) -> Statement {
  Statement {
    kind: :move,
    period: Period { from: may(from), until: until.map(day => may(day)) },
    home,
  }
}

test "a statement is implied by others that join up, but not across a gap or another home" {
  expect at("elm", 5, none).is_implied_by([at("elm", 10, none), at("elm", 1, 10)])
  expect at("elm", 5, 10).is_implied_by([at("elm", 5, 10)])
  expect not at("elm", 5, 11).is_implied_by([at("elm", 5, 10)])
  expect not at("elm", 5, none).is_implied_by([at("elm", 1, 10), at("elm", 11, none)])
  expect not at("elm", 5, none).is_implied_by([at("elm", 1, 10), at("oak", 10, none)])
  expect not at(none, 5, 10).is_implied_by([])
}

test "a statement keeps just the moves that it's built to keep" {
  (kind, keeps_middle, keeps_end) = (each(Kind.all), each(false, true), each(false, true))
  var timeline = Timeline {}, kept = List<Date>()
  for day in [1, 10, 20] { timeline.say(:move, day, none, "elm") }
  if keeps_middle { kept.push(may(10)) }
  if keeps_end { kept.push(may(20)) }

  timeline.apply(Statement(kind, Period { from: may(1), until: may(20) }, "elm", kept))
  expect timeline.moves.map(move => move.on) == [may(1)] + kept
}
