// Sends generated edits and rulings to the server over several days, and then audits what it says
// that it believed on each of them against the model.
import json { Json }
import time { Date }
import server/scenarios { Reply, kill, move_clock, power_loss, start, wait }
import ./family { Covered, send_correction, send_household_move, send_move }
import ./model {
  Cell, Day, Household, Newest, Person, Place, Span, Step, Unread, World, date_of, day_count,
  next_world, spans_of,
}
import ./office { auditor, clerk, new_address, new_name, new_resident, rule_on, with_server }

// A clerk sends an edit, the registrar may decide a case, a clerk may correct a name, and then some
// time may pass.
data Round { step: Step, unread: Unread, ruling: Ruling?, renaming: Renaming?, pause: Pause }
data Renaming { person: Person, like: Person, unread: Unread }
data Ruling { case: Newest, is_accepted: Bool, unread: Unread }
type Pause = no_time | overnight | clock_set_back | power_cut | jump(is_confirmed: Bool)

data Case { id: Text, step: Step, target: Household?, read_revision: Int, is_open: Bool = true }

// The server's ids, and what the model expects of it. Days count from the scene's first.
data Audit {
  people: List<Text>,
  places: List<Text>,
  worlds: List<World>,
  names: List<List<Text>>,  // everyone's, at each revision
  versions: List<Household> = [],
  known_on: List<Int> = [],  // the day of each revision
  cases: List<Case> = [],
  clock: Int = 0,
  days: List<Int> = [0],  // each day that the register has been on, in order
}

fn calendar_date(day: Int) -> Date {
  Date.from_day_number(Date { year: 2027, month: 3, day: 1 }.day_number() + day)
}

fn Audit.new() -> Audit {
  Audit {
    people: Person.all.map(person => new_resident(person.name)),
    places: Place.all.map(place => new_address(place.name)),
    worlds: [Person.all.map(_ => List.filled(day_count, Cell {}))],
    names: [Person.all.map(person => "{person.name}")],
  }
}

fn Audit.revision(self) -> Int { @worlds.size - 1 }
fn Audit.today(self) -> Int { @days[@days.size - 1] }
fn Audit.is_clock_ahead(self) -> Bool { @clock > @today() + 31 }
fn Audit.id_of(self, place: Place?) -> Text? { place.map(it => @places[Int(it)]) }

fn Audit.ids_of(self, people: [Person]) -> List<Text> {
  people.map(it => @people[Int(it)]).sorted()
}

type Outcome = recorded | contradicts | nobody_to_move | clock_ahead

// Takes the step in the model. It may overwrite what was recorded up to `checked_from`.
fn Audit.apply(
  edit self,
  step: Step,
  target: Household?,
  read_revision: Int,
  checked_from: Int,
) -> Outcome {
  spans = spans_of(step, target, @worlds[read_revision], @worlds[@revision()])
  if spans.is_empty() and step is not :withdraw(_) { return :nobody_to_move }
  world = next_world(@worlds, step, spans, read_revision, checked_from) else return :contradicts
  if @is_clock_ahead() { return :clock_ahead }
  if model.version_after(step, target, spans, @worlds.size) is some(it) { @versions.push(it) }
  @add_revision(world, @names[@revision()])
  :recorded
}

fn Audit.add_revision(edit self, take world: World, take names: List<Text>) {
  @worlds.push(world)
  @names.push(names)
  @known_on.push(@today())
}

fn Audit.post(self, step: Step, household_id: Int, read_revision: Int) -> Reply {
  match step {
    :correct(person, a, b, home) => {
      until = Day.of(max(a, b) + 1).map(end => "{date_of(end)}")
      from = "{date_of(min(a, b))}"
      send_correction(@people[Int(person)], from, until, @id_of(home), read_revision)
    }
    :move(person, day, home) =>
      send_move(@people[Int(person)], "{date_of(day)}", @id_of(home), read_revision)
    :move_household(place, day, home, lodger) => {
      staying = @ids_of(Person.all.filter(person => person == lodger))
      leaving = @places[Int(place)]
      send_household_move(leaving, "{date_of(day)}", @id_of(home), staying, read_revision)
    }
    :withdraw(_) => family.withdraw(household_id, read_revision)
    :amend(_, day, home, lodger) => {
      staying = @ids_of(Person.all.filter(person => person == lodger))
      family.amend(household_id, "{date_of(day)}", @id_of(home), staying, read_revision)
    }
  }
}

fn Audit.expect_covers(self, covers_json: Str, spans: [Span]) {
  expected = spans.map(span => Covered {
    resident: @people[Int(span.person)],
    from: date_of(span.first),
    until: Day.of(span.end).map(end => date_of(end)),
    address: @id_of(span.home),
  })

  covers = json.decode<List<Covered>>(covers_json)
  expect covers.sorted_by(it => it.resident[..]) == expected.sorted_by(it => it.resident[..])
}

fn Audit.send_edit(edit self, step: Step, unread: Unread) {
  read_revision = max(@revision() - unread, 0)
  target = model.target_of(step, @versions)
  reply = @post(step, target?.id else 0, read_revision)
  if model.refusal_of(step, target, @versions, read_revision) is some(status) {
    expect reply.status() == status and (status != 409 or reply.text_at("error") == "move_changed")
    return
  }

  if step is :move_household(place, _, home, _) and home == place {
    expect reply.status() == 400
    return
  }

  spans = spans_of(step, target, @worlds[read_revision], @worlds[@revision()])
  match @apply(step, target, read_revision, checked_from: read_revision) {
    :recorded => {
      expect reply.status() == 201 and reply.int_at("revision") == @revision()
      @expect_covers(reply.json_at("covers"), spans)
    }
    :nobody_to_move => expect reply.text_at("error") == "nobody_to_move"
    :contradicts if not @is_clock_ahead() => {
      expect reply.status() == 202
      @cases.push(Case { id: reply.text_at("case"), step, target, read_revision })
    }
    :contradicts | :clock_ahead => expect reply.text_at("error") == "clock_ahead"
  }
}

fn Audit.send_renaming(edit self, renaming: Renaming) {
  (person, name) = (Int(renaming.person), renaming.like.name)
  was = @names[max(@revision() - renaming.unread, 0)][person]
  reply = clerk().post("/residents/{@people[person]}/name", new_name(name, was))
  var names = @names[@revision()]
  if was != names[person] {
    expect reply.text_at("error") == "name_changed"
  } else if name != was and @is_clock_ahead() {
    expect reply.text_at("error") == "clock_ahead"
  } else {
    expect reply.status() == 200
    names[person] = name
    if name != was { @add_revision(@worlds[@revision()], names) }
  }
}

fn Audit.is_outdated(self, case: Case) -> Bool {
  model.refusal_of(case.step, case.target, @versions, case.read_revision) is not none
}

fn Audit.spans_in(self, case: Case, revision: Int) -> List<Span> {
  if @is_outdated(case) { return [] }
  spans_of(case.step, case.target, @worlds[case.read_revision], @worlds[revision])
}

// Each day that the case would cover at this revision, with the home that it would give.
fn Audit.days_in(self, case: Case, revision: Int) -> Set<(Person, Int, Place?)> {
  var days = Set<(Person, Int, Place?)>()
  for span in @spans_in(case, revision) {
    for day in span.first..span.end { days.add((span.person, day, span.home)) }
  }

  days
}

fn Audit.send_ruling(edit self, ruling: Ruling) {
  at = max(@cases.size - 1 - ruling.case, 0)
  case = @cases.get(at) else return
  read_revision = max(@revision() - ruling.unread, 0)
  reply = rule_on(case.id, if ruling.is_accepted { "accept" } else { "reject" }, read_revision)
  if not case.is_open {
    expect reply.text_at("error") == "already_decided"
  } else if not ruling.is_accepted and @is_clock_ahead() {
    expect reply.text_at("error") == "clock_ahead"
  } else if not ruling.is_accepted {
    expect reply.text_at("status") == "rejected"
  } else if @is_outdated(case) {
    expect reply.text_at("error") == "move_changed"
  } else if not @days_in(case, read_revision).has_all(@days_in(case, @revision())) {
    expect reply.text_at("error") == "stale_revision"
  } else {
    match @apply(case.step, case.target, case.read_revision, checked_from: read_revision) {
      :recorded => expect reply.int_at("ruling.revision") == @revision()
      :contradicts => expect reply.text_at("error") == "stale_revision"
      refusal => expect reply.text_at("error") == refusal.name
    }
  }

  if reply.status() == 200 { @cases[at].is_open = false }
}

data Dispute { resident: Text, revision: Int, from: Date, until: Date? }
data ShownCase is Json { revision: Int, disputes: List<Dispute> }

// A registrar sends back the case's revision, and may then overwrite everything up to it. So the
// case has to show each edit that would be overwritten, unless its clerk had read that.
fn Audit.expect_case_shown(self, case: Case) {
  reply = auditor().get("/cases/{case.id}")
  shown = json.decode<ShownCase>(reply.body)
  world = @worlds[shown.revision]
  spans = @spans_in(case, shown.revision)
  @expect_covers(reply.json_at("would_cover"), spans)

  var is_contradictory = false
  for span in spans {
    for day in span.first..span.end {
      cell = world[Int(span.person)][day]
      if cell.covered_at <= case.read_revision or cell.home == span.home { continue }
      is_contradictory = true
      expect shown.disputes.any(
        dispute => dispute.resident == @people[Int(span.person)]
          and dispute.revision == cell.covered_at
          and dispute.from <= date_of(day) < (dispute.until else date_of(day_count))
      )
    }
  }

  expect shown.disputes.is_empty() == not is_contradictory
}

fn Audit.move_clock_by(edit self, days: Int) {
  move_clock(24h * days)
  @clock += days
  if @clock > @today() and not @is_clock_ahead() { @days.push(@clock) }
}

fn Audit.let_time_pass(edit self, pause: Pause) {
  // A wrong clock is put right after one round, so that most edits are still recorded.
  if @is_clock_ahead() { @move_clock_by(-32) }
  match pause {
    :no_time => {}
    :overnight => {
      @move_clock_by(1)
      wait(2m)
    }
    :clock_set_back => {
      kill()
      @move_clock_by(-1)
      start([])
    }
    :power_cut => {
      power_loss()
      start([])
    }
    // If the clock had been set back, this leaves it near enough to be believed.
    :jump(is_confirmed) => {
      @move_clock_by(32)
      wait(2m)
      if is_confirmed {
        start(["CONFIRM_DATE={calendar_date(@clock)}"])
        @days.push_unique(@clock)
      }
    }
  }
}

data Named { id: Text, name: Text }
data Occupants is Json { revision: Int, is_final: Bool, residents: List<Named> }
data Stay { from: Date, until: Date?, address: Text }
data History is Json { periods: List<Stay>, moves: List<Date> }

fn Audit.expect_beliefs_on(self, known_on: Int) {
  as_of = "known_on={calendar_date(known_on)}"
  revision = @known_on.count(day => day <= known_on)
  world = @worlds[revision]
  for place in Place.all {
    for day in 0..day_count {
      reply = auditor().get("/addresses/{@places[Int(place)]}/residents?on={date_of(day)}&{as_of}")
      answer = json.decode<Occupants>(reply.body)
      there = Person.all.filter(person => world[Int(person)][day].home == place)
      named = there.map(it => Named { id: @people[Int(it)], name: @names[revision][Int(it)] })
      expect answer.residents == named.sorted_by(it => it.id[..])
      expect answer.revision == revision and answer.is_final == (known_on < @today())
    }
  }

  for person, id in @people {
    history = json.decode<History>(auditor().get("/residents/{id}/history?{as_of}").body)
    for day, cell in world[person] {
      date = date_of(day)
      stays =
        history.periods.filter(stay => stay.from <= date < (stay.until else date_of(day_count)))
      expect stays.size <= 1 and stays.first()?.address == @id_of(cell.home)
      expect history.moves.has(date) == cell.has_move
    }
  }

  for household in model.households_at(@versions, revision) {
    (shown, standing) = (family.shown(household.id, as_of), household.standing(world))
    expect shown.on == "{date_of(household.on)}" and shown.to == @id_of(household.to)
    expect shown.members == @ids_of(household.members(world))
    expect shown.staying == @ids_of(standing.staying)
    expect shown.left_behind == @ids_of(standing.left_behind)
    expect shown.taken_wrongly == @ids_of(standing.taken_wrongly)
    expect shown.status == standing.status
    versions = @versions.filter(it => it.id == household.id and it.revision <= revision)
    expect shown.versions.map(it => it.revision) == versions.map(it => it.revision)
  }
}

fn Audit.expect_households_listed(self) {
  households = model.households_at(@versions, @revision())
  for status in ["standing", "mismatched", "withdrawn"] {
    expected = households.filter(it => it.standing(@worlds[@revision()]).status == status)
    expect family.listed("status={status}&limit=2") == expected.map(it => it.id)
  }
}

fn Audit.run(edit self, rounds: [Round]) {
  for round in rounds {
    @send_edit(round.step, round.unread)
    if round.ruling is some(ruling) { @send_ruling(ruling) }
    if round.renaming is some(renaming) { @send_renaming(renaming) }
    for case in @cases.filter(case => case.is_open) { @expect_case_shown(case) }
    @let_time_pass(round.pause)
  }

  @expect_households_listed()
  for known_on in Set.of(@days + @days.map(day => day - 1)) { @expect_beliefs_on(known_on) }
}

test "the server agrees with the model, about what it believed on every day" (
  rounds: [Round; 20],
  has_moved: Bool,
) with scenarios {
  set_time_limit(5m)
  with_server(() => {
    // With everyone at one address from the start, even the first edits may be disputed.
    var audit = Audit()
    for person in Person.all { audit.send_edit(:move(person, 0, :elm), unread: 0) }
    if has_moved {
      audit.send_edit(:move_household(:elm, 3, :oak, staying: none), unread: 0)
    }

    audit.run(rounds)
  })
}
