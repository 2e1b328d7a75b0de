// Finds the status of many household moves at once. A roll call of each would replay the same
// residents over and over, so this replays each of them once, and counts those at an address.
import time { Date }
import ./register
import ./roll_call { Status }
import ./state { ResidentId, State, Version }
import ./timeline { AddressId, Timeline }

// The days on which stays at one address begin and end.
data Traffic { arrivals: List<Date> = [], departures: List<Date> = [], is_complete: Bool = false }

// How many lived there on both this day and the day before. A stay that has ended has also begun.
fn Traffic.count_overnight(self, day: Date) -> Int {
  @arrivals.partition_point(on => on < day) - @departures.partition_point(on => on <= day)
}

// What has been read so far. Use it with one State only.
pub type Survey { timelines: Map<ResidentId, Timeline>, traffic: Map<AddressId, Traffic> }

pub fn Survey.new() -> Survey { Survey { timelines: Map(), traffic: Map() } }

// The same as the status in `roll_call.at`, at the latest revision.
pub fn Survey.status(edit self, state: State, version: Version) -> Status {
  if version.is_withdrawal { return :withdrawn }
  move = version.move
  @visit(state, move.leaving)

  var staying = Set.of(move.staying)
  for resident in version.taken {
    believed = @timelines.get(resident) else panic("a move only takes those who were once there")
    if not believed.has_move_to(move.to, move.on) {
      staying.add(resident)
    } else if believed.home_before(move.on) != move.leaving {
      return :mismatched
    }
  }

  expected = staying.count(resident => {
    @timelines.get(resident) is some(believed)
      and believed.home_before(move.on) == move.leaving
      and believed.home_on(move.on) == move.leaving
  })

  if @traffic[move.leaving].count_overnight(move.on) > expected { :mismatched } else { :standing }
}

// Replays everyone who was ever at the address, after which nobody can add to its traffic.
fn Survey.visit(edit self, state: State, address: Str) {
  if @traffic.get_or_insert(address, Traffic {}).is_complete { return }
  for resident in register.ever_at(state, address) {
    if @timelines.has(resident) { continue }
    believed = register.timeline_at(state, resident, state.revision)
    for stay in believed.stays() {
      edit there = @traffic.get_or_insert(stay.address, Traffic {})
      there.arrivals.push(stay.period.from)
      if stay.period.until is some(end) { there.departures.push(end) }
    }

    @timelines[resident] = believed
  }

  edit here = @traffic[address]
  here.arrivals.sort()
  here.departures.sort()
  here.is_complete = true
}
