import time { Date }

// The days from `from` up to but not including `until`. With no `until`, it goes on for ever.
pub data Period { from: Date, until: Date? }
  where until is none or (until is some(end) and from < end)

pub fn Period.ends_after(self, day: Date) -> Bool {
  end = @until else return true
  day < end
}

pub fn Period.covers(self, day: Date) -> Bool { @from <= day and @ends_after(day) }

// The days that are in both periods, or none if they're separate.
pub fn Period.overlap(self, other: Period) -> Period? {
  claim every day: Date {
    (result is some(both) and both.covers(day)) == (@covers(day) and other.covers(day))
  }

  from = if @from < other.from { other.from } else { @from }
  if not (@ends_after(from) and other.ends_after(from)) { return none }
  until = if @until is some(end) and other.ends_after(end) { @until } else { other.until }
  Period { from, until }
}
