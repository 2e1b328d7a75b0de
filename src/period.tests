fn may(day: time.Day) -> Date { Date { year: 2020, month: 5, day } }

const week = Period { from: may(4), until: may(11) }

test "a period has its first day, and not the day that ends it" {
  expect week.covers(may(4)) and week.covers(may(10))
  expect not week.covers(may(3)) and not week.covers(may(11))
}

test "periods that only touch are separate" {
  expect week.overlap(Period { from: may(11), until: none }) is none
  expect week.overlap(Period { from: may(10), until: none })
    == Period { from: may(10), until: may(11) }
}
