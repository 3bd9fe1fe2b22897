import ./samples { choice, day, need, offer, today }

test "households are asked until a whole set is spoken for" {
  var launima = need(1, 9, [choice("ngatu", 50), choice("ngatu", 25, pieces: 2)])
  half = offer(1, "ngatu", 25)
  expect note_asked(edit launima, 0, half, today) fails Refusal.unsuitable
  expect note_asked(edit launima, 1, half, day(10)) fails Refusal.too_late

  note_asked(edit launima, 1, half, today)
  note_asked(edit launima, 1, half, today)
  expect note_asked(edit launima, 0, offer(1, "ngatu", 50), today) fails Refusal.covered
}

test "a promise counts its journey from the day that it's made" {
  (mat, from_sydney) = (need(1, 9, [choice("kie", 20)]), offer(1, "kie", 20, travel_days: 5))
  expect promised_arrival(mat, from_sydney, false, day(4)) == day(9)
  expect promised_arrival(mat, from_sydney, false, day(5)) fails Refusal.too_late

  met = need(1, 9, [fit.Choice { ..choice("kie", 20), promised: 1 }])
  expect promised_arrival(met, from_sydney, false, today) fails Refusal.covered
}

test "a promise of an item that isn't ready counts its journey from when it will be" {
  unfinished = offer(1, "kie", 20, ready_in: 3, travel_days: 2)
  expect promised_arrival(need(1, 9, [choice("kie", 20)]), unfinished, false, today) == day(5)
}

test "a lapsed ask can't be promised, though its item is in time" {
  (mat, at_hand) = (need(1, 9, [choice("kie", 20)]), offer(1, "kie", 20))
  expect promised_arrival(mat, at_hand, true, today) fails Refusal.too_late
}

test "a change of timing can't make a promise late" {
  just_in_time = offer(1, "kie", 20, ready_in: 4, travel_days: 5)
  expect reschedule(:asked, day(9), just_in_time, today) == day(9)
  expect reschedule(:promised, day(9), just_in_time, today) == day(9)

  // By day 5 it would be a day late.
  expect reschedule(:asked, day(9), just_in_time, day(5)) == day(10)
  expect reschedule(:promised, day(9), just_in_time, day(5)) fails Refusal.too_late
}
