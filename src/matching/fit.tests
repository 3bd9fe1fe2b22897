import ./samples { choice, day, offer, today }

test "an offer suits a choice of its kind and no more than its size" {
  launima = choice("ngatu", 50)
  expect offer(1, "ngatu", each(50, 100)).suits(launima, day(9), today)
  expect not offer(1, "ngatu", 49).suits(launima, day(9), today)
  expect not offer(1, "kie", 50).suits(launima, day(9), today)
}

test "an item may arrive on the day itself, and no later" {
  from_auckland = offer(1, "kie", 20, ready_in: 4, travel_days: 5)
  expect from_auckland.is_in_time(day(9), today)
  expect not from_auckland.is_in_time(day(8), today)

  // It still has its journey to make, however long it has been ready.
  expect from_auckland.is_in_time(day(30), day(25))
  expect not from_auckland.is_in_time(day(30), day(26))
  expect not offer(1, "kie", 20, ready_in: -400).is_in_time(day(-1), today)
}

test "only whole sets count, and pieces of different sets don't add up" {
  halves = Choice { ..choice("ngatu", 25, pieces: 2), promised: 3, awaited: 1 }
  fifths = Choice { ..choice("ngatu", 10, pieces: 5), promised: 4 }
  need = Need {
    id: 1,
    quantity: 3,
    needed_by: day(9),
    choices: [choice("ngatu", 50), halves, fifths],
  }

  expect need.lacking() == 2 and need.left_to_ask() == 1
  expect halves.loose_pieces() == 0 and fifths.loose_pieces() == 4
}

test "more than enough lacks nothing" {
  plenty = Choice { ..choice("kie", 20), promised: 3 }
  need = Need { id: 1, quantity: 2, needed_by: day(9), choices: [plenty] }
  expect need.lacking() == 0 and need.left_to_ask() == 0
}
