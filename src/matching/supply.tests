import ./samples { Few, Kind, SmallOffer, choice, need, offer, today }

test "an offer isn't given where it would leave another need short" {
  needs = [need(1, 5, [choice("ngatu", 10)]), need(1, 9, [choice("ngatu", 50)])]
  var supply = Supply(needs, [offer(1, "ngatu", 50), offer(2, "ngatu", 10)], today)
  (small, large) = (Slot { need: 0, choice: 0 }, Slot { need: 1, choice: 0 })
  supply.set_wanted(small, 1)
  supply.set_wanted(large, 1)
  expect not supply.try_give(small, 0) and supply.wanted(small) == 1
  expect supply.try_give(small, 1) and supply.wanted(small) == 0
  expect supply.try_give(large, 0)
}

data WantedPiece { kind: Kind, size: Few, due_in: Few }

// Tries every way of giving each piece an offer of its own.
fn can_place(pieces: [WantedPiece], offers: [SmallOffer]) -> Bool {
  piece = pieces.first() else return true
  for at, offer in offers {
    days_to_arrive = max(offer.ready_in - 2, 0) + offer.travel_days - 1
    if offer.kind == piece.kind and offer.size >= piece.size and days_to_arrive <= piece.due_in {
      if can_place(pieces[1..], offers[..at] + offers[at + 1..]) { return true }
    }
  }

  false
}

test "there's enough exactly when a search finds a way" (
  pieces: [WantedPiece; 5],
  offers: [SmallOffer; 9],
) {
  needs = pieces.map(piece => need(1, piece.due_in, [choice(piece.kind.name, piece.size)]))
  var supply = Supply(needs, offers.map(small => small.offer()), today)
  for at in 0..pieces.size {
    supply.set_wanted(Slot { need: at, choice: 0 }, 1)
    expect supply.slots.all(slot => supply.is_enough(slot)) == can_place(pieces[..at + 1], offers)
  }
}

test "a slot could take an offer that suits another exactly when a search finds a way" (
  pieces: [WantedPiece; 3],
  other: WantedPiece,
  offers: [SmallOffer; 9],
) {
  needs = (pieces[..] + [other]).map(piece => need(1, piece.due_in, [
    choice(piece.kind.name, piece.size),
  ]))
  var supply = Supply(needs, offers.map(small => small.offer()), today)
  for at in 0..pieces.size { supply.set_wanted(Slot { need: at, choice: 0 }, 1) }

  own = pieces[0]
  rest = pieces[1..].filter(piece => piece.kind == own.kind)
  for_both = WantedPiece {
    ..own,
    size: max(own.size, other.size),
    due_in: min(own.due_in, other.due_in),
  }

  expect supply.could_take_from(Slot { need: 0, choice: 0 }, Slot { need: pieces.size, choice: 0 })
    == (own.kind == other.kind and can_place(rest + [for_both], offers))
}
