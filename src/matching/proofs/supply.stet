// How the shelves stand for the needs and the offers.
part of supply

spec fn want_at(shelves: [Shelf], spot: Spot) -> Want? {
  shelf = shelves.get(spot.shelf) else return none
  shelf.wants.get(spot.at)
}

spec fn lot_at(shelves: [Shelf], spot: Spot) -> Lot? {
  shelf = shelves.get(spot.shelf) else return none
  shelf.lots.get(spot.at)
}

spec fn wants_nothing(shelves: [Shelf]) -> Bool {
  every shelf in shelves {
    every want in shelf.wants { want.pieces == 0 }
  }
}

// The pick's lot is on its want's shelf, is in time for it, and is large enough.
spec fn Supply.can_give(self, pick: Pick) -> Bool {
  to = @want_of.get(pick.slot) else return false
  from = @lot_of.get(pick.offer) else return false
  want = want_at(@shelves, to) else return false
  lot = lot_at(@shelves, from) else return false
  from.shelf == to.shelf and lot.first_want <= to.at and lot.level >= want.level
}

spec fn taken_from(spot: Spot, lot_of: Map<Size, Spot>, plan: [Pick]) -> Int {
  plan.count(pick => lot_of.get(pick.offer) == spot)
}

spec fn Supply.use_of(self, pick: Pick, shelf: Size) -> Use {
  elsewhere = Use { want: -1, lot: -1, first_want: -1, level: -1 }
  to = @want_of.get(pick.slot) else return elsewhere
  from = @lot_of.get(pick.offer) else return elsewhere
  lot = lot_at(@shelves, from) else return elsewhere
  if to.shelf != shelf { return elsewhere }
  Use { want: to.at, lot: from.at, first_want: lot.first_want, level: lot.level }
}

spec fn Supply.uses_of(self, plan: [Pick], shelf: Size) -> [Use] {
  plan.map(pick => @use_of(pick, shelf))
}

proof fn serves_each_shelf(supply: Supply, plan: [Pick], shelf: Size) {
  require supply.has_stock_for(plan), supply.is_covered_by(plan), shelf < supply.shelves.size
  claim supply.shelves[shelf].never_runs_short()
  claim supply.shelves[shelf].is_served_by(supply.uses_of(plan, shelf))

  uses = supply.uses_of(plan, shelf)
  prove every use in uses { supply.shelves[shelf].is_right_use(use) }
  prove every at, want in supply.shelves[shelf].wants {
    0 <= want.pieces <= uses.count(use => use.want == at)
  } by {
    prove want_at(supply.shelves, Spot { shelf, at }) is some(found) and found.pieces == want.pieces
    if want.pieces != 0 {
      prove supply.wanted_for(want.slot) == want.pieces
      prove pieces_for(want.slot, plan) <= plan.count(pick => supply.use_of(pick, shelf).want == at)
    }
  }

  prove every at, lot in supply.shelves[shelf].lots {
    uses.count(use => use.lot == at) <= lot.count
  } by {
    prove plan.count(pick => supply.use_of(pick, shelf).lot == at)
      <= taken_from(Spot { shelf, at }, supply.lot_of, plan)
  }

  served_is_never_short(supply.shelves[shelf], uses)
}

// Nothing has been given yet, so each lot counts all of its offers.
spec fn is_untouched(shelves: [Shelf], lot_of: Map<Size, Spot>) -> Bool {
  (every shelf in shelves {
    every lot in shelf.lots { lot.count == lot.offers.size }
  })
    and every offer, spot in lot_of { lot_at(shelves, spot) is some(lot) and lot.offers.has(offer) }
}

proof fn fits_in_its_lot(supply: Supply, plan: [Pick], spot: Spot) {
  require is_untouched(supply.shelves, supply.lot_of), has_no_repeats(plan)
  claim if lot_at(supply.shelves, spot) is some(lot) {
    taken_from(spot, supply.lot_of, plan) <= lot.count
  }

  if lot_at(supply.shelves, spot) is some(lot) {
    pigeonhole(
      plan.filter(pick => supply.lot_of.get(pick.offer) == spot),
      pick => pick.offer,
      lot.offers,
    )
  }
}

proof fn has_stock_at_first(supply: Supply, plan: [Pick]) {
  require is_untouched(supply.shelves, supply.lot_of), has_no_repeats(plan)
  require every pick in plan { supply.can_give(pick) }
  claim supply.has_stock_for(plan)

  prove every spot: Spot {
    if lot_at(supply.shelves, spot) is some(lot) {
      taken_from(spot, supply.lot_of, plan) <= lot.count
    }
  } by {
    fits_in_its_lot(supply, plan, spot)
  }
}

spec fn Shelf.can_be_searched(self) -> Bool {
  (every i in 0..@sizes.size {
    every j in 0..i { @sizes[j] <= @sizes[i] }
  })
    and every i in 0..@wants.size {
      every j in 0..i { @wants[j].due <= @wants[i].due }
    }
}

spec fn Shelf.would_take(self, at: Int, offer: Offer, today: Date) -> Bool {
  want = @wants.get(at) else return false
  size = @sizes.get(want.level) else return false
  size <= offer.size and offer.arrival(today) <= want.due
}

// A lot with this key is open to every want that the offer suits.
spec fn Shelf.is_key_for(self, key: (Size, Size), offer: Offer, today: Date) -> Bool {
  every at, want in @wants {
    if @would_take(at, offer, today) { key.0 <= at and key.1 >= want.level }
  }
}

spec fn Want.stands_for(self, slot: Slot, sizes: [Int], needs: [Need]) -> Bool {
  choice = choice_at(slot, needs) else return false
  size = sizes.get(@level) else return false
  @slot == slot and @pieces == 0 and @due == due_day(slot, needs) and size <= choice.size
}

spec fn is_of_kind(slot: Slot, kind: Str, needs: [Need]) -> Bool {
  choice_at(slot, needs) is some(choice) and choice.kind == kind
}

spec fn Shelf.has_use_for(self, offer: Offer, today: Date) -> Bool {
  any at in 0..@wants.size { @would_take(at, offer, today) }
}

// Each offer that a want could use is in a group, and every group has a key that's right for it.
spec fn Shelf.is_grouped(self, alike: [Alike], kind: Str, offers: [Offer], today: Date) -> Bool {
  (every lot in alike {
    every at in lot.value {
      offers.get(at) is some(offer) and offer.kind == kind and @is_key_for(lot.key, offer, today)
    }
  })
    and every at, offer in offers {
      if offer.kind == kind and @has_use_for(offer, today) {
        any lot in alike { lot.value.has(at) }
      }
    }
}

spec fn is_among(offer: Size, found: Spot?, shelf: Size, alike: [Alike]) -> Bool {
  found is some(spot)
    and spot.shelf == shelf
    and alike.get(spot.at) is some(lot)
    and lot.value.has(offer)
}

spec fn Shelf.is_shelved(
  self,
  at: Size,
  found: Spot?,
  shelf: Size,
  lots: [Lot],
  kind: Str,
  offers: [Offer],
  today: Date,
) -> Bool {
  offer = offers.get(at) else return false
  spot = found else return false
  lot = lots.get(spot.at) else return false
  offer.kind == kind
    and spot.shelf == shelf
    and lot.offers.has(at)
    and @is_key_for((lot.first_want, lot.level), offer, today)
}
