// How the shelves stand for the needs and the offers.
part of supply

spec fn want_at(shelves: [Shelf], place: Place) -> Want? {
  shelf = shelves.get(place.shelf) else return none
  shelf.wants.get(place.at)
}

spec fn lot_at(shelves: [Shelf], place: Place) -> Lot? {
  shelf = shelves.get(place.shelf) else return none
  shelf.lots.get(place.at)
}

spec fn wants_nothing(shelves: [Shelf]) -> Bool {
  every shelf in shelves {
    every want in shelf.wants { want.pieces == 0 }
  }
}

// The pick's lot is on its want's shelf, is in time for it, and is large enough.
spec fn Supply.can_give(self, pick: Pick) -> Bool {
  to = @want_of.get(pick.slot) else return false
  from = @lot_of.get(pick.offer) else return false
  want = want_at(@shelves, to) else return false
  lot = lot_at(@shelves, from) else return false
  from.shelf == to.shelf and lot.first_want <= to.at and lot.level >= want.level
}

spec fn taken_from(place: Place, lot_of: Map<Size, Place>, plan: [Pick]) -> Int {
  plan.count(pick => lot_of.get(pick.offer) == place)
}

spec fn Supply.use_of(self, pick: Pick, shelf: Size) -> Use {
  elsewhere = Use { want: -1, lot: -1, first_want: -1, level: -1 }
  to = @want_of.get(pick.slot) else return elsewhere
  from = @lot_of.get(pick.offer) else return elsewhere
  lot = lot_at(@shelves, from) else return elsewhere
  if to.shelf != shelf { return elsewhere }
  Use { want: to.at, lot: from.at, first_want: lot.first_want, level: lot.level }
}

proof fn serves_each_shelf(supply: Supply, plan: [Pick], shelf: Size) {
  require supply.has_stock_for(plan), supply.is_covered_by(plan), shelf < supply.shelves.size
  claim supply.shelves[shelf].never_runs_short()

  uses = plan.map(pick => supply.use_of(pick, shelf))
  prove every use in uses { supply.shelves[shelf].is_right_use(use) }
  prove every at, want in supply.shelves[shelf].wants {
    0 <= want.pieces <= uses.count(use => use.want == at)
  } by {
    prove want_at(supply.shelves, Place { shelf, at }) is some(found)
      and found.pieces == want.pieces
    if want.pieces != 0 {
      prove supply.wanted_for(want.slot) == want.pieces
      prove pieces_for(want.slot, plan) <= plan.count(pick => supply.use_of(pick, shelf).want == at)
    }
  }

  prove every at, lot in supply.shelves[shelf].lots {
    uses.count(use => use.lot == at) <= lot.count
  } by {
    prove plan.count(pick => supply.use_of(pick, shelf).lot == at)
      <= taken_from(Place { shelf, at }, supply.lot_of, plan)
  }

  served_is_never_short(supply.shelves[shelf], uses)
}
