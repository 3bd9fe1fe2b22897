// Answers one question quickly: could the free offers provide all of the pieces that are wanted, at
// once? It doesn't say which offer goes where, and so leaves that to the households' turns.
part stocking, proofs/shelf, proofs/supply

import time { Date }
import ./fit { Need, Offer }
import ./plans {
  Pick, Slot, choice_at, due_day, has_no_repeats, is_by_date, is_fitting, is_possible, pieces_for,
}

// Kinds don't compete for offers, so each has a shelf of its own. On a shelf, a size is known by
// its level, which is its position among the sizes that are wanted.
type Shelf { sizes: List<Int> = [], wants: List<Want> = [], lots: List<Lot> = [] }

type Want { slot: ProofOnly<Slot>, due: Int, level: Size, pieces: Int = 0 }

// Offers that are interchangeable: they're of one level, and in time for the same wants.
type Lot { first_want: Size, level: Size, count: Int, offers: ProofOnly<List<Size>> }

// Where a want or a lot is kept.
type Spot { shelf: Size, at: Size }

pub type Supply {
  pub readonly slots: List<Slot>,  // The soonest come first, and then the largest.
  shelves: List<Shelf>,
  want_of: Map<Slot, Spot>,
  lot_of: Map<Size, Spot>,  // By an offer's position. One that suits nothing is left out.
}
  claim every shelf in @shelves { shelf.is_in_order() }
  // Each slot has a want of its own, and nothing else is wanted.
  claim every slot, spot in @want_of { want_at(@shelves, spot) is some(want) and want.slot == slot }
  claim every spot: Spot {
    if want_at(@shelves, spot) is some(want) and want.pieces != 0 {
      @want_of.get(want.slot) == spot
    }
  }

pub spec fn Supply.wanted_for(self, slot: Slot) -> Int {
  spot = @want_of.get(slot) else return 0
  want_at(@shelves, spot)?.pieces else 0
}

// The plan has just the pieces that are wanted.
pub spec fn Supply.is_met_by(self, plan: [Pick]) -> Bool {
  every slot: Slot { pieces_for(slot, plan) == @wanted_for(slot) }
}

// The plan has at least the pieces that are wanted.
pub spec fn Supply.is_covered_by(self, plan: [Pick]) -> Bool {
  every slot: Slot { 0 <= @wanted_for(slot) <= pieces_for(slot, plan) }
}

// Each pick suits its slot, and what hasn't been given yet is enough for them all.
pub spec fn Supply.has_stock_for(self, plan: [Pick]) -> Bool {
  opaque
  (every pick in plan { @can_give(pick) }) and every spot: Spot {
    if lot_at(@shelves, spot) is some(lot) { taken_from(spot, @lot_of, plan) <= lot.count }
  }
}

pub spec fn Supply.has_same_stock(self, other: Supply) -> Bool {
  @slots == other.slots
    and every plan: List<Pick> { @has_stock_for(plan) == other.has_stock_for(plan) }
}

// The pick is no longer wanted, and there's stock for the rest of any plan that began with it.
pub spec fn Supply.has_given(self, pick: Pick, before: Supply) -> Bool {
  (every slot: Slot {
    @wanted_for(slot) == before.wanted_for(slot) - Int(slot == pick.slot)
  })
    and every plan: List<Pick> {
      if before.has_stock_for(plan) and plan.first() == pick { @has_stock_for(plan[1..]) }
    }
}

// No way of providing what's wanted begins with this pick.
pub spec fn Supply.rules_out(self, pick: Pick) -> Bool {
  every plan: List<Pick> {
    if @has_stock_for(plan) and @is_met_by(plan) { plan.first() != some(pick) }
  }
}

// No way of providing what's wanted gives this slot an offer that suits the other.
pub spec fn Supply.keeps_from(self, slot: Slot, other: Slot) -> Bool {
  every plan: List<Pick> {
    every pick in plan {
      if @has_stock_for(plan) and @is_met_by(plan) and pick.slot == slot {
        not @has_stock_for([Pick { ..pick, slot: other }])
      }
    }
  }
}

// At first, nothing is wanted.
pub fn Supply.new(needs: [Need], offers: [Offer], today: Date) -> Supply {
  claim every slot: Slot { result.wanted_for(slot) == 0 }
  claim every slot: Slot {
    result.slots.has(slot) == (choice_at(slot, needs) is not none)
  }

  claim is_by_date(result.slots, needs)

  // No offer is overlooked.
  claim every plan: List<Pick> {
    if is_possible(plan, needs, offers, today) { result.has_stock_for(plan) }
  }

  var supply = Supply { slots: slots_in_order(needs), shelves: [], want_of: Map(), lot_of: Map() }
  by_kind = slots_by_kind(supply.slots, needs)
  for kind, slots in by_kind {
    invariant every pick: Pick {
      if is_fitting(pick, needs, offers, today) and not _rest.has(offers[pick.offer].kind) {
        supply.can_give(pick)
      }
    }

    supply.add_shelf(kind, slots, needs, offers, today)
  }

  prove every plan: List<Pick> {
    if is_possible(plan, needs, offers, today) { supply.has_stock_for(plan) }
  } by {
    has_stock_at_first(supply, plan)
  }

  supply
}

// Serves the wants in order of date, each from the smallest pieces that will do. That's never a
// mistake: whatever has arrived for one want is in time for all the later ones, so only size tells
// those pieces apart.
fn Shelf.is_enough(self) -> Bool {
  claim if @never_runs_short() { result }

  var arrived = List.filled(@sizes.size, 0), next_lot: Size = 0
  for at, want in @wants {
    invariant if @is_in_order() { @starts_lots_for(at, next_lot) }
    invariant if @never_runs_short() {
      (every count in arrived { count >= 0 }) and every level in 0..=arrived.size {
        from_level(arrived, level) >= @left_before(at, level)
      }
    }

    next_lot = @add_arrivals(at, next_lot, edit arrived)
    if not want.take_smallest(edit arrived) { return false }
  }

  true
}

// Adds the lots that are first in time for this want, and returns the position of the next.
inline fn Shelf.add_arrivals(self, at: Size, first_lot: Size, edit arrived: List<Int>) -> Size {
  proved require first_lot <= @lots.size
  claim result <= @lots.size and arrived.size == old arrived.size
  claim if (every lot in @lots { lot.count >= 0 }) and (every count in old arrived { count >= 0 }) {
    every count in arrived { count >= 0 }
  }

  claim if @is_in_order() and @starts_lots_for(at, first_lot) {
    @starts_lots_for(at + 1, result) and every level in 0..=arrived.size {
      from_level(arrived, level) == from_level(old arrived, level) + arriving(@lots, at, level)
    }
  }

  var next_lot = first_lot
  while next_lot < @lots.size and @lots[next_lot].first_want == at {
    invariant every level in 0..=arrived.size {
      from_level(arrived, level)
        == from_level(old arrived, level) + arriving(@lots[first_lot..next_lot], at, level)
    }

    arrived[@lots[next_lot].level] += @lots[next_lot].count
    next_lot += 1
  }

  prove every level in 0..=arrived.size {
    if @is_in_order() and @starts_lots_for(at, first_lot) {
      arriving(@lots[first_lot..next_lot], at, level) == arriving(@lots, at, level)
    }
  } by {
    only_these_arrive(self, at, level, first_lot, next_lot)
  }

  next_lot
}

// Returns false if there are too few pieces that are large enough.
inline fn Want.take_smallest(self, edit arrived: List<Int>) -> Bool {
  claim arrived.size == old arrived.size
  claim if (every count in old arrived { count >= 0 })
      and 0 <= @pieces <= from_level(old arrived, @level) {
    result and (every count in arrived { count >= 0 }) and every level in 0..=arrived.size {
      had = from_level(old arrived, level)
      from_level(arrived, level)
        >= if level <= @level {
          had - @pieces
        } else {
          min(had, from_level(old arrived, @level) - @pieces)
        }
    }
  }

  claim if @level > arrived.size { result and arrived == old arrived }

  var short = @pieces, level = @level
  while short > 0 {
    invariant if short > 0 {
      from_level(arrived, level) == from_level(old arrived, @level) - @pieces + short
    }

    invariant every each in 0..=arrived.size {
      from_level(arrived, each)
        == if each >= level {
          from_level(old arrived, each)
        } else {
          from_level(old arrived, min(each, @level)) - @pieces + short
        }
    }

    if level == arrived.size { return false }
    used = min(short, arrived[level])
    spec before = arrived
    arrived[level] -= used
    proof one_level_changes(before, arrived, level)
    short -= used
    level += 1
  }

  true
}

fn Supply.spot_of(self, slot: Slot) -> Spot {
  @want_of.get(slot) else panic("every slot has a want")
}

pub fn Supply.wanted(self, slot: Slot) -> Int {
  claim result == @wanted_for(slot)

  spot = @spot_of(slot)
  @shelves[spot.shelf].wants[spot.at].pieces
}

pub fn Supply.set_wanted(edit self, slot: Slot, pieces: Int) {
  claim every each: Slot {
    @wanted_for(each) == if each == slot { pieces } else { (old self).wanted_for(each) }
  }

  claim @has_same_stock(old self)

  spot = @spot_of(slot)
  @shelves[spot.shelf].wants[spot.at].pieces = pieces
}

// Whether there's enough for all that's wanted of this slot's kind.
pub fn Supply.is_enough(self, slot: Slot) -> Bool {
  // If there's a way, it finds that there is.
  claim every plan: List<Pick> {
    if @has_stock_for(plan) and @is_covered_by(plan) { result }
  }

  shelf = @spot_of(slot).shelf
  prove every plan: List<Pick> {
    if @has_stock_for(plan) and @is_covered_by(plan) { @shelves[shelf].never_runs_short() }
  } by {
    serves_each_shelf(self, plan, shelf)
  }

  @shelves[shelf].is_enough()
}

// Whether there's a way to provide all that's wanted of this slot's kind, in which the slot takes
// an offer that suits the other too.
pub fn Supply.could_take_from(self, slot: Slot, other: Slot) -> Bool {
  claim result or @keeps_from(slot, other)

  (own, others) = (@spot_of(slot), @spot_of(other))
  if own.shelf != others.shelf or @wanted(slot) == 0 { return false }
  narrowed = @shelves[own.shelf].with_piece_for_both(own.at, others.at)
  prove every plan: List<Pick> {
    every at, pick in plan {
      if @has_stock_for(plan)
          and @is_met_by(plan)
          and pick.slot == slot
          and @can_give(Pick { ..pick, slot: other }) {
        narrowed.never_runs_short()
      }
    }
  } by {
    serves_each_shelf(self, plan, own.shelf)
    serves_both(@shelves[own.shelf], narrowed, @uses_of(plan, own.shelf), at, others.at)
  }

  narrowed.is_enough()
}

// Makes one of this want's pieces a want of its own, which has to suit the other as well.
fn Shelf.with_piece_for_both(self, at: Size, other: Size) -> Shelf {
  claim result.has_piece_for_both(self, at, other)

  (sooner, level) = (min(at, other), max(@wants[at].level, @wants[other].level))
  var wants = copy @wants
  wants[at].pieces -= 1
  wants.insert(sooner + 1, Want { ..@wants[sooner], level, pieces: 1 })
  lots = @lots.map(lot => Lot { ..lot, first_want: lot.first_want + Int(lot.first_want > sooner) })
  Shelf { sizes: @sizes, wants, lots }
}

// Gives the slot an offer that suits it, unless that would leave too little for the rest.
pub fn Supply.try_give(edit self, slot: Slot, offer: Size) -> Bool {
  claim result or (identical(self, old self) and (old self).rules_out(Pick { slot, offer }))
  claim if result { @has_given(Pick { slot, offer }, old self) }

  @give(slot, offer, 1)
  prove every plan: List<Pick> {
    if (old self).has_stock_for(plan)
        and (old self).is_met_by(plan)
        and plan.first() == Pick { slot, offer } {
      @has_stock_for(plan[1..]) and @is_covered_by(plan[1..])
    }
  }

  if @is_enough(slot) { return true }
  @give(slot, offer, -1)
  false
}

inline fn Supply.give(edit self, slot: Slot, offer: Size, pieces: Int) {
  claim if pieces == 1 { @has_given(Pick { slot, offer }, old self) }

  want = @spot_of(slot)
  lot = @lot_of.get(offer) else panic("an offer that suits a slot has a lot")
  @shelves[want.shelf].wants[want.at].pieces -= pieces
  @shelves[lot.shelf].lots[lot.at].count -= pieces

  prove every pick: Pick { @can_give(pick) == (old self).can_give(pick) }
  prove every spot: Spot {
    if lot_at(@shelves, spot) is some(now) {
      lot_at(old @shelves, spot) is some(was)
        and now.count == was.count - if spot == lot { pieces } else { 0 }
    }
  }
}
