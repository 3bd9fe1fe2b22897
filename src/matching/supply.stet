// Answers one question quickly: could the free offers provide all of the pieces that are wanted, at
// once? It doesn't say which offer goes where, and so leaves that to the households' turns.
import time { Date }
import ./fit { Need, Offer }
import ./plans { Pick, Slot, choice_at, pieces_for }

// Kinds don't compete for offers, so each has a shelf of its own. On a shelf, a size is known by
// its level, which is its position among the sizes that are wanted.
type Shelf { sizes: List<Int> = [], wants: List<Want> = [], lots: List<Lot> = [] }

type Want { slot: ProofOnly<Slot>, due: Int, level: Size, pieces: Int = 0 }

// Offers that are interchangeable: they're of one level, and in time for the same wants.
type Lot { first_want: Size, level: Size, count: Int }

type Place { shelf: Size, at: Size }

pub type Supply {
  pub readonly slots: List<Slot>,  // The soonest come first, and then the largest.
  shelves: List<Shelf>,
  want_of: Map<Slot, Place>,
  lot_of: Map<Size, Place>,  // By an offer's position. One that suits nothing is left out.
}
  // Each slot has a want of its own, and nothing else is wanted.
  claim every slot, place in @want_of {
    want_at(@shelves, place) is some(want) and want.slot == slot
  }
  claim every place: Place {
    if want_at(@shelves, place) is some(want) and want.pieces != 0 {
      @want_of.get(want.slot) == place
    }
  }

spec fn want_at(shelves: [Shelf], place: Place) -> Want? {
  shelf = shelves.get(place.shelf) else return none
  shelf.wants.get(place.at)
}

pub spec fn Supply.wanted_for(self, slot: Slot) -> Int {
  place = @want_of.get(slot) else return 0
  want_at(@shelves, place)?.pieces else 0
}

// The plan has just the pieces that are wanted.
pub spec fn Supply.is_met_by(self, plan: [Pick]) -> Bool {
  every slot: Slot { pieces_for(slot, plan) == @wanted_for(slot) }
}

spec fn wants_nothing(shelves: [Shelf]) -> Bool {
  every shelf in shelves {
    every want in shelf.wants { want.pieces == 0 }
  }
}

// At first, nothing is wanted.
pub fn Supply.new(needs: [Need], offers: [Offer], today: Date) -> Supply {
  claim every slot: Slot { result.wanted_for(slot) == 0 }
  claim every slot: Slot {
    result.slots.has(slot) == (choice_at(slot, needs) is not none)
  }

  var supply = Supply { slots: slots_in_order(needs), shelves: [], want_of: Map(), lot_of: Map() }
  by_kind = supply.slots.group_by(slot => needs[slot.need].choices[slot.choice].kind)
  for kind, slots in by_kind {
    invariant wants_nothing(supply.shelves)

    supply.add_shelf(kind, slots, needs, offers, today)
  }

  supply
}

fn slots_in_order(needs: [Need]) -> List<Slot> {
  claim every slot: Slot { result.has(slot) == (choice_at(slot, needs) is not none) }

  var slots = List<Slot>()
  for need in 0..needs.size {
    invariant every slot: Slot {
      slots.has(slot) == (slot.need < need and choice_at(slot, needs) is not none)
    }

    spec earlier = slots
    for choice in 0..needs[need].choices.size {
      invariant every slot: Slot {
        slots.has(slot) == (earlier.has(slot) or (slot.need == need and slot.choice < choice))
      }

      slots.push(Slot { need, choice })
    }
  }

  slots.sorted_by(slot => (needs[slot.need].needed_by, -needs[slot.need].choices[slot.choice].size))
}

fn Supply.add_shelf(
  edit self,
  kind: Str,
  slots: [Slot],
  needs: [Need],
  offers: [Offer],
  today: Date,
) {
  proved require wants_nothing(@shelves)
  claim wants_nothing(@shelves)

  var shelf = Shelf {}
  for slot in slots {
    _ = shelf.sizes.push_unique(needs[slot.need].choices[slot.choice].size)
  }

  shelf.sizes.sort()

  for at, slot in slots {
    invariant shelf.wants.size == at and every want in shelf.wants { want.pieces == 0 }
    invariant every each, place in @want_of {
      want_at(@shelves + [shelf], place) is some(want) and want.slot == each
    }

    need = needs[slot.need]
    level = shelf.sizes.partition_point(size => size < need.choices[slot.choice].size)
    shelf.wants.push(Want { slot: proof_only(slot), due: need.needed_by.day_number(), level })
    @want_of[slot] = Place { shelf: @shelves.size, at }
  }

  var alike = Map<(Size, Size), List<Size>>()
  for at, offer in offers {
    if offer.kind != kind { continue }
    first_want = shelf.wants.partition_point(want => want.due < offer.arrival(today))
    levels_met = shelf.sizes.partition_point(size => size <= offer.size)
    if first_want < shelf.wants.size and levels_met > 0 {
      alike.get_or_insert((first_want, levels_met - 1), []).push(at)
    }
  }

  for lot in alike.entry_list().sorted_by(lot => lot.key) {
    for offer in lot.value {
      @lot_of[offer] = Place { shelf: @shelves.size, at: shelf.lots.size }
    }

    shelf.lots.push(Lot { first_want: lot.key.0, level: lot.key.1, count: lot.value.size })
  }

  @shelves.push(shelf)
}

// Serves the wants in order of date, each from the smallest pieces that will do. That's never a
// mistake: whatever has arrived for one want is in time for all the later ones, so only size tells
// those pieces apart.
fn Shelf.is_enough(self) -> Bool {
  var arrived = List.filled(@sizes.size, 0), next_lot = 0
  for at, want in @wants {
    while next_lot < @lots.size and @lots[next_lot].first_want == at {
      arrived[@lots[next_lot].level] += @lots[next_lot].count
      next_lot += 1
    }

    var short = want.pieces, level = want.level
    while short > 0 {
      if level == arrived.size { return false }
      used = min(short, arrived[level])
      arrived[level] -= used
      short -= used
      level += 1
    }
  }

  true
}

fn Supply.place_of(self, slot: Slot) -> Place {
  @want_of.get(slot) else panic("every slot has a want")
}

pub fn Supply.wanted(self, slot: Slot) -> Int {
  claim result == @wanted_for(slot)

  place = @place_of(slot)
  @shelves[place.shelf].wants[place.at].pieces
}

pub fn Supply.set_wanted(edit self, slot: Slot, pieces: Int) {
  claim every each: Slot {
    @wanted_for(each) == if each == slot { pieces } else { (old self).wanted_for(each) }
  }

  place = @place_of(slot)
  @shelves[place.shelf].wants[place.at].pieces = pieces
}

// Whether there's enough for all that's wanted of this slot's kind.
pub fn Supply.is_enough(self, slot: Slot) -> Bool { @shelves[@place_of(slot).shelf].is_enough() }

// Gives the slot an offer that suits it, unless that would leave too little for the rest.
pub fn Supply.try_give(edit self, slot: Slot, offer: Size) -> Bool {
  claim result or identical(self, old self)
  claim if result {
    every each: Slot {
      @wanted_for(each) == (old self).wanted_for(each) - Int(each == slot)
    }
  }

  want = @place_of(slot)
  lot = @lot_of.get(offer) else panic("an offer that suits a slot has a lot")
  edit shelf = @shelves[want.shelf]
  shelf.wants[want.at].pieces -= 1
  shelf.lots[lot.at].count -= 1
  if shelf.is_enough() { return true }

  shelf.wants[want.at].pieces += 1
  shelf.lots[lot.at].count += 1
  false
}
