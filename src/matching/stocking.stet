// Sorts the needs and the offers onto a new supply's shelves.
part of supply

// A lot's first want and level, with its offers.
type Alike = MapEntry<(Size, Size), List<Size>>

fn slots_by_kind(slots: [Slot], needs: [Need]) -> Map<Text, List<Slot>> {
  proved require is_by_date(slots, needs)
  proved require every slot: Slot { slots.has(slot) == (choice_at(slot, needs) is not none) }
  claim every slot: Slot {
    if choice_at(slot, needs) is some(choice) { result.has(choice.kind) }
  }

  claim every _, group in result { is_by_date(group, needs) }
  claim every kind, group in result {
    every slot: Slot { group.has(slot) == is_of_kind(slot, kind, needs) }
  }

  slots.group_by(slot => needs[slot.need].choices[slot.choice].kind)
}

fn slots_in_order(needs: [Need]) -> List<Slot> {
  claim every slot: Slot { result.has(slot) == (choice_at(slot, needs) is not none) }
  claim is_by_date(result, needs)

  var slots = List<Slot>()
  for need in 0..needs.size {
    invariant every slot: Slot {
      slots.has(slot) == (slot.need < need and choice_at(slot, needs) is not none)
    }

    spec earlier = slots
    for choice in 0..needs[need].choices.size {
      invariant every slot: Slot {
        slots.has(slot) == (earlier.has(slot) or (slot.need == need and slot.choice < choice))
      }

      slots.push(Slot { need, choice })
    }
  }

  slots.sorted_by(slot => (needs[slot.need].needed_by, -needs[slot.need].choices[slot.choice].size))
}

fn Supply.add_shelf(
  edit self,
  kind: Str,
  slots: [Slot],
  needs: [Need],
  offers: [Offer],
  today: Date,
) {
  proved require wants_nothing(@shelves) and is_untouched(@shelves, @lot_of)
  proved require is_by_date(slots, needs)
  proved require every slot: Slot { slots.has(slot) == is_of_kind(slot, kind, needs) }
  claim wants_nothing(@shelves) and is_untouched(@shelves, @lot_of)
  claim every pick: Pick {
    if is_fitting(pick, needs, offers, today)
        and (slots.has(pick.slot) or (old self).can_give(pick)) {
      @can_give(pick)
    }
  }

  var shelf = Shelf(slots, needs)
  spec empty = shelf
  shelve_wants(slots, @shelves.size, edit @want_of)
  shelf.add_lots(kind, offers, today, @shelves.size, edit @lot_of)
  @shelves.push(shelf)

  prove every pick: Pick {
    if is_fitting(pick, needs, offers, today) and slots.has(pick.slot) { @can_give(pick) }
  } by {
    prove @want_of.get(pick.slot) is some(spot)
      and empty.would_take(spot.at, offers[pick.offer], today)
  }
}

// It has a want for each slot, and no lots yet.
fn Shelf.new(slots: [Slot], needs: [Need]) -> Shelf {
  proved require is_by_date(slots, needs)
  claim result.lots.is_empty() and result.can_be_searched() and result.wants.size == slots.size
  claim every at, slot in slots {
    result.wants.get(at) is some(want) and want.stands_for(slot, result.sizes, needs)
  }

  var sizes = List<Int>()
  for at, slot in slots {
    invariant every earlier in slots[..at] {
      choice_at(earlier, needs) is some(choice) and sizes.has(choice.size)
    }

    _ = sizes.push_unique(needs[slot.need].choices[slot.choice].size)
  }

  sizes.sort()

  var wants = List<Want>()
  for at, slot in slots {
    invariant wants.size == at
    invariant every earlier, want in wants { want.stands_for(slots[earlier], sizes, needs) }

    need = needs[slot.need]
    level = sizes.partition_point(size => size < need.choices[slot.choice].size)
    wants.push(Want { slot: proof_only(slot), due: need.needed_by.day_number(), level })
  }

  Shelf { sizes, wants }
}

fn shelve_wants(slots: [Slot], shelf: Size, edit want_of: Map<Slot, Spot>) {
  claim every slot: Slot {
    slots.has(slot) or want_of.get(slot) == (old want_of).get(slot)
  }

  claim every slot in slots {
    want_of.get(slot) is some(spot) and spot.shelf == shelf and slots.get(spot.at) == slot
  }

  for at, slot in slots { want_of[slot] = Spot { shelf, at } }
}

// Returns the first want and the level of the offer's lot, or none if it suits nothing.
fn Shelf.key_of(self, offer: Offer, today: Date) -> (Size, Size)? {
  proved require @can_be_searched()
  claim if result is some(key) { @is_key_for(key, offer, today) }
  claim every at in 0..@wants.size {
    if @would_take(at, offer, today) { result is not none }
  }

  arrival = offer.arrival(today)
  first_want = @wants.partition_point(want => want.due < arrival)
  levels_met = @sizes.partition_point(size => size <= offer.size)
  if first_want < @wants.size and levels_met > 0 { (first_want, levels_met - 1) } else { none }
}

fn Shelf.group_alike(
  self,
  kind: Str,
  offers: [Offer],
  today: Date,
) -> Map<(Size, Size), List<Size>> {
  proved require @can_be_searched()
  claim @is_grouped(result.entry_list(), kind, offers, today)

  var alike = Map<(Size, Size), List<Size>>()
  for at, offer in offers {
    invariant every key, members in alike {
      every member in members {
        member < offers.size
          and offers[member].kind == kind
          and @is_key_for(key, offers[member], today)
      }
    }

    invariant every earlier in 0..at {
      if offers[earlier].kind == kind and @has_use_for(offers[earlier], today) {
        any key: (Size, Size) { alike.get(key) is some(members) and members.has(earlier) }
      }
    }

    if offer.kind != kind { continue }
    key = @key_of(offer, today) else continue
    alike.get_or_insert(key, []).push(at)
  }

  alike
}

// `shelf` is this one's position.
fn Shelf.add_lots(
  edit self,
  kind: Str,
  offers: [Offer],
  today: Date,
  shelf: Size,
  edit lot_of: Map<Size, Spot>,
) {
  proved require @can_be_searched() and @lots.is_empty()
  claim @is_in_order() and every lot in @lots { lot.count == lot.offers.size }
  claim every offer: Size {
    lot_of.get(offer) == (old lot_of).get(offer)
      or (old self).is_shelved(offer, lot_of.get(offer), shelf, @lots, kind, offers, today)
  }

  claim every at, offer in offers {
    if offer.kind == kind and (old self).has_use_for(offer, today) {
      (old self).is_shelved(at, lot_of.get(at), shelf, @lots, kind, offers, today)
    }
  }

  alike = @group_alike(kind, offers, today).entry_list().sorted_by(lot => lot.key)
  prove @is_grouped(alike, kind, offers, today)
  @lots = alike.map(lot => Lot(lot))
  shelve_lots(alike, shelf, edit lot_of)
}

fn Lot.new(alike: Alike) -> Lot {
  Lot {
    first_want: alike.key.0,
    level: alike.key.1,
    count: alike.value.size,
    offers: proof_only(alike.value),
  }
}

fn shelve_lots(alike: [Alike], shelf: Size, edit lot_of: Map<Size, Spot>) {
  claim every offer: Size {
    lot_of.get(offer) == (old lot_of).get(offer) or is_among(offer, lot_of.get(offer), shelf, alike)
  }

  claim every lot in alike {
    every offer in lot.value { is_among(offer, lot_of.get(offer), shelf, alike) }
  }

  for at, lot in alike {
    spec before = lot_of
    for shelved, offer in lot.value {
      invariant every each: Size {
        lot_of.get(each)
          == if lot.value[..shelved].has(each) {
            some(Spot { shelf, at })
          } else {
            before.get(each)
          }
      }

      lot_of[offer] = Spot { shelf, at }
    }
  }
}
