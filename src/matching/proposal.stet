// Proposes which offers to ask for.
import time { Date }
import ./fit { Need, Offer }
import ./plans {
  Pick, Slot, choice_at, has_no_repeats, is_fitting, pieces_for, sets_gained, still_lacking,
}
import ./shares
import ./supply { Supply }
import ./turns { Turns }

// The offers are those that are free. The picks are in the order of their turns.
pub fn propose(
  needs: [Need],
  offers: [Offer],
  take turns: Turns,
  today: Date,
  now: Moment,
) -> List<Pick> {
  // Each pick is something that the elder has allowed, and can arrive in time.
  claim every pick in result { is_fitting(pick, needs, offers, today) }

  // No item is proposed twice.
  claim has_no_repeats(result)

  // Nobody is asked for part of a set that the proposal leaves unfinished.
  claim every pick in result {
    choice_at(pick.slot, needs) is some(choice)
      and (choice.promised + choice.awaited + pieces_for(pick.slot, result)) % choice.pieces == 0
  }

  // It asks for no more than is needed, beyond what's promised or awaited.
  claim every need in 0..needs.size { still_lacking(need, result, needs) >= 0 }

  var supply = shares.share_out(needs, Supply(needs, offers, today))
  spec shared_out = supply
  var picks = List<Pick>(), is_picked = List.filled(offers.size, false)
  slots = copy supply.slots
  for served, slot in slots {
    invariant every each: Slot {
      supply.wanted_for(each) >= 0
        and pieces_for(each, picks) + supply.wanted_for(each) == shared_out.wanted_for(each)
    }

    invariant every earlier in slots[..served] { supply.wanted_for(earlier) == 0 }
    invariant every pick in picks { is_fitting(pick, needs, offers, today) }
    invariant every pick in picks { is_picked[pick.offer] }
    invariant has_no_repeats(picks)

    if supply.wanted(slot) == 0 { continue }
    var candidates = suitable_offers(needs[slot.need], slot.choice, offers, is_picked, today)
    while supply.wanted(slot) > 0 {
      invariant every each: Slot {
        supply.wanted_for(each) >= 0
          and pieces_for(each, picks) + supply.wanted_for(each) == shared_out.wanted_for(each)
      }

      invariant every earlier in slots[..served] { supply.wanted_for(earlier) == 0 }
      invariant every at in candidates {
        is_fitting(Pick { slot, offer: at }, needs, offers, today) and not is_picked[at]
      }

      offer = give_next(slot, edit candidates, edit supply, turns, offers)
      picks.push(Pick { slot, offer })
      is_picked[offer] = true
      turns.note_proposed(offers[offer].household_id, now)
    }
  }

  prove shared_out.is_met_by(picks)
  picks
}

fn suitable_offers(
  need: Need,
  choice: Size,
  offers: [Offer],
  is_picked: [Bool],
  today: Date,
) -> List<Size> {
  claim every at in result {
    at < offers.size
      and not is_picked[at]
      and choice < need.choices.size
      and fit.is_suitable(offers[at], need.choices[choice], need.needed_by, today)
  }

  var found = List<Size>()
  for at, offer in offers {
    if not is_picked[at] and offer.suits(need.choices[choice], need.needed_by, today) {
      found.push(at)
    }
  }

  found
}

// Gives the slot the first candidate in turn that the other needs can do without.
fn give_next(
  slot: Slot,
  edit candidates: List<Size>,
  edit supply: Supply,
  turns: Turns,
  offers: [Offer],
) -> Size {
  proved require every at in candidates { at < offers.size }
  claim (old candidates).has(result)
  claim every other in candidates { other != result and (old candidates).has(other) }

  claim every each: Slot {
    supply.wanted_for(each) == (old supply).wanted_for(each) - Int(each == slot)
  }

  // A household is only passed over if its piece is the larger.
  claim every other in old candidates {
    if turns.is_ahead(offers[other], offers[result]) { offers[other].size > offers[result].size }
  }

  loop {
    invariant identical(supply, old supply)
    invariant every other in candidates { (old candidates).has(other) }
    invariant every other in old candidates {
      candidates.has(other) or every kept in candidates { offers[kept].size < offers[other].size }
    }

    first = turns.first(candidates, offers) else panic("there's enough for all that's wanted")
    if supply.try_give(slot, first) {
      candidates.retain(other => other != first)
      return first
    }

    // Slots are served in order of date, so every candidate is in time for all that remain. It's
    // this one's size that's needed elsewhere, and so is any that's as large.
    candidates.retain(other => offers[other].size < offers[first].size)
  }
}
