// Proposes which offers to ask for.
import time { Date }
import ./fit { Need, Offer }
import ./shares
import ./supply { Slot, Supply }
import ./turns { Turns }

// An offer, by its position, and what it's proposed for.
pub data Pick { slot: Slot, offer: Size }

// The offers are those that are free. The picks are in the order of their turns.
pub fn propose(
  needs: [Need],
  offers: [Offer],
  take turns: Turns,
  today: Date,
  now: Moment,
) -> List<Pick> {
  // Each pick is something that the elder has allowed, and can arrive in time.
  claim every pick in result { is_fitting(pick, needs, offers, today) }

  // No item is proposed twice.
  claim has_no_repeats(result)

  var supply = shares.share_out(needs, Supply(needs, offers, today))
  var picks = List<Pick>(), is_picked = List.filled(offers.size, false)
  for slot in copy supply.slots {
    invariant every pick in picks { is_fitting(pick, needs, offers, today) }
    invariant every pick in picks { is_picked[pick.offer] }
    invariant has_no_repeats(picks)

    if supply.wanted(slot) == 0 { continue }
    var candidates = suitable_offers(needs[slot.need], slot.choice, offers, is_picked, today)
    while supply.wanted(slot) > 0 {
      invariant every at in candidates {
        is_fitting(Pick { slot, offer: at }, needs, offers, today) and not is_picked[at]
      }

      offer = give_next(slot, edit candidates, edit supply, turns, offers)
      picks.push(Pick { slot, offer })
      is_picked[offer] = true
      turns.note_proposed(offers[offer].household_id, now)
    }
  }

  picks
}

spec fn is_fitting(pick: Pick, needs: [Need], offers: [Offer], today: Date) -> Bool {
  need = needs.get(pick.slot.need) else return false
  choice = need.choices.get(pick.slot.choice) else return false
  offer = offers.get(pick.offer) else return false
  fit.is_suitable(offer, choice, need.needed_by, today)
}

spec fn has_no_repeats(picks: [Pick]) -> Bool {
  every i in 0..picks.size {
    every j in 0..i { picks[i].offer != picks[j].offer }
  }
}

fn suitable_offers(
  need: Need,
  choice: Size,
  offers: [Offer],
  is_picked: [Bool],
  today: Date,
) -> List<Size> {
  claim every at in result {
    at < offers.size
      and not is_picked[at]
      and choice < need.choices.size
      and fit.is_suitable(offers[at], need.choices[choice], need.needed_by, today)
  }

  var found = List<Size>()
  for at, offer in offers {
    if not is_picked[at] and offer.suits(need.choices[choice], need.needed_by, today) {
      found.push(at)
    }
  }

  found
}

// Gives the slot the first candidate in turn that the other needs can do without.
fn give_next(
  slot: Slot,
  edit candidates: List<Size>,
  edit supply: Supply,
  turns: Turns,
  offers: [Offer],
) -> Size {
  proved require every at in candidates { at < offers.size }
  claim (old candidates).has(result)
  claim every other in candidates { other != result and (old candidates).has(other) }

  // A household is only passed over if its piece is the larger.
  claim every other in old candidates {
    if turns.is_ahead(offers[other], offers[result]) { offers[other].size > offers[result].size }
  }

  loop {
    invariant every other in candidates { (old candidates).has(other) }
    invariant every other in old candidates {
      candidates.has(other) or every kept in candidates { offers[kept].size < offers[other].size }
    }

    first = turns.first(candidates, offers) else panic("there's enough for all that's wanted")
    if supply.try_give(slot, first) {
      candidates.retain(other => other != first)
      return first
    }

    // Slots are served in order of date, so every candidate is in time for all that remain. It's
    // this one's size that's needed elsewhere, and so is any that's as large.
    candidates.retain(other => offers[other].size < offers[first].size)
  }
}
