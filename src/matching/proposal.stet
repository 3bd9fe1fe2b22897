// Proposes which offers to ask for.
part proofs/proposal

import time { Date }
import ./fit { Need, Offer }
import ./plans {
  Pick, Slot, choice_at, due_day, has_no_repeats, helps_no_more, is_fitting, is_left_over,
  is_possible, pieces_for, sets_gained, still_lacking,
}
import ./allotment
import ./supply { Supply }
import ./turns { Place, Rank, Turns }

// The offers are those that are free. The picks are in the order of their turns.
pub fn propose(needs: [Need], offers: [Offer], take turns: Turns, today: Date) -> List<Pick> {
  // Each pick is something that the elder has allowed, and can arrive in time.
  claim every pick in result { is_fitting(pick, needs, offers, today) }

  // No item is proposed twice.
  claim has_no_repeats(result)

  // Nobody is asked for part of a set that the proposal leaves unfinished.
  claim every pick in result {
    choice_at(pick.slot, needs) is some(choice)
      and (choice.promised + choice.awaited + pieces_for(pick.slot, result)) % choice.pieces == 0
  }

  // It asks for no more than is needed, beyond what's promised or awaited.
  claim every need in 0..needs.size { still_lacking(need, result, needs) >= 0 }

  // It leaves nothing lacking that could be had as well, even by trading its offers around.
  claim every rival: List<Pick> {
    if is_possible(rival, needs, offers, today)
        and (every slot: Slot { pieces_for(slot, rival) >= pieces_for(slot, result) }) {
      helps_no_more(rival, result, needs)
    }
  }

  // No begun set takes the thing itself from a need that's left short, and is as large as the set.
  claim every need in 0..needs.size {
    itself = Slot { need, choice: 0 }
    every pick in result {
      if still_lacking(need, result, needs) > 0
          and plans.is_begun_and_no_larger(pick.slot, itself, needs) {
        not is_fitting(Pick { ..pick, slot: itself }, needs, offers, today)
      }
    }
  }

  // Its mix comes from the needs and the offers alone.
  claim allotment.allot(needs, Supply(needs, offers, today)).is_met_by(result)

  // The soonest pieces come first, and then those whose choice is worth most.
  claim every at, pick in result {
    every earlier in result[..at] { may_precede(earlier.slot, pick.slot, needs, old turns) }
  }

  // Each piece is given to the offer that's first in turn, unless there would then be no way to
  // provide the rest.
  claim every rival: List<Pick> {
    if is_possible(rival, needs, offers, today)
        and (every slot: Slot { pieces_for(slot, rival) == pieces_for(slot, result) }) {
      is_as_fair(result, rival, old turns, offers)
    }
  }

  // So no offer is proposed while a suitable one that's ahead of it is left over.
  claim every at, pick in result {
    every offer: Size {
      if is_left_over(offer, result) and is_fitting(Pick { ..pick, offer }, needs, offers, today) {
        not is_ahead_after(result[..at], offer, pick.offer, old turns, offers)
      }
    }
  }

  // None that's left over would have been less over the share, or as far and asked less recently.
  claim every at, pick in result {
    every offer: Size {
      if is_left_over(offer, result) and is_fitting(Pick { ..pick, offer }, needs, offers, today) {
        taken = place_after(result[..at], offers[pick.offer], old turns, offers)
        left = place_after(result[..at], offers[offer], old turns, offers)
        taken.over_share < left.over_share
          or (taken.over_share == left.over_share and not left.was_asked_before(taken))
      }
    }
  }

  var supply = allotment.allot(needs, Supply(needs, offers, today))
  spec start = Start { needs, offers, turns, supply, today }
  var picks = List<Pick>(), is_picked = List.filled(offers.size, false)
  slots = in_order_of_turns(supply.slots, needs, turns)
  for served, slot in slots {
    invariant start.leaves(picks, supply) and start.is_fair(picks) and start.has_noted(picks, turns)
    invariant every earlier in slots[..served] { supply.wanted_for(earlier) == 0 }
    invariant is_possible(picks, needs, offers, today)
    invariant is_picked.size == offers.size
      and every at in 0..offers.size { is_picked[at] != is_left_over(at, picks) }

    if supply.wanted(slot) == 0 { continue }
    kind = needs[slot.need].choices[slot.choice].kind
    var candidates = suitable_offers(needs[slot.need], slot.choice, offers, is_picked, today)
    while supply.wanted(slot) > 0 {
      invariant every earlier in slots[..served] { supply.wanted_for(earlier) == 0 }
      invariant is_possible(picks, needs, offers, today)
      invariant start.has_candidates(picks, slot, candidates)
      invariant start.has_noted(picks, turns)
      invariant start.is_in_order(picks, slots[served..])

      spec before = supply
      spec considered = candidates
      prove is_soonest_wanted(slot, supply, needs)
      offer = give_next(slot, kind, edit candidates, edit supply, turns, offers)
      proof stays_fair(start, picks, before, turns, considered, Pick { slot, offer })
      proof keeps_its_candidates(start, picks, before, considered, candidates, Pick { slot, offer })
      proof still_leaves(start, picks, before, supply, Pick { slot, offer })
      picks.push(Pick { slot, offer })
      is_picked[offer] = true
      turns.note_proposed(offers[offer])
    }
  }

  prove start.is_a_way(picks)
  prove every at, pick in picks {
    every offer: Size {
      if is_left_over(offer, picks) and is_fitting(Pick { ..pick, offer }, needs, offers, today) {
        not is_ahead_after(picks[..at], offer, pick.offer, start.turns, offers)
      }
    }
  } by {
    none_left_is_ahead(start, picks, at, offer)
  }

  prove start.supply.has_stock_for(picks)
  prove every pick: Pick {
    if is_fitting(pick, needs, offers, today) { start.supply.has_stock_for([pick]) }
  } by {
    prove is_possible([pick], needs, offers, today)
  }

  picks
}

// Worths, shares and standings never change how many pieces each choice gets, or what's lacking.
pub proof fn turns_leave_the_mix_alone(
  needs: [Need],
  offers: [Offer],
  one: Turns,
  other: Turns,
  today: Date,
) {
  claim if propose(needs, offers, one, today) returns plan
      and propose(needs, offers, other, today) returns rival {
    (every slot: Slot { pieces_for(slot, plan) == pieces_for(slot, rival) })
      and every need in 0..needs.size {
        still_lacking(need, plan, needs) == still_lacking(need, rival, needs)
      }
  }
}

// A household that a proposal has named counts as asked more recently than any that it hasn't,
// whenever they were really asked.
pub proof fn named_counts_as_asked_last(
  earlier: [Pick],
  named: Offer,
  other: Offer,
  turns: Turns,
  offers: [Offer],
) {
  require any pick in earlier { offers.get(pick.offer)?.household_id == named.household_id }
  require every pick in earlier { offers.get(pick.offer)?.household_id != other.household_id }
  require turns.standing(other.household_id).last_asked is :not_yet | :at(_)
  claim place_after(earlier, other, turns, offers)
    .was_asked_before(place_after(earlier, named, turns, offers))
}

// How far over the share each pick takes its household, counting the picks before it.
pub fn over_shares(picks: [Pick], offers: [Offer], take turns: Turns) -> List<Int> {
  require every pick in picks { pick.offer < offers.size }
  claim result.size == picks.size
  claim every at, pick in picks {
    result[at] == place_after(picks[..at], offers[pick.offer], old turns, offers).over_share
  }

  var found = List<Int>()
  for at, pick in picks {
    invariant has_noted(turns, picks[..at], old turns, offers)

    found.push(turns.over_share(offers[pick.offer]))
    turns.note_proposed(offers[pick.offer])
  }

  found
}

// Where the rival first fills a slot differently, its offer isn't ahead of the plan's.
spec fn is_as_fair(plan: [Pick], rival: [Pick], turns: Turns, offers: [Offer]) -> Bool {
  every at, pick in plan {
    if plan[..at].is_prefix_of(rival) and rival.get(at) is some(other) and other.slot == pick.slot {
      not is_ahead_after(plan[..at], other.offer, pick.offer, turns, offers)
    }
  }
}

spec fn is_ahead_after(
  earlier: [Pick],
  one: Size,
  other: Size,
  turns: Turns,
  offers: [Offer],
) -> Bool {
  offer = offers.get(one) else return false
  rival = offers.get(other) else return false
  place_after(earlier, offer, turns, offers).is_ahead(place_after(earlier, rival, turns, offers))
}

spec fn place_after(earlier: [Pick], offer: Offer, turns: Turns, offers: [Offer]) -> Place {
  turns.place(offer, rank_after(earlier, offer.household_id, turns, offers))
}

// Each of the earlier picks counts as asking its household, and as a gift.
spec fn rank_after(earlier: [Pick], household: Int, turns: Turns, offers: [Offer]) -> Rank {
  pieces = earlier.count(pick => offers.get(pick.offer)?.household_id == household)
  worth = earlier.sum(pick => worth_from(household, pick, turns, offers))
  turns.rank(household).after_giving(pieces, worth)
}

spec fn worth_from(household: Int, pick: Pick, turns: Turns, offers: [Offer]) -> Int {
  offer = offers.get(pick.offer) else return 0
  if offer.household_id == household { turns.worth_of(offer.kind, offer.size) } else { 0 }
}

// Within a date, what's worth most comes first, so that yams don't use up the turns. The supply
// keeps its own order, since the mix depends on that, and mustn't depend on worths.
fn in_order_of_turns(slots: [Slot], needs: [Need], turns: Turns) -> List<Slot> {
  claim every slot: Slot { result.has(slot) == slots.has(slot) }
  claim every i in 0..result.size {
    every j in 0..i { may_precede(result[j], result[i], needs, turns) }
  }

  slots.sorted_by(slot => {
    choice = needs[slot.need].choices[slot.choice]
    (needs[slot.need].needed_by, -choice.size * turns.unit_worth(choice.kind))
  })
}

spec fn may_precede(slot: Slot, later: Slot, needs: [Need], turns: Turns) -> Bool {
  due_day(slot, needs) < due_day(later, needs)
    or (due_day(slot, needs) == due_day(later, needs)
      and listed_worth(slot, needs, turns) >= listed_worth(later, needs, turns))
}

spec fn listed_worth(slot: Slot, needs: [Need], turns: Turns) -> Int {
  choice = choice_at(slot, needs) else return 0
  turns.worth_of(choice.kind, choice.size)
}

fn suitable_offers(
  need: Need,
  choice: Size,
  offers: [Offer],
  is_picked: [Bool],
  today: Date,
) -> List<Size> {
  claim every at: Size {
    result.has(at)
      == (at < offers.size
        and not is_picked[at]
        and choice < need.choices.size
        and fit.is_suitable(offers[at], need.choices[choice], need.needed_by, today))
  }

  var found = List<Size>()
  for at, offer in offers {
    if not is_picked[at] and offer.suits(need.choices[choice], need.needed_by, today) {
      found.push(at)
    }
  }

  found
}

// Gives the slot the first candidate in turn that the other needs can do without.
fn give_next(
  slot: Slot,
  kind: Str,
  edit candidates: List<Size>,
  edit supply: Supply,
  turns: Turns,
  offers: [Offer],
) -> Size {
  proved require every at in candidates { offers.get(at) is some(offer) and offer.kind == kind }
  claim (old candidates).has(result)
  claim every other in candidates { other != result and (old candidates).has(other) }

  claim supply.has_given(Pick { slot, offer: result }, old supply)
  claim is_first_to_spare(Pick { slot, offer: result }, old candidates, old supply, turns, offers)

  claim every offer in old candidates {
    offer == result
      or candidates.has(offer)
      or is_needed_elsewhere(Pick { slot, offer }, old candidates, old supply, offers)
  }

  // An offer is only passed over if it's the larger.
  claim every other in old candidates {
    if turns.is_ahead(offers[other], offers[result]) { offers[other].size > offers[result].size }
  }

  loop {
    invariant identical(supply, old supply)
    invariant every other in candidates { (old candidates).has(other) }
    invariant every other in old candidates {
      candidates.has(other) or every kept in candidates { offers[kept].size < offers[other].size }
    }

    invariant every other in old candidates {
      candidates.has(other)
        or is_needed_elsewhere(Pick { slot, offer: other }, old candidates, old supply, offers)
    }

    first = turns.first(kind, candidates, offers) else panic("there's enough for all that's wanted")
    if supply.try_give(slot, first) {
      candidates.retain(other => other != first)
      return first
    }

    // Slots are served in order of date, so every candidate is in time for all that remain. It's
    // this one's size that's needed elsewhere, and so is any that's as large.
    candidates.retain(other => offers[other].size < offers[first].size)
  }
}

// Every candidate that's ahead of this one is needed elsewhere.
spec fn is_first_to_spare(
  pick: Pick,
  candidates: [Size],
  supply: Supply,
  turns: Turns,
  offers: [Offer],
) -> Bool {
  chosen = offers.get(pick.offer) else return false
  every other in candidates {
    if offers.get(other) is some(offer) and turns.is_ahead(offer, chosen) {
      is_needed_elsewhere(Pick { ..pick, offer: other }, candidates, supply, offers)
    }
  }
}

// The other needs can't do without this offer, or without a candidate that's no larger.
spec fn is_needed_elsewhere(
  pick: Pick,
  candidates: [Size],
  supply: Supply,
  offers: [Offer],
) -> Bool {
  offer = offers.get(pick.offer) else return false
  any other in candidates {
    offers.get(other) is some(smaller)
      and smaller.size <= offer.size
      and supply.rules_out(Pick { ..pick, offer: other })
  }
}
