// Why no household loses its turn.
part of proposal

// What's fixed before the first household is chosen.
spec data Start {
  needs: List<Need>,
  offers: List<Offer>,
  turns: Turns,
  supply: Supply,
  today: Date,
}

spec fn Start.is_a_way(self, plan: [Pick]) -> Bool {
  is_possible(plan, @needs, @offers, @today) and @supply.is_met_by(plan)
}

// The supply wants the rest, and has stock for every way of going on from these picks.
spec fn Start.leaves(self, picks: [Pick], supply: Supply) -> Bool {
  (every slot: Slot {
    supply.wanted_for(slot) >= 0
      and pieces_for(slot, picks) + supply.wanted_for(slot) == @supply.wanted_for(slot)
  })
    and every plan: List<Pick> {
      if @is_a_way(plan) and picks.is_prefix_of(plan) { supply.has_stock_for(plan[picks.size..]) }
    }
}

spec fn Start.is_fair(self, picks: [Pick]) -> Bool {
  every rival: List<Pick> {
    if @is_a_way(rival) { is_as_fair(picks, rival, @turns, @offers) }
  }
}

spec fn Start.has_noted(self, picks: [Pick], turns: Turns) -> Bool {
  has_noted(turns, picks, @turns, @offers)
}

spec fn has_noted(turns: Turns, picks: [Pick], before: Turns, offers: [Offer]) -> Bool {
  turns.has_same_terms(before) and every household: Int {
    turns.rank(household) == rank_after(picks, household, before, offers)
  }
}

// Each pick may precede the later ones, and the slots that remain.
spec fn Start.is_in_order(self, picks: [Pick], remaining: [Slot]) -> Bool {
  every at, pick in picks {
    (every earlier in picks[..at] { may_precede(earlier.slot, pick.slot, @needs, @turns) })
      and every later in remaining { may_precede(pick.slot, later, @needs, @turns) }
  }
}

// They suit the slot and haven't been picked, and no way of going on gives it any other offer.
spec fn Start.has_candidates(self, picks: [Pick], slot: Slot, candidates: [Size]) -> Bool {
  (every offer in candidates {
    is_fitting(Pick { slot, offer }, @needs, @offers, @today) and is_left_over(offer, picks)
  })
    and every plan: List<Pick> {
      every at in picks.size..plan.size {
        if @is_a_way(plan) and picks.is_prefix_of(plan) and plan[at].slot == slot {
          candidates.has(plan[at].offer)
        }
      }
    }
}

spec fn is_soonest_wanted(slot: Slot, supply: Supply, needs: [Need]) -> Bool {
  every other: Slot {
    if supply.wanted_for(other) > 0 { due_day(slot, needs) <= due_day(other, needs) }
  }
}

// If a plan goes on with some offer, another goes on with any free one that's no larger. The two
// just change places, since whatever else the smaller one was for is due no sooner.
proof fn smaller_would_do(
  start: Start,
  picks: List<Pick>,
  supply: Supply,
  plan: List<Pick>,
  smaller: Pick,
) {
  require start.leaves(picks, supply), is_soonest_wanted(smaller.slot, supply, start.needs)
  require start.is_a_way(plan), picks.is_prefix_of(plan), picks.size < plan.size
  require plan[picks.size].slot == smaller.slot, every pick in picks { pick.offer != smaller.offer }
  require is_fitting(smaller, start.needs, start.offers, start.today)
  require start.offers[smaller.offer].size <= start.offers[plan[picks.size].offer].size
  claim not supply.rules_out(smaller)

  next = picks.size
  larger = plan[next].offer
  prove every at in next..plan.size { supply.wanted_for(plan[at].slot) > 0 } by {
    prove pieces_for(plan[at].slot, plan[next..]) > 0
  }

  moved = plan.map(pick => Pick {
    slot: pick.slot,
    offer: if pick.offer == larger {
      smaller.offer
    } else if pick.offer == smaller.offer {
      larger
    } else {
      pick.offer
    },
  })

  prove every at in 0..plan.size {
    is_fitting(moved[at], start.needs, start.offers, start.today)
  }

  prove start.is_a_way(moved) and picks.is_prefix_of(moved)
  prove supply.is_met_by(moved[next..])
}

// An offer that some plan goes on to give this slot isn't needed elsewhere.
proof fn can_be_spared(
  start: Start,
  picks: List<Pick>,
  supply: Supply,
  candidates: [Size],
  plan: List<Pick>,
  at: Size,
) {
  require start.is_a_way(plan), picks.is_prefix_of(plan), picks.size <= at < plan.size
  require start.leaves(picks, supply), is_soonest_wanted(plan[at].slot, supply, start.needs)
  require start.has_candidates(picks, plan[at].slot, candidates)
  claim not is_needed_elsewhere(plan[at], candidates, supply, start.offers)

  sooner = plan.with_item_at(at, plan[picks.size]).with_item_at(picks.size, plan[at])

  // The order of the remaining picks doesn't matter, so this one could as well come next.
  prove start.is_a_way(sooner) and picks.is_prefix_of(sooner)
  prove every offer in candidates {
    if start.offers[offer].size <= start.offers[plan[at].offer].size {
      not supply.rules_out(Pick { slot: plan[at].slot, offer })
    }
  } by {
    smaller_would_do(start, picks, supply, sooner, Pick { slot: plan[at].slot, offer })
  }
}

proof fn stays_fair(
  start: Start,
  picks: List<Pick>,
  supply: Supply,
  turns: Turns,
  candidates: [Size],
  pick: Pick,
) {
  require start.leaves(picks, supply), start.is_fair(picks), start.has_noted(picks, turns)
  require is_soonest_wanted(pick.slot, supply, start.needs)
  require start.has_candidates(picks, pick.slot, candidates), candidates.has(pick.offer)
  require is_first_to_spare(pick, candidates, supply, turns, start.offers)
  claim start.is_fair(picks + [pick])

  prove every rival: List<Pick> {
    if start.is_a_way(rival) { is_as_fair(picks + [pick], rival, start.turns, start.offers) }
  } by {
    if picks.is_prefix_of(rival)
        and rival.get(picks.size) is some(other)
        and other.slot == pick.slot {
      can_be_spared(start, picks, supply, candidates, rival, picks.size)
    }
  }
}

proof fn keeps_its_candidates(
  start: Start,
  picks: List<Pick>,
  supply: Supply,
  before: [Size],
  after: [Size],
  pick: Pick,
) {
  require start.leaves(picks, supply), is_soonest_wanted(pick.slot, supply, start.needs)
  require start.has_candidates(picks, pick.slot, before)
  require every offer in after { offer != pick.offer and before.has(offer) }
  require every offer in before {
    offer == pick.offer
      or after.has(offer)
      or is_needed_elsewhere(Pick { ..pick, offer }, before, supply, start.offers)
  }

  claim start.has_candidates(picks + [pick], pick.slot, after)

  prove every plan: List<Pick> {
    every at in picks.size + 1..plan.size {
      if start.is_a_way(plan)
          and (picks + [pick]).is_prefix_of(plan)
          and plan[at].slot == pick.slot {
        after.has(plan[at].offer)
      }
    }
  } by {
    can_be_spared(start, picks, supply, before, plan, at)
  }
}

proof fn still_leaves(start: Start, picks: List<Pick>, before: Supply, after: Supply, pick: Pick) {
  require start.leaves(picks, before),
    after.has_given(pick, before),
    before.wanted_for(pick.slot) > 0
  claim start.leaves(picks + [pick], after)
}

// An offer that's left over could have taken any pick's place, so it's one of the rivals.
proof fn none_left_is_ahead(start: Start, picks: List<Pick>, at: Size, offer: Size) {
  require start.is_fair(picks), start.is_a_way(picks), at < picks.size, is_left_over(offer, picks)
  require is_fitting(Pick { slot: picks[at].slot, offer }, start.needs, start.offers, start.today)
  claim not is_ahead_after(picks[..at], offer, picks[at].offer, start.turns, start.offers)

  rival = picks.with_item_at(at, Pick { slot: picks[at].slot, offer })
  prove every slot: Slot { pieces_for(slot, rival) == pieces_for(slot, picks) }
}
