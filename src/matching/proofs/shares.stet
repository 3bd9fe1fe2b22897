part of shares

// The pieces that make that many more of a choice's sets whole.
spec fn pieces_to_gain(sets: Int, slot: Slot, needs: [Need]) -> Int {
  claim result >= 0

  choice = choice_at(slot, needs) else return 0
  if sets <= 0 { return 0 }
  sets * choice.pieces - (choice.promised + choice.awaited) % choice.pieces
}

spec fn share_of(sets: Map<Slot, Int>, slot: Slot) -> Int { sets.get(slot) else 0 }

spec fn sets_of_need(sets: Map<Slot, Int>, need: Size, choices: Size) -> Int {
  opaque
  range_list(0, choices).sum(choice => share_of(sets, Slot { need, choice }))
}

proof fn one_share_changes(
  before: Map<Slot, Int>,
  after: Map<Slot, Int>,
  slot: Slot,
  need: Size,
  choices: Size,
) {
  require every each: Slot {
    each == slot or share_of(after, each) == share_of(before, each)
  }

  require need != slot.need or slot.choice < choices
  claim sets_of_need(after, need, choices) - sets_of_need(before, need, choices)
    == if need == slot.need { share_of(after, slot) - share_of(before, slot) } else { 0 }

  if need == slot.need {
    sum_differs_at(
      range_list(0, choices),
      slot.choice,
      choice => if 0 <= choice < choices { share_of(after, Slot { need, choice }) } else { 0 },
      choice => if 0 <= choice < choices { share_of(before, Slot { need, choice }) } else { 0 },
    )
  }
}

// A plan that has the pieces that are wanted gains each choice its share of the sets.
proof fn gains_its_shares(shares: Shares, plan: [Pick]) {
  require shares.supply.is_met_by(plan)
  claim every need in 0..shares.needs.size {
    still_lacking(need, plan, shares.needs) == shares.left[need]
  }

  prove every slot: Slot {
    if choice_at(slot, shares.needs) is not none {
      sets_gained(slot, plan, shares.needs) == share_of(shares.sets, slot)
    }
  }
}

proof fn wants_its_shares(shares: Shares) {
  claim every slot: Slot {
    wanted = shares.supply.wanted_for(slot)
    wanted == 0
      or (wanted > 0
        and choice_at(slot, shares.needs) is some(choice)
        and (choice.promised + choice.awaited + wanted) % choice.pieces == 0)
  }

  claim every plan: List<Pick> {
    if shares.supply.is_met_by(plan) {
      every need in 0..shares.needs.size {
        still_lacking(need, plan, shares.needs) == shares.left[need]
      }
    }
  } by {
    gains_its_shares(shares, plan)
  }
}

// The slot has that many more sets than it had, and the others have the same.
spec fn Shares.has_gained(self, before: Shares, slot: Slot, more: Int) -> Bool {
  @left.size == before.left.size
    and (every need, left in @left {
      left == before.left[need] - if need == slot.need { more } else { 0 }
    })
    and every each: Slot {
      share_of(@sets, each) == share_of(before.sets, each) + if each == slot { more } else { 0 }
    }
}

// Its need is met, or there's no way to give it one more set beside all that's wanted.
spec fn Shares.is_full(self, slot: Slot) -> Bool {
  @left.get(slot.need) == 0 or every plan: List<Pick> {
    if @supply.has_stock_for(plan) and @supply.is_covered_by(plan) {
      pieces_for(slot, plan) < pieces_to_gain(share_of(@sets, slot) + 1, slot, @needs)
    }
  }
}

spec fn Shares.has_no_less(self, before: Shares) -> Bool {
  @left.size == before.left.size
    and (every need, left in @left { left <= before.left[need] })
    and every slot: Slot { share_of(@sets, slot) >= share_of(before.sets, slot) }
}

proof fn stays_full(before: Shares, after: Shares) {
  require identical(after.needs, before.needs), after.supply.has_same_stock(before.supply)
  require after.has_no_less(before)
  claim every slot: Slot {
    if before.is_full(slot) { after.is_full(slot) }
  }

  prove every slot: Slot {
    0 <= before.supply.wanted_for(slot) <= after.supply.wanted_for(slot)
  }
}

proof fn gains_no_more(shares: Shares, plan: List<Pick>, rival: List<Pick>) {
  require every slot: Slot {
    if choice_at(slot, shares.needs) is not none { shares.is_full(slot) }
  }

  require shares.supply.is_met_by(plan),
    shares.supply.has_stock_for(rival),
    shares.supply.is_covered_by(rival)
  claim helps_no_more(rival, plan, shares.needs)

  gains_its_shares(shares, plan)
  prove every slot: Slot {
    if choice_at(slot, shares.needs) is not none and shares.left[slot.need] > 0 {
      sets_gained(slot, rival, shares.needs) <= sets_gained(slot, plan, shares.needs)
    }
  } by {
    prove pieces_for(slot, rival)
      < pieces_to_gain(share_of(shares.sets, slot) + 1, slot, shares.needs)
    prove sets_gained(slot, plan, shares.needs) == share_of(shares.sets, slot)
  }
}

// The need is met, or the slot may come before it, or can't be given an offer that suits it.
spec fn Shares.is_no_threat(self, slot: Slot, itself: Slot) -> Bool {
  @left.get(itself.need) == 0
    or not plans.is_begun_and_no_larger(slot, itself, @needs)
    or @supply.keeps_from(slot, itself)
}
