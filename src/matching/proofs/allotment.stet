part of allotment

// The pieces that make that many more of a choice's sets whole.
spec fn pieces_to_gain(sets: Int, slot: Slot, needs: [Need]) -> Int {
  claim result >= 0

  choice = choice_at(slot, needs) else return 0
  if sets <= 0 { return 0 }
  sets * choice.pieces - (choice.promised + choice.awaited) % choice.pieces
}

spec fn sets_allotted(sets: Map<Slot, Int>, slot: Slot) -> Int { sets.get(slot) else 0 }

spec fn sets_of_need(sets: Map<Slot, Int>, need: Size, choices: Size) -> Int {
  opaque
  range_list(0, choices).sum(choice => sets_allotted(sets, Slot { need, choice }))
}

proof fn one_slot_changes(
  before: Map<Slot, Int>,
  after: Map<Slot, Int>,
  slot: Slot,
  need: Size,
  choices: Size,
) {
  require every each: Slot {
    each == slot or sets_allotted(after, each) == sets_allotted(before, each)
  }

  require need != slot.need or slot.choice < choices
  claim sets_of_need(after, need, choices) - sets_of_need(before, need, choices)
    == if need == slot.need { sets_allotted(after, slot) - sets_allotted(before, slot) } else { 0 }

  if need == slot.need {
    sum_differs_at(
      range_list(0, choices),
      slot.choice,
      choice => if 0 <= choice < choices { sets_allotted(after, Slot { need, choice }) } else { 0 },
      choice => if 0 <= choice < choices {
        sets_allotted(before, Slot { need, choice })
      } else {
        0
      },
    )
  }
}

// A plan that has the pieces that are wanted gains each choice the sets that it's allotted.
proof fn gains_its_sets(allotment: Allotment, plan: [Pick]) {
  require allotment.supply.is_met_by(plan)
  claim every need in 0..allotment.needs.size {
    still_lacking(need, plan, allotment.needs) == allotment.left[need]
  }

  prove every slot: Slot {
    if choice_at(slot, allotment.needs) is not none {
      sets_gained(slot, plan, allotment.needs) == sets_allotted(allotment.sets, slot)
    }
  }
}

proof fn wants_its_sets(allotment: Allotment) {
  claim every slot: Slot {
    wanted = allotment.supply.wanted_for(slot)
    wanted == 0
      or (wanted > 0
        and choice_at(slot, allotment.needs) is some(choice)
        and (choice.promised + choice.awaited + wanted) % choice.pieces == 0)
  }

  claim every plan: List<Pick> {
    if allotment.supply.is_met_by(plan) {
      every need in 0..allotment.needs.size {
        still_lacking(need, plan, allotment.needs) == allotment.left[need]
      }
    }
  } by {
    gains_its_sets(allotment, plan)
  }
}

// The slot has that many more sets than it had, and the others have the same.
spec fn Allotment.has_gained(self, before: Allotment, slot: Slot, more: Int) -> Bool {
  @left.size == before.left.size
    and (every need, left in @left {
      left == before.left[need] - if need == slot.need { more } else { 0 }
    })
    and every each: Slot {
      sets_allotted(@sets, each)
        == sets_allotted(before.sets, each) + if each == slot { more } else { 0 }
    }
}

// Its need is met, or there's no way to give it one more set beside all that's wanted.
spec fn Allotment.is_full(self, slot: Slot) -> Bool {
  @left.get(slot.need) == 0 or every plan: List<Pick> {
    if @supply.has_stock_for(plan) and @supply.is_covered_by(plan) {
      pieces_for(slot, plan) < pieces_to_gain(sets_allotted(@sets, slot) + 1, slot, @needs)
    }
  }
}

spec fn Allotment.has_no_less(self, before: Allotment) -> Bool {
  @left.size == before.left.size
    and (every need, left in @left { left <= before.left[need] })
    and every slot: Slot {
      sets_allotted(@sets, slot) >= sets_allotted(before.sets, slot)
    }
}

proof fn stays_full(before: Allotment, after: Allotment) {
  require identical(after.needs, before.needs), after.supply.has_same_stock(before.supply)
  require after.has_no_less(before)
  claim every slot: Slot {
    if before.is_full(slot) { after.is_full(slot) }
  }

  prove every slot: Slot {
    0 <= before.supply.wanted_for(slot) <= after.supply.wanted_for(slot)
  }
}

proof fn gains_no_more(allotment: Allotment, plan: List<Pick>, rival: List<Pick>) {
  require every slot: Slot {
    if choice_at(slot, allotment.needs) is not none { allotment.is_full(slot) }
  }

  require allotment.supply.is_met_by(plan),
    allotment.supply.has_stock_for(rival),
    allotment.supply.is_covered_by(rival)
  claim helps_no_more(rival, plan, allotment.needs)

  gains_its_sets(allotment, plan)
  prove every slot: Slot {
    if choice_at(slot, allotment.needs) is not none and allotment.left[slot.need] > 0 {
      sets_gained(slot, rival, allotment.needs) <= sets_gained(slot, plan, allotment.needs)
    }
  } by {
    prove pieces_for(slot, rival)
      < pieces_to_gain(sets_allotted(allotment.sets, slot) + 1, slot, allotment.needs)
    prove sets_gained(slot, plan, allotment.needs) == sets_allotted(allotment.sets, slot)
  }
}

// The need is met, or the slot may come before it, or can't be given an offer that suits it.
spec fn Allotment.is_no_threat(self, slot: Slot, itself: Slot) -> Bool {
  @left.get(itself.need) == 0
    or not plans.is_begun_and_no_larger(slot, itself, @needs)
    or @supply.keeps_from(slot, itself)
}
