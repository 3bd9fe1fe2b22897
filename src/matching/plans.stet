// A plan is a list of picks. These are the terms in which the matching's claims speak of one.
part proofs/plans

import time { Date }
import ./fit { Choice, Need, Offer }

// One choice of one need, by their positions.
pub data Slot { need: Size, choice: Size }

// An offer, by its position, and what it's proposed for.
pub data Pick { slot: Slot, offer: Size }

pub spec fn choice_at(slot: Slot, needs: [Need]) -> Choice? {
  need = needs.get(slot.need) else return none
  need.choices.get(slot.choice)
}

pub spec fn due_day(slot: Slot, needs: [Need]) -> Int {
  need = needs.get(slot.need) else return 0
  need.needed_by.day_number()
}

pub spec fn is_by_date(slots: [Slot], needs: [Need]) -> Bool {
  every i in 0..slots.size {
    every j in 0..i { due_day(slots[j], needs) <= due_day(slots[i], needs) }
  }
}

pub spec fn is_fitting(pick: Pick, needs: [Need], offers: [Offer], today: Date) -> Bool {
  need = needs.get(pick.slot.need) else return false
  choice = need.choices.get(pick.slot.choice) else return false
  offer = offers.get(pick.offer) else return false
  fit.is_suitable(offer, choice, need.needed_by, today)
}

pub spec fn has_no_repeats(picks: [Pick]) -> Bool {
  every i in 0..picks.size {
    every j in 0..i { picks[i].offer != picks[j].offer }
  }
}

// The elder could ask for all of it.
pub spec fn is_possible(plan: [Pick], needs: [Need], offers: [Offer], today: Date) -> Bool {
  has_no_repeats(plan) and every pick in plan { is_fitting(pick, needs, offers, today) }
}

pub spec fn is_left_over(offer: Size, plan: [Pick]) -> Bool {
  every pick in plan { pick.offer != offer }
}

pub spec fn pieces_for(slot: Slot, plan: [Pick]) -> Int { plan.count(pick => pick.slot == slot) }

// How many sets the plan makes whole, counting the pieces that were spoken for already.
pub spec fn sets_gained(slot: Slot, plan: [Pick], needs: [Need]) -> Int {
  choice = choice_at(slot, needs) else return 0
  before = choice.promised + choice.awaited
  (before + pieces_for(slot, plan)) / choice.pieces - before / choice.pieces
}

// This is negative if the plan asks for more than is needed.
pub spec fn still_lacking(need: Size, plan: [Pick], needs: [Need]) -> Int {
  require need < needs.size

  gained = range_list(0, needs[need].choices.size)
    .sum(choice => sets_gained(Slot { need, choice }, plan, needs))
  needs[need].uncovered() - gained
}

// Wherever the plan leaves something lacking, the rival makes no more sets whole.
pub spec fn helps_no_more(rival: [Pick], plan: [Pick], needs: [Need]) -> Bool {
  every slot: Slot {
    if choice_at(slot, needs) is not none and still_lacking(slot.need, plan, needs) > 0 {
      sets_gained(slot, rival, needs) <= sets_gained(slot, plan, needs)
    }
  }
}

// The slot has a begun set, and the other choice's piece is at least as large as that whole set.
pub spec fn is_begun_and_no_larger(slot: Slot, other: Slot, needs: [Need]) -> Bool {
  set = choice_at(slot, needs) else return false
  piece = choice_at(other, needs) else return false
  (set.promised + set.awaited) % set.pieces > 0 and set.pieces * set.size <= piece.size
}

// How many of each need would be lacking if everyone who has been asked, or is in the plan, agreed.
pub fn shortfalls(plan: [Pick], needs: [Need]) -> List<Int> {
  claim result.size == needs.size
  claim every need in 0..needs.size { result[need] == max(still_lacking(need, plan, needs), 0) }

  var asked = copy needs
  for pick in plan { asked[pick.slot.need].choices[pick.slot.choice].awaited += 1 }

  prove every need in 0..needs.size {
    asked[need].uncovered() == max(still_lacking(need, plan, needs), 0)
  } by {
    lacks_what_is_left(plan, asked, needs, need)
  }

  asked.map(need => need.left_to_ask())
}
