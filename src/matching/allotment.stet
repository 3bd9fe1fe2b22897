// Decides the mix: how much of each need to meet by each of its choices. It chooses no household.
//
// `allot` has the steps in order, and each section below it serves one rule of the mix.
part proofs/allotment

import graph
import ./fit { Need }
import ./mixes
import ./plans { Pick, Slot, choice_at, helps_no_more, pieces_for, sets_gained, still_lacking }
import ./supply { Supply }

type Allotment {
  needs: [Need],
  supply: Supply,
  sets: Map<Slot, Int>,  // How many whole sets each choice is to gain.
  left: List<Int>,       // How much of each need has no set allotted yet.
}
  claim every slot, _ in @sets { choice_at(slot, @needs) is not none }
  // The supply is asked for just the pieces that make those sets whole.
  claim every slot: Slot {
    sets = sets_allotted(@sets, slot)
    sets >= 0 and @supply.wanted_for(slot) == pieces_to_gain(sets, slot, @needs)
  }
  // No need is allotted more sets than it lacks.
  claim @left.size == @needs.size
  claim every need in 0..@needs.size {
    @left.get(need) is some(left)
      and left >= 0
      and left + sets_of_need(@sets, need, @needs[need].choices.size) == @needs[need].uncovered()
  }
  claim every method {
    identical(@needs, old @needs) and @supply.has_same_stock(old @supply)
  }

// Returns the supply with the pieces that are wanted for each slot. It has enough for them all.
pub fn allot(needs: [Need], take supply: Supply) -> Supply {
  proved require every slot: Slot { supply.wanted_for(slot) == 0 }
  proved require every slot: Slot {
    supply.slots.has(slot) == (choice_at(slot, needs) is not none)
  }

  claim result.has_same_stock(old supply)

  // Only whole sets are wanted, and no more of them than are lacking.
  claim every slot: Slot {
    wanted = result.wanted_for(slot)
    wanted == 0
      or (wanted > 0
        and choice_at(slot, needs) is some(choice)
        and (choice.promised + choice.awaited + wanted) % choice.pieces == 0)
  }

  claim every plan: List<Pick> {
    if result.is_met_by(plan) {
      every need in 0..needs.size { still_lacking(need, plan, needs) >= 0 }
    }
  }

  // The stock has no further set for a need that would still be lacking.
  claim every plan: List<Pick> {
    every rival: List<Pick> {
      if result.is_met_by(plan) and result.has_stock_for(rival) and result.is_covered_by(rival) {
        helps_no_more(rival, plan, needs)
      }
    }
  }

  // However the offers are then given, none that such a need lacks can go to a smaller begun set.
  claim every plan: List<Pick> {
    every need in 0..needs.size {
      itself = Slot { need, choice: 0 }
      every slot: Slot {
        if result.is_met_by(plan)
            and still_lacking(need, plan, needs) > 0
            and plans.is_begun_and_no_larger(slot, itself, needs) {
          result.keeps_from(slot, itself)
        }
      }
    }
  }

  // Where offers are scarce, large pieces are kept for the needs that are as large.
  slots = supply.slots.sorted_by(slot => (slot.choice, -needs[slot.need].choices[slot.choice].size))
  var allotment = Allotment(needs, supply)

  // Each group is dealt with by itself, so that no other needs use up its search.
  for group in linked_groups(slots, needs) {
    // Begun sets come first, so that those who were asked for them weren't asked for nothing.
    for slot in group { allotment.finish_if_begun(slot) }
    allotment.meet_the_rest(group)

    // Only now is it known which needs are left short, and so which begun sets have to yield. A
    // need that loses its set then competes for its other choices, so the rest is decided afresh.
    if allotment.yield_begun_sets(group) {
      allotment.restart_from_begun_sets(group)
      allotment.meet_the_rest(group)
    }
  }

  // Deciding afresh can again finish a begun set that has to yield, so that goes on, with no more
  // searching, until none does. It ends, since each set that yields lets a need have the thing
  // itself. This takes all the slots at once, since the claims above rest on it and not on groups.
  loop {
    allotment.use_freed_offers(slots)
    if not allotment.yield_begun_sets(slots) { break }
  }

  proof wants_its_sets(allotment)
  prove every plan: List<Pick> {
    every rival: List<Pick> {
      if allotment.supply.is_met_by(plan)
          and allotment.supply.has_stock_for(rival)
          and allotment.supply.is_covered_by(rival) {
        helps_no_more(rival, plan, needs)
      }
    }
  } by {
    gains_no_more(allotment, plan, rival)
  }

  take allotment.supply
}

fn Allotment.new(needs: [Need], take supply: Supply) -> Allotment {
  proved require every slot: Slot { supply.wanted_for(slot) == 0 }
  proved require every slot in supply.slots { choice_at(slot, needs) is not none }
  claim identical(result.needs, needs) and identical(result.supply, old supply)

  sets = Map.of(supply.slots, slot => (slot, 0))
  prove every slot: Slot { sets_allotted(sets, slot) == 0 }
  prove every need in 0..needs.size { sets_of_need(sets, need, needs[need].choices.size) == 0 }
  Allotment { needs, supply, sets, left: needs.map(need => need.left_to_ask()) }
}

// Needs are linked if their choices have a kind in common, directly or through other needs. Each
// group keeps the order of its slots.
fn linked_groups(slots: [Slot], needs: [Need]) -> List<List<Slot>> {
  var links = graph.UnionFind(), first_to_list = Map<Text, Size>()
  for at, need in needs {
    for choice in need.choices {
      _ = links.union(at, first_to_list.get_or_insert(choice.kind, at))
    }
  }

  labels = links.labels(needs.size)
  slots.group_by(slot => labels[slot.need]).values()
}

// ## Meeting as much as can be met

fn Allotment.finish_if_begun(edit self, slot: Slot) {
  if @is_begun(slot) and @sets_of(slot) == 0 { _ = @try_add(slot, 1) }
}

fn Allotment.meet_the_rest(edit self, slots: [Slot]) {
  // In the slots' order, the things themselves are served before any alternative.
  for slot in slots { @fill(slot) }

  // A need takes another of its choices if that lets a short one be met. Single exchanges are
  // quick, so the search is left with just what takes several.
  @help_short_needs_by_exchange(slots)
  @help_short_needs_by_search(slots)
}

// Adds as many sets as there are offers for.
fn Allotment.fill(edit self, slot: Slot) {
  claim @is_full(slot) and @has_no_less(old self)

  var step = @left[slot.need]
  while step > 0 {
    spec before = self
    if not @try_add(slot, step) { step /= 2 }
    proof stays_full(before, self)
  }
}

fn Allotment.help_short_needs_by_exchange(edit self, slots: [Slot]) {
  for from in slots {
    for choice in 0..@needs[from.need].choices.size {
      if choice != from.choice {
        @exchange_while_it_helps(from, Slot { ..from, choice }, slots)
      }
    }
  }

  @use_freed_offers(slots)
}

// Moves a need's sets from one of its choices to another, for as long as each move lets a short
// need have a set of the kind that was freed.
fn Allotment.exchange_while_it_helps(edit self, from: Slot, to: Slot, slots: [Slot]) {
  proved require from.need == to.need and from != to

  for short in slots {
    if @choice(short).kind != @choice(from).kind { continue }
    while @left[short.need] > 0 {
      if not @try_move(from, to) { return }
      if not @try_add(short, 1) {
        @add(to, -1)
        @add(from, 1)
        break
      }
    }
  }
}

// Takes the best mix that the search can find from this one.
fn Allotment.help_short_needs_by_search(edit self, slots: [Slot]) {
  mix = mixes.improve(slots.map(slot => u16(@sets_of(slot))), slots, @needs, @supply)
  for slot in slots { @add(slot, -@sets_of(slot)) }
  for at, slot in slots {
    if mix[at] > 0 and not @try_add(slot, mix[at]) { panic("the search finds a mix that works") }
  }

  @use_freed_offers(slots)
}

// ## Leaving no offer over that would give a need more, or a more fitting choice

// This follows each step that gives sets up: exchanging, searching and yielding. Any of them can
// free more pieces than it takes.
fn Allotment.use_freed_offers(edit self, slots: [Slot]) {
  claim every slot in slots { @is_full(slot) }

  loop {
    for at, slot in slots {
      invariant every earlier in slots[..at] { @is_full(earlier) }

      spec before = self
      @fill(slot)
      proof stays_full(before, self)
    }

    spec filled = self
    var has_moved = false
    for slot in slots {
      invariant has_moved or @has_no_less(filled)

      while @try_more_fitting_choice(slot) {
        invariant has_moved or @has_no_less(filled)

        has_moved = true
      }
    }

    if not has_moved {
      proof stays_full(filled, self)
      return
    }
  }
}

// Moves one set to a choice that the elder prefers.
fn Allotment.try_more_fitting_choice(edit self, from: Slot) -> Bool {
  claim result or @has_no_less(old self)

  for choice in 0..from.choice {
    to = Slot { need: from.need, choice }
    if @sets_of(from) == 1 and is_finished_first(@choice(from), @choice(to)) { continue }
    if @try_move(from, to) { return true }
  }

  false
}

// A set that's begun comes before a more fitting choice, unless finishing it could take the very
// pieces that would make that choice. The turns pay no heed to how much too large a piece is.
fn is_finished_first(set: fit.Choice, more_fitting: fit.Choice) -> Bool {
  missing = set.pieces - set.loose_pieces()
  set.loose_pieces() > 0 and (set.kind != more_fitting.kind or missing < more_fitting.pieces)
}

// ## Keeping begun sets from taking the thing itself from a larger need

// Gives up the begun sets that have to yield, the last first. Returns whether there were any.
fn Allotment.yield_begun_sets(edit self, slots: [Slot]) -> Bool {
  claim result or identical(self, old self)
  claim result or every slot in slots {
    every itself in slots { itself.choice != 0 or @is_no_threat(slot, itself) }
  }

  themselves = slots.filter(slot => slot.choice == 0)
  var has_yielded = false
  for at, slot in reverse slots {
    invariant has_yielded or identical(self, old self)
    invariant has_yielded or every later in slots[at..] {
      every itself in themselves { (old self).is_no_threat(later, itself) }
    }

    for tried, itself in themselves {
      invariant has_yielded
        or every earlier in themselves[..tried] { (old self).is_no_threat(slot, earlier) }

      while @must_yield(slot, itself) {
        @add(slot, -1)
        has_yielded = true

        // Only one set's pieces are free, so this is quicker than `fill`.
        for each in themselves {
          while @try_add(each, 1) {}
        }
      }
    }
  }

  has_yielded
}

// A begun set mustn't take the thing itself from a need that's short, and is as large as the whole
// set. The turns may give it any offer that the rest can do without, so it's enough that it could.
fn Allotment.must_yield(self, slot: Slot, itself: Slot) -> Bool {
  claim result or @is_no_threat(slot, itself)

  @is_begun(slot)
    and @left[itself.need] > 0
    and @choice(itself).size >= @choice(slot).whole_size()
    and @supply.could_take_from(slot, itself)
}

// Clears the mix, apart from the begun sets that it still finishes. One that it doesn't is tried
// again, after the needs that are at least as large as its whole set and before any that's smaller.
fn Allotment.restart_from_begun_sets(edit self, slots: [Slot]) {
  for slot in slots {
    kept = if @is_begun(slot) { min(@sets_of(slot), 1) } else { 0 }
    @add(slot, kept - @sets_of(slot))
  }

  for slot in slots.sorted_by(each => -@choice(each).whole_size()) {
    if slot.choice == 0 { @fill(slot) } else { @finish_if_begun(slot) }
  }
}

// ## Reading and changing one slot

fn Allotment.choice(self, slot: Slot) -> read fit.Choice { @needs[slot.need].choices[slot.choice] }

fn Allotment.sets_of(self, slot: Slot) -> Int {
  @sets.get(slot) else panic("every slot is counted")
}

fn Allotment.is_begun(self, slot: Slot) -> Bool { @choice(slot).loose_pieces() > 0 }

// Adds sets, or takes them away, without asking whether there's enough.
fn Allotment.add(edit self, slot: Slot, more: Int) {
  proved require sets_allotted(@sets, slot) + more >= 0
  proved require if @left.get(slot.need) is some(left) { more <= left }
  claim @has_gained(old self, slot, more)

  sets = @sets_of(slot) + more
  pieces = @choice(slot).pieces_to_finish(sets)
  @sets[slot] = sets
  prove pieces == pieces_to_gain(sets, slot, @needs)
  prove every need in 0..@needs.size {
    choices = @needs[need].choices.size
    sets_of_need(@sets, need, choices)
      == sets_of_need(old @sets, need, choices) + if need == slot.need { more } else { 0 }
  } by {
    one_slot_changes(old @sets, @sets, slot, need, @needs[need].choices.size)
  }

  @left[slot.need] -= more
  @supply.set_wanted(slot, pieces)
}

fn Allotment.try_add(edit self, slot: Slot, more: Int) -> Bool {
  proved require more > 0
  claim @has_gained(old self, slot, if result { more } else { 0 })
  claim result or more > 1 or (old self).is_full(slot)

  if more > @left[slot.need] { return false }
  @add(slot, more)
  if @supply.is_enough(slot) { return true }
  prove more > 1 or (old self).is_full(slot)
  @add(slot, -more)
  false
}

fn Allotment.try_move(edit self, from: Slot, to: Slot) -> Bool {
  proved require from.need == to.need and from != to
  claim @left == old @left
  claim every each: Slot {
    sets_allotted(@sets, each)
      == sets_allotted(old @sets, each) + Int(result and each == to) - Int(result and each == from)
  }

  if @sets_of(from) == 0 { return false }
  @add(from, -1)
  if @try_add(to, 1) { return true }
  @add(from, 1)
  false
}
