// Decides how much of each need to meet by each of its choices, before any household is chosen.
//
// It covers as much as can be covered by the things themselves, and then turns to alternatives.
// Finding the very best mix of sets is a packing problem, so this may miss one that takes several
// exchanges at once.
import ./fit { Need }
import ./supply { Slot, Supply }

type Shares {
  needs: [Need],
  supply: Supply,
  sets: Map<Slot, Int>,  // How many whole sets each choice is to gain.
  left: List<Int>,       // How much of each need has no share yet.
}

// Returns the supply with the pieces that are wanted for each slot. It has enough for them all.
pub fn share_out(needs: [Need], take supply: Supply) -> Supply {
  // Where offers are scarce, large pieces are kept for the needs that are as large.
  slots = supply.slots.sorted_by(slot => (slot.choice, -needs[slot.need].choices[slot.choice].size))
  var shares = Shares {
    needs,
    supply,
    sets: Map.of(slots, slot => (slot, 0)),
    left: needs.map(need => need.left_to_ask()),
  }

  // A set that's begun is finished first, so that those who were asked weren't asked for nothing.
  for slot in slots {
    if shares.choice(slot).loose_pieces() > 0 { _ = shares.try_add(slot, 1) }
  }

  for slot in slots { shares.fill(slot) }
  for slot in slots { shares.make_room(slot, slots) }

  // A set that gave way may have freed more pieces than were taken.
  loop {
    for slot in slots { shares.fill(slot) }
    var has_moved = false
    for slot in slots {
      while shares.try_move_up(slot) { has_moved = true }
    }

    if not has_moved { return take shares.supply }
  }
}

fn Shares.choice(self, slot: Slot) -> read fit.Choice { @needs[slot.need].choices[slot.choice] }

fn Shares.sets_of(self, slot: Slot) -> Int { @sets.get(slot) else panic("every slot is counted") }

// Adds sets, or takes them away, without asking whether there's enough.
fn Shares.add(edit self, slot: Slot, more: Int) {
  sets = @sets_of(slot) + more
  pieces = if sets == 0 { 0 } else { sets * @choice(slot).pieces - @choice(slot).loose_pieces() }
  @sets[slot] = sets
  @left[slot.need] -= more
  @supply.set_wanted(slot, pieces)
}

fn Shares.try_add(edit self, slot: Slot, more: Int) -> Bool {
  if more > @left[slot.need] { return false }
  @add(slot, more)
  if @supply.is_enough(slot) { return true }
  @add(slot, -more)
  false
}

// Adds as many sets as there are offers for.
fn Shares.fill(edit self, slot: Slot) {
  var step = @left[slot.need]
  while step > 0 {
    if not @try_add(slot, step) { step /= 2 }
  }
}

// Meets this slot's need by another of its choices, wherever that frees offers for a need that
// would otherwise go without.
fn Shares.make_room(edit self, from: Slot, slots: [Slot]) {
  for choice in 0..@needs[from.need].choices.size {
    if choice != from.choice { @give_way(from, Slot { need: from.need, choice }, slots) }
  }
}

fn Shares.give_way(edit self, from: Slot, to: Slot, slots: [Slot]) {
  for short in slots {
    if @choice(short).kind != @choice(from).kind { continue }
    while @left[short.need] > 0 {
      if not @try_move(from, to) { return }
      if not @try_add(short, 1) {
        @add(to, -1)
        @add(from, 1)
        break
      }
    }
  }
}

// Moves one set to a choice that the elder prefers, unless it's finishing a set that was begun.
fn Shares.try_move_up(edit self, from: Slot) -> Bool {
  if @sets_of(from) == 1 and @choice(from).loose_pieces() > 0 { return false }
  for choice in 0..from.choice {
    if @try_move(from, Slot { need: from.need, choice }) { return true }
  }

  false
}

fn Shares.try_move(edit self, from: Slot, to: Slot) -> Bool {
  if @sets_of(from) == 0 { return false }
  @add(from, -1)
  if @try_add(to, 1) { return true }
  @add(from, 1)
  false
}
