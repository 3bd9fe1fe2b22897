// Searches for a mix of choices that meets more of a need that's short, and no less of any other.
//
// This is a packing problem, so the search stops after a fixed number of mixes. If it ends before
// that, there's no better mix.
import ./fit { Need }
import ./plans { Slot }
import ./supply { Supply }

// This is for each linked group of needs. With the most needs and 20,000 offers, trying this many
// takes about half a second. Fifty small groups take a few seconds in all.
const max_mixes = 20_000

// How many whole sets each slot is to gain, in the order of the slots.
pub type Mix = List<u16>

type Search {
  needs: [Need],
  slots: [Slot],
  slots_of: List<List<Size>>,  // The positions of each need's slots.
  supply: Supply,
  tries_left: Int = 0,
}

// There has to be enough for the mix that's given. Needs are helped in the order of their slots.
pub fn improve(take mix: Mix, slots: [Slot], needs: [Need], take supply: Supply) -> Mix {
  var slots_of = List.filled(needs.size, List<Size>())
  var left = needs.map(need => need.left_to_ask())
  for at, slot in slots {
    slots_of[slot.need].push(at)
    left[slot.need] -= mix[at]
  }

  var search = Search { needs, slots, slots_of, supply }
  short = slots.filter(slot => slot.choice == 0 and left[slot.need] > 0)
  for Slot { need, .. } in short {
    // Each gets an equal part of the tries, so that one that can't be met doesn't use them all up.
    search.tries_left += max_mixes / short.size
    for _ in 0..left[need] { mix = search.with_one_more(need, mix) else break }
  }

  mix
}

// Adds a set for the need, and then moves sets off whichever kind has run out, one at a time. Any
// mix that works has fewer sets in some slot of that kind, so none is missed. The search is breadth
// first, so it finds one that takes few moves.
fn Search.with_one_more(edit self, need: Size, mix: Mix) -> Mix? {
  var queue = Set<Mix>(), next = 0
  @queue_each_choice(need, mix, edit queue)
  while next < queue.size {
    tried = copy queue.key_at(next)
    next += 1
    scarce = @kind_run_out(tried) else return tried
    for at, slot in @slots {
      if @tries_left == 0 { break }
      if tried[at] == 0 or @choice(slot).kind != scarce { continue }
      var without = copy tried
      without[at] -= 1
      @queue_each_choice(slot.need, without, edit queue)
    }
  }

  none
}

// Queues each way of adding one set for the need.
fn Search.queue_each_choice(edit self, need: Size, mix: Mix, edit queue: Set<Mix>) {
  for at in @slots_of[need] {
    if @tries_left == 0 { return }
    var more = copy mix
    more[at] += 1
    if queue.put(more) { @tries_left -= 1 }
  }
}

// Returns none if there's enough for the whole mix.
fn Search.kind_run_out(edit self, mix: Mix) -> Text? {
  for at, slot in @slots {
    @supply.set_wanted(slot, @choice(slot).pieces_to_finish(mix[at]))
  }

  var checked = Set<Text>()
  for slot in @slots {
    kind = @choice(slot).kind
    if checked.add(kind) and not @supply.is_enough(slot) { return kind }
  }

  none
}

fn Search.choice(self, slot: Slot) -> read fit.Choice { @needs[slot.need].choices[slot.choice] }
