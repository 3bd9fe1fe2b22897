// Why a shelf never finds too little when there's a way to serve its wants.
part of supply

spec fn Shelf.is_in_order(self) -> Bool {
  every i in 0..@lots.size {
    every j in 0..i { @lots[j].first_want <= @lots[i].first_want }
  }
}

// The lots that are in time for an earlier want are just those before this one.
spec fn Shelf.starts_lots_for(self, at: Int, first_lot: Int) -> Bool {
  every each, lot in @lots { (each < first_lot) == (lot.first_want < at) }
}

// Each of these counts the pieces that are of at least that level.

spec fn from_level(counts: [Int], level: Int) -> Int {
  opaque
  if 0 <= level <= counts.size { counts[level..].sum() } else { 0 }
}

spec fn arriving(lots: [Lot], at: Int, level: Int) -> Int {
  lots.sum(lot => if lot.first_want == at and lot.level >= level { lot.count } else { 0 })
}

// What's left once the wants before this one have taken the smallest pieces that will do.
spec fn Shelf.left_before(self, at: Int, level: Int) -> Int {
  decreases at

  want = @wants.get(at - 1) else return 0
  on_hand = @left_before(at - 1, level) + arriving(@lots, at - 1, level)
  if level <= want.level { return on_hand - want.pieces }
  min(on_hand, @left_before(at - 1, want.level) + arriving(@lots, at - 1, want.level) - want.pieces)
}

spec fn Shelf.never_runs_short(self) -> Bool {
  @is_in_order() and (every lot in @lots { lot.count >= 0 }) and every at, want in @wants {
    0 <= want.pieces <= @left_before(at, want.level) + arriving(@lots, at, want.level)
  }
}

proof fn one_level_changes(before: [Int], after: [Int], at: Int) {
  require 0 <= at < before.size,
    after.size == before.size,
    after == before.with_item_at(at, after[at])
  claim every level in 0..=before.size {
    from_level(after, level)
      == from_level(before, level) + if level <= at { after[at] - before[at] } else { 0 }
  }

  claim from_level(after, at) == after[at] + from_level(after, at + 1)
}

proof fn only_these_arrive(shelf: Shelf, at: Int, level: Int, from: Int, to: Int) {
  require 0 <= from <= to <= shelf.lots.size,
    shelf.starts_lots_for(at, from),
    shelf.starts_lots_for(at + 1, to)
  claim arriving(shelf.lots[from..to], at, level) == arriving(shelf.lots, at, level)
}

// One pick as a shelf sees it: the positions of its want and its lot, and that lot's key. They're
// all -1 for a pick from another shelf.
spec data Use { want: Int, lot: Int, first_want: Int, level: Int }

spec fn Shelf.is_served_by(self, uses: [Use]) -> Bool {
  (every use in uses { @is_right_use(use) })
    and (every at, want in @wants { 0 <= want.pieces <= uses.count(use => use.want == at) })
    and every at, lot in @lots { uses.count(use => use.lot == at) <= lot.count }
}

spec fn Shelf.is_right_use(self, use: Use) -> Bool {
  if use.want == -1 { return use.lot == -1 and use.first_want == -1 }
  want = @wants.get(use.want) else return false
  lot = @lots.get(use.lot) else return false
  use.first_want == lot.first_want
    and use.level == lot.level
    and lot.first_want <= use.want
    and lot.level >= want.level
}

// The pieces that wants from `from` on use, of those that are in time for a want before `by`.
spec fn kept_for_later(uses: [Use], from: Int, by: Int, level: Int) -> Int {
  uses.count(use => use.want >= from and use.first_want < by and use.level >= level)
}

spec fn used_of_lots(uses: [Use], lots: Int, at: Int, level: Int) -> Int {
  uses.count(use => 0 <= use.lot < lots and use.first_want == at and use.level >= level)
}

proof fn uses_what_arrives(shelf: Shelf, uses: [Use], lots: Int, at: Int, level: Int) {
  require shelf.is_served_by(uses), 0 <= lots <= shelf.lots.size
  decreases lots
  claim used_of_lots(uses, lots, at, level) <= arriving(shelf.lots[..lots], at, level)

  if lots > 0 { uses_what_arrives(shelf, uses, lots - 1, at, level) }
}

// Taking the smallest pieces leaves as many large ones as any other way of serving the wants does.
proof fn leaves_as_much(shelf: Shelf, uses: [Use], at: Int, level: Int) {
  require shelf.is_served_by(uses), 0 <= at <= shelf.wants.size
  decreases at
  claim kept_for_later(uses, at, at, level) <= shelf.left_before(at, level)

  if at > 0 {
    least = shelf.wants[at - 1].level
    leaves_as_much(shelf, uses, at - 1, level)
    leaves_as_much(shelf, uses, at - 1, least)
    serves_one_want(shelf, uses, at - 1, least)

    // The want takes larger pieces only once the smaller are gone, and then all that's left is
    // large.
    if level > least {
      prove kept_for_later(uses, at, at, level) <= kept_for_later(uses, at, at, least)
    }
  }
}

proof fn serves_one_want(shelf: Shelf, uses: [Use], at: Int, level: Int) {
  require shelf.is_served_by(uses), 0 <= at < shelf.wants.size
  claim kept_for_later(uses, at + 1, at + 1, level)
      + (if level <= shelf.wants[at].level { shelf.wants[at].pieces } else { 0 })
    <= kept_for_later(uses, at, at, level) + arriving(shelf.lots, at, level)

  uses_what_arrives(shelf, uses, shelf.lots.size, at, level)
  if level <= shelf.wants[at].level {
    // This want's own pieces are all of at least that level, so they're among those that were kept.
    prove kept_for_later(uses, at + 1, at + 1, level) + uses.count(use => use.want == at)
      <= kept_for_later(uses, at, at + 1, level)
  }
}

proof fn served_is_never_short(shelf: Shelf, uses: [Use]) {
  require shelf.is_in_order(), shelf.is_served_by(uses)
  claim shelf.never_runs_short()

  prove every at, want in shelf.wants { shelf.left_before(at + 1, want.level) >= 0 } by {
    leaves_as_much(shelf, uses, at + 1, want.level)
  }
}

// A want's position once another is put in after `sooner`.
spec fn shifted(at: Int, sooner: Int) -> Int {
  if at > sooner { at + 1 } else { at }
}

spec fn Shelf.has_piece_for_both(self, before: Shelf, own: Int, other: Int) -> Bool {
  one = before.wants.get(own) else return false
  another = before.wants.get(other) else return false
  sooner = min(own, other)
  @wants.size == before.wants.size + 1
    and @lots.size == before.lots.size
    and @wants[sooner + 1].pieces == 1
    and @wants[sooner + 1].level == max(one.level, another.level)
    and (every at, was in before.wants {
      want = @wants[shifted(at, sooner)]
      want.level == was.level and want.pieces == was.pieces - Int(at == own)
    })
    and every at, was in before.lots {
      lot = @lots[at]
      lot.first_want == shifted(was.first_want, sooner)
        and lot.level == was.level
        and lot.count == was.count
    }
}

// The use that suits both serves the new want, and the rest serve what they did.
proof fn serves_both(before: Shelf, after: Shelf, uses: [Use], chosen: Size, other: Size) {
  require before.is_in_order(), before.is_served_by(uses), chosen < uses.size
  require after.has_piece_for_both(before, uses[chosen].want, other)
  require before.is_right_use(Use { ..uses[chosen], want: other }),
    before.wants[uses[chosen].want].pieces > 0
  claim after.never_runs_short()

  sooner = min(uses[chosen].want, other)
  kept = uses.map(use => Use {
    ..use,
    want: shifted(use.want, sooner),
    first_want: shifted(use.first_want, sooner),
  })

  moved = kept.with_item_at(chosen, Use { ..kept[chosen], want: sooner + 1 })
  prove every at, want in after.wants {
    0 <= want.pieces <= moved.count(use => use.want == at)
  } by {
    if at != sooner + 1 {
      was = if at > sooner { at - 1 } else { at }
      prove want.pieces == before.wants[was].pieces - Int(was == uses[chosen].want)
    }
  }

  served_is_never_short(after, moved)
}
