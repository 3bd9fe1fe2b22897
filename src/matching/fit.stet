// What's needed, what's offered, and when one suits the other.
import json { Json }
import sql { Row }
import time { Date }
import uuid { Uuid }

// A size is in its kind's own unit, such as feet for a mat or langanga for barkcloth.
pub type Measure = Int where 1 <= it <= 100_000
pub type Quantity = Int where 1 <= it <= 1000
pub type Pieces = Int where 1 <= it <= 100
pub type TravelDays = Int where 0 <= it <= 365

// One item that a household is willing to give.
pub data Offer {
  id: Uuid,
  household_id: Int,
  kind: Text,
  size: Measure,
  ready_on: Date,
  travel_days: TravelDays,
}

pub Offer is Row

// One way to meet a need: a set of `pieces` items of this kind, each of at least this size.
pub data Choice {
  id: Int,
  kind: Text,
  size: Measure,
  pieces: Pieces = 1,
  promised: u32 = 0,  // Pieces that are promised or already received.
  awaited: u32 = 0,  // Pieces that have been asked for, have no answer, and could still be in time.
}

pub Choice is Json
pub Choice is Row

// The first choice is the thing itself. The rest are the elder's alternatives, most fitting first.
pub data Need { id: Int, quantity: Quantity, needed_by: Date, choices: List<Choice> }

// The day's number. An item can't set out before it's ready, or on a day that has passed.
pub fn Offer.arrival(self, today: Date) -> Int {
  claim result >= @ready_on.day_number() + @travel_days
  claim result >= today.day_number() + @travel_days
  claim every day: Date { can_arrive(self, day, today) == (result <= day.day_number()) }

  max(@ready_on.day_number(), today.day_number()) + @travel_days
}

pub fn Offer.is_in_time(self, needed_by: Date, today: Date) -> Bool {
  claim result == can_arrive(self, needed_by, today)

  @arrival(today) <= needed_by.day_number()
}

pub fn Offer.suits(self, choice: Choice, needed_by: Date, today: Date) -> Bool {
  claim result == is_suitable(self, choice, needed_by, today)

  @kind == choice.kind and @size >= choice.size and @is_in_time(needed_by, today)
}

// The last day to set out hasn't passed, and the item is ready by then.
pub spec fn can_arrive(offer: Offer, needed_by: Date, today: Date) -> Bool {
  last_day = needed_by.day_number() - offer.travel_days
  today.day_number() <= last_day and offer.ready_on.day_number() <= last_day
}

pub spec fn is_suitable(offer: Offer, choice: Choice, needed_by: Date, today: Date) -> Bool {
  offer.kind == choice.kind and choice.size <= offer.size and can_arrive(offer, needed_by, today)
}

// How many more are needed, beyond what's promised.
pub fn Need.lacking(self) -> Int {
  claim result == max(@quantity - @choices.sum(choice => choice.promised / choice.pieces), 0)

  // Asking isn't enough, and nor is part of a set.
  claim if @choices.all(choice => choice.promised < choice.pieces) { result == @quantity }

  max(@quantity - @choices.sum(choice => Int(choice.promised) / choice.pieces), 0)
}

// How many would still be lacking if every household that has been asked agreed.
pub fn Need.left_to_ask(self) -> Int {
  claim result == @uncovered()
  claim 0 <= result <= @lacking()
  claim if @choices.all(choice => choice.awaited == 0) { result == @lacking() }

  max(@quantity - @choices.sum(choice => choice.spoken_for() / choice.pieces), 0)
}

pub spec fn Need.uncovered(self) -> Int {
  max(@quantity - @choices.sum(choice => (choice.promised + choice.awaited) / choice.pieces), 0)
}

pub fn Choice.spoken_for(self) -> Int { Int(@promised) + @awaited }

// Pieces of a set that was begun and isn't whole, as when one of its households has declined.
pub fn Choice.loose_pieces(self) -> Int { @spoken_for() % @pieces }

pub fn Choice.whole_size(self) -> Int { @pieces * @size }

// How many more pieces make that many more sets whole.
pub fn Choice.pieces_to_finish(self, sets: Int) -> Int {
  if sets == 0 { 0 } else { sets * @pieces - @loose_pieces() }
}
