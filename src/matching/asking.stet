// When a household may be asked for an item, and what may become of the ask.
import json { Json }
import sql { Row }
import time { Date }
import ./fit { Need, Offer }

pub type Refusal = unsuitable | too_late | covered

// Counts an ask for this offer toward one of the need's choices, which is given by its position.
pub fn note_asked(edit need: Need, choice: Size, offer: Offer, today: Date) {
  require choice < need.choices.size
  claim succeeds
    == (fit.is_suitable(offer, (old need).choices[choice], need.needed_by, today)
      and (old need).left_to_ask() > 0)

  // Nothing else changes, so the next ask of a batch is judged by the true counts.
  spec before = (old need).choices[choice]
  claim if fails { need == old need }
  claim if succeeds {
    need.choices[choice].awaited == before.awaited + 1
      and fit.Choice { ..need.choices[choice], awaited: before.awaited } == before
      and need.choices.with_item_at(choice, before) == (old need).choices
      and Need { ..need, choices: (old need).choices } == old need
  }

  // Asking never makes it seem that less is lacking.
  claim need.lacking() == (old need).lacking()

  if not offer.is_in_time(need.needed_by, today) { fail Refusal.too_late }
  if not offer.suits(need.choices[choice], need.needed_by, today) { fail Refusal.unsuitable }
  if need.left_to_ask() == 0 { fail Refusal.covered }
  need.choices[choice].awaited += 1
}

// Returns the day that the item will arrive. Time may have run out since the household was asked,
// or others may have met the need.
pub fn promised_arrival(need: Need, offer: Offer, today: Date) -> Date {
  claim succeeds == (fit.can_arrive(offer, need.needed_by, today) and need.lacking() > 0)
  claim if succeeds {
    today.day_number() <= result.day_number() <= need.needed_by.day_number()
  }

  // It's the first day that the item could arrive. So its need can be brought forward to just those
  // days that the item could still meet.
  claim if succeeds {
    every day: Date {
      fit.can_arrive(offer, day, today) == (result.day_number() <= day.day_number())
    }
  }

  if not offer.is_in_time(need.needed_by, today) { fail Refusal.too_late }
  if need.lacking() == 0 { fail Refusal.covered }
  Date.from_day_number(offer.arrival(today))
}

pub type Status = asked | promised | received | declined | released
pub Status is Json
pub Status is Row

// A household promises or declines. The elder receives the item, or releases the household.
pub type Step = promise | decline | receive | release

// Returns none if the step can't be taken from there.
pub table status_after(status: Status, step: Step) -> Status? {
  :asked              | :promise => :promised
  :asked or :promised | :decline => :declined
  :asked or :promised | :receive => :received
  :asked or :promised | :release => :released
  _                   | _        => none
}

// An ask that has ended never starts again, since its item may have gone to another occasion.
claim every step: Step {
  status_after(:received, step) is none
    and status_after(:declined, step) is none
    and status_after(:released, step) is none
}

// Nothing is promised but by the household's own step, or received but by the elder's.
claim every status: Status {
  every step: Step {
    match status_after(status, step) {
      some(:promised) => step == :promise
      some(:received) => step == :receive
      else => true
    }
  }
}

// An item that comes can be received, with or without an answer, unless its ask has ended.
claim every status: Status {
  (status_after(status, :receive) is some(:received)) == (status is :asked | :promised)
}

// What becomes of an unanswered or promised ask when its offer's timing changes.
pub type Rescheduled = arrives_on(Date) | released

// Takes the offer as it is after the change, and whether the ask had lapsed before it.
pub fn reschedule(
  status: Status,
  had_lapsed: Bool,
  needed_by: Date,
  offer: Offer,
  today: Date,
) -> Rescheduled {
  require status == :asked or (status == :promised and not had_lapsed)
  claim fails == (status == :promised and not fit.can_arrive(offer, needed_by, today))
  claim if succeeds {
    (result is :released) == (had_lapsed and fit.can_arrive(offer, needed_by, today))
  }

  // It's the first day that the item could now arrive.
  claim if succeeds and result is :arrives_on(arrival) {
    every day: Date {
      fit.can_arrive(offer, day, today) == (arrival.day_number() <= day.day_number())
    }
  }

  // An elder never loses a promise this way, or counts on one that will be late.
  claim if succeeds and status == :promised {
    result is :arrives_on(arrival) and arrival.day_number() <= needed_by.day_number()
  }

  // A lapsed ask is never awaited again.
  claim if succeeds and had_lapsed and result is :arrives_on(arrival) {
    arrival.day_number() > needed_by.day_number()
  }

  is_in_time = offer.is_in_time(needed_by, today)
  if status == :promised and not is_in_time { fail Refusal.too_late }

  // Another household may have been asked in its place.
  if had_lapsed and is_in_time { return :released }
  :arrives_on(Date.from_day_number(offer.arrival(today)))
}
