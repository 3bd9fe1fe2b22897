// When a household may be asked for an item, and what may become of the ask.
import json { Json }
import sql { Row }
import time { Date }
import ./fit { Need, Offer }

pub type Refusal = unsuitable | too_late | covered

// Counts an ask for this offer toward one of the need's choices, which is given by its position.
pub fn note_asked(edit need: Need, choice: Size, offer: Offer, today: Date) {
  require choice < need.choices.size
  claim succeeds
    == (fit.is_suitable(offer, (old need).choices[choice], need.needed_by, today)
      and (old need).left_to_ask() > 0)

  // Nothing else changes, so the next ask of a batch is judged by the true counts.
  spec before = (old need).choices[choice]
  claim if fails { need == old need }
  claim if succeeds {
    need.choices[choice].awaited == before.awaited + 1
      and fit.Choice { ..need.choices[choice], awaited: before.awaited } == before
      and need.choices.with_item_at(choice, before) == (old need).choices
      and Need { ..need, choices: (old need).choices } == old need
  }

  // Asking never makes it seem that less is lacking.
  claim need.lacking() == (old need).lacking()

  if not offer.is_in_time(need.needed_by, today) { fail Refusal.too_late }
  if not offer.suits(need.choices[choice], need.needed_by, today) { fail Refusal.unsuitable }
  if need.left_to_ask() == 0 { fail Refusal.covered }
  need.choices[choice].awaited += 1
}

// Returns the day that the item will arrive. Time may have run out since the household was asked,
// or others may have met the need.
pub fn promised_arrival(need: Need, offer: Offer, has_lapsed: Bool, today: Date) -> Date {
  claim succeeds
    == (not has_lapsed and fit.can_arrive(offer, need.needed_by, today) and need.lacking() > 0)
  claim if succeeds {
    today.day_number() <= result.day_number() <= need.needed_by.day_number()
  }

  // It's the first day that the item could arrive. So its need can be brought forward to just those
  // days that the item could still meet.
  claim if succeeds {
    every day: Date {
      fit.can_arrive(offer, day, today) == (result.day_number() <= day.day_number())
    }
  }

  if has_lapsed or not offer.is_in_time(need.needed_by, today) { fail Refusal.too_late }
  if need.lacking() == 0 { fail Refusal.covered }
  Date.from_day_number(offer.arrival(today))
}

pub type Status = asked | promised | received | declined | released
pub Status is Json
pub Status is Row

// A household promises or declines. The elder receives the item, or releases the household.
pub type Step = promise | decline | receive | release

// Returns none if the step can't be taken from there.
pub table status_after(status: Status, step: Step) -> Status? {
  :asked              | :promise => :promised
  :asked or :promised | :decline => :declined
  :asked or :promised | :receive => :received
  :asked or :promised | :release => :released
  _                   | _        => none
}

// An ask that has ended never starts again, since its item may have gone to another occasion.
claim every step: Step {
  status_after(:received, step) is none
    and status_after(:declined, step) is none
    and status_after(:released, step) is none
}

// Nothing is promised but by the household's own step, or received but by the elder's.
claim every status: Status {
  every step: Step {
    match status_after(status, step) {
      some(:promised) => step == :promise
      some(:received) => step == :receive
      else => true
    }
  }
}

// An item that comes can be received, with or without an answer, unless its ask has ended.
claim every status: Status {
  (status_after(status, :receive) is some(:received)) == (status is :asked | :promised)
}

// Returns the new day of arrival for an unanswered or promised ask, from its changed offer.
pub fn reschedule(status: Status, needed_by: Date, offer: Offer, today: Date) -> Date {
  require status is :asked | :promised
  claim fails == (status == :promised and not fit.can_arrive(offer, needed_by, today))

  // It's the first day that the item could now arrive.
  claim if succeeds {
    every day: Date {
      fit.can_arrive(offer, day, today) == (result.day_number() <= day.day_number())
    }
  }

  // An elder never counts on a promise that will be late.
  claim if succeeds and status == :promised { result.day_number() <= needed_by.day_number() }

  if status == :promised and not offer.is_in_time(needed_by, today) { fail Refusal.too_late }
  Date.from_day_number(offer.arrival(today))
}
