// Short ways to write the matching's inputs. Days are counted from today.
import time { Date }
import uuid { Uuid }
import ./fit { Choice, Measure, Offer, Pieces, TravelDays }

pub const today = Date { year: 2027, month: 3, day: 1 }

pub fn day(number: Int) -> Date { today.plus_days(number) else panic("that's no date") }

pub fn offer(
  household_id: Int,
  kind: Str,
  size: Measure,
  ready_in: Int = 0,
  travel_days: TravelDays = 0,
) -> Offer {
  Offer { id: uuid.nil, household_id, kind, size, ready_on: day(ready_in), travel_days }
}

pub fn choice(kind: Str, size: Measure, pieces: Pieces = 1) -> Choice {
  Choice { id: 0, kind, size, pieces }
}
