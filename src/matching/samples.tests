// Short ways to write the matching's inputs, and to read its mix. Days are counted from today.
import time { Date }
import uuid { Uuid }
import ./allotment
import ./fit { Choice, Measure, Need, Offer, Pieces, Quantity, TravelDays }
import ./plans { Slot }
import ./supply { Supply }

pub const today = Date { year: 2027, month: 3, day: 1 }

pub fn day(number: Int) -> Date { today.plus_days(number) else panic("that's no date") }

pub fn offer(
  household_id: Int,
  kind: Str,
  size: Measure,
  ready_in: Int = 0,
  travel_days: TravelDays = 0,
) -> Offer {
  Offer { id: uuid.nil, household_id, kind, size, ready_on: day(ready_in), travel_days }
}

pub fn choice(kind: Str, size: Measure, pieces: Pieces = 1) -> Choice {
  Choice { id: 0, kind, size, pieces }
}

pub fn need(quantity: Quantity, due_in: Int, choices: List<Choice>) -> Need {
  Need { id: 0, quantity, needed_by: day(due_in), choices }
}

// The mix, as the pieces that are wanted for each choice of each need.
pub fn pieces_wanted(needs: [Need], offers: [Offer]) -> List<List<Int>> {
  planned = allotment.allot(needs, Supply(needs, offers, today))
  List.filled_by(needs.size, need => {
    List.filled_by(needs[need].choices.size, choice => planned.wanted(Slot { need, choice }))
  })
}

// Generated inputs have few values of each thing, so that needs often compete for an offer.
pub type Kind = ngatu | kie
pub type Few = Int where 1 <= it <= 3

pub data SmallOffer { household_id: Few, kind: Kind, size: Few, ready_in: Few, travel_days: Few }

// It's ready between yesterday and tomorrow, and arrives within three days.
pub fn SmallOffer.offer(self) -> Offer {
  offer(@household_id, @kind.name, @size, @ready_in - 2, @travel_days - 1)
}
