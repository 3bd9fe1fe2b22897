// Whose turn it is to be asked.
import ./fit { Offer }

// What a kind is worth for each unit of its size.
pub type Worth = Int where 1 <= it <= 10_000

// The most that an occasion's elder would like any household to have given lately.
pub type FairShare = Int where 1 <= it <= 1_000_000_000

// What the family remembers of a household.
pub data Standing { last_asked: Moment? = none, recent_gifts: Int = 0 }

pub type Turns { standings: Map<Int, Standing> }

pub fn Turns.new(take standings: Map<Int, Standing>) -> Turns { Turns { standings } }

// A household that isn't listed has never been asked, and has given nothing.
pub fn Turns.standing(self, household_id: Int) -> Standing {
  @standings.get(household_id) else Standing {}
}

// Sends a household to the back of the line, as asking it would.
pub fn Turns.note_proposed(edit self, household_id: Int, now: Moment) {
  claim @standing(household_id).last_asked == some(now)
  claim @standing(household_id).recent_gifts == (old self).standing(household_id).recent_gifts + 1
  claim every other: Int {
    if other != household_id { @standing(other) == (old self).standing(other) }
  }

  recent_gifts = @standing(household_id).recent_gifts + 1
  @standings[household_id] = Standing { last_asked: now, recent_gifts }
}

// The candidates are the positions of equally suitable offers. Returns the one to ask for.
pub fn Turns.first(self, candidates: [Size], offers: [Offer]) -> Size? {
  claim (result is none) == candidates.is_empty()
  claim if result is some(first) { candidates.has(first) }
  claim if result is some(first) {
    every other in candidates { not @is_ahead(offers[other], offers[first]) }
  }

  try candidates.min_by(at => @place_in_line(offers[at]))
}

// If all else is equal, the smaller piece is asked for, and the larger is left for another day.
fn Turns.place_in_line(self, offer: Offer) -> (Bool, Moment, Int, Int) {
  Standing { last_asked, recent_gifts } = @standing(offer.household_id)
  (last_asked is not none, last_asked else Moment.epoch(), recent_gifts, offer.size)
}

pub spec fn Turns.is_ahead(self, offer: Offer, rival: Offer) -> Bool {
  @rank(offer.household_id).is_ahead(@rank(rival.household_id))
}

// A standing for claims to use, whose count has no limit.
pub spec data Rank { last_asked: Moment?, recent_gifts: Int }

pub spec fn Turns.rank(self, household_id: Int) -> Rank {
  Standing { last_asked, recent_gifts } = @standing(household_id)
  Rank { last_asked, recent_gifts }
}

// This household was asked less recently than the other, or at the same time and has given less.
pub spec fn Rank.is_ahead(self, other: Rank) -> Bool {
  match (@last_asked, other.last_asked) {
    (none, some(_)) => true
    (some(_), none) => false
    (some(first), some(second)) if first != second => first < second
    else => @recent_gifts < other.recent_gifts
  }
}
