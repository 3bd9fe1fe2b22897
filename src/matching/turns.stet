// Whose turn it is to be asked.
import ./fit { Offer }

// What a kind is worth for each unit of its size.
pub type Worth = Int where 1 <= it <= 10_000

// The most that an occasion's elder would like any household to have given lately.
pub type FairShare = Int where 1 <= it <= 1_000_000_000

// What the family remembers of a household.
pub data Standing { last_asked: Moment? = none, recent_gifts: Int = 0, recent_worth: Int = 0 }

pub type Turns { standings: Map<Int, Standing>, worths: Map<Text, Worth> }

pub fn Turns.new(take standings: Map<Int, Standing>, take worths: Map<Text, Worth>) -> Turns {
  Turns { standings, worths }
}

// A household that isn't listed has never been asked, and has given nothing.
pub fn Turns.standing(self, household_id: Int) -> Standing {
  @standings.get(household_id) else Standing {}
}

pub fn Turns.unit_worth(self, kind: Str) -> Worth {
  @worths.get(kind) else panic("every kind that's needed has a worth")
}

// Counts the offer as asked for and given, which sends its household to the back of the line.
pub fn Turns.note_proposed(edit self, offer: Offer, now: Moment) {
  claim @has_same_terms(old self)
  claim every household_id: Int {
    before = (old self).rank(household_id)
    @rank(household_id)
      == if household_id == offer.household_id {
        before.after_giving(1, @worth_of(offer.kind, offer.size), now)
      } else {
        before
      }
  }

  var standing = @standing(offer.household_id)
  standing.last_asked = now
  standing.recent_gifts += 1
  standing.recent_worth += offer.size * @unit_worth(offer.kind)
  @standings[offer.household_id] = standing
}

// The candidates are the positions of fitting, timely offers. Returns the one to ask for.
pub fn Turns.first(self, candidates: [Size], offers: [Offer]) -> Size? {
  claim (result is none) == candidates.is_empty()
  claim if result is some(first) { candidates.has(first) }
  claim if result is some(first) {
    every other in candidates { not @is_ahead(offers[other], offers[first]) }
  }

  try candidates.min_by(at => @place_in_line(offers[at]))
}

// If all else is equal, the smaller piece is asked for, and the larger is left for another day.
fn Turns.place_in_line(self, offer: Offer) -> (Bool, Moment, Int, Int, Int) {
  Standing { last_asked, recent_gifts, recent_worth } = @standing(offer.household_id)
  (last_asked is not none, last_asked else Moment.epoch(), recent_worth, recent_gifts, offer.size)
}

// ## Terms for claims

pub spec fn Turns.worth_of(self, kind: Str, size: Int) -> Int { size * (@worths.get(kind) else 0) }

pub spec fn Turns.has_same_terms(self, other: Turns) -> Bool { identical(@worths, other.worths) }

pub spec fn Turns.is_ahead(self, offer: Offer, rival: Offer) -> Bool {
  @rank(offer.household_id).is_ahead(@rank(rival.household_id))
}

// A standing whose totals have no limit.
pub spec data Rank { last_asked: Moment?, recent_gifts: Int, recent_worth: Int }

pub spec fn Turns.rank(self, household_id: Int) -> Rank {
  Standing { last_asked, recent_gifts, recent_worth } = @standing(household_id)
  Rank { last_asked, recent_gifts, recent_worth }
}

pub spec fn Rank.after_giving(self, pieces: Int, worth: Int, now: Moment) -> Rank {
  Rank {
    last_asked: if pieces == 0 { @last_asked } else { some(now) },
    recent_gifts: @recent_gifts + pieces,
    recent_worth: @recent_worth + worth,
  }
}

// This household was asked less recently than the other, or at the same time and has given less.
pub spec fn Rank.is_ahead(self, other: Rank) -> Bool {
  match (@last_asked, other.last_asked) {
    (none, some(_)) => true
    (some(_), none) => false
    (some(first), some(second)) if first != second => first < second
    _ if @recent_worth != other.recent_worth => @recent_worth < other.recent_worth
    else => @recent_gifts < other.recent_gifts
  }
}
