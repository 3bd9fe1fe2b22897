// Whose turn it is to be asked.
import ./fit { Offer }

// What a kind is worth for each unit of its size.
pub type Worth = Int where 1 <= it <= 10_000

// The most that an occasion's elder would like any household to have given lately.
pub type FairShare = Int where 1 <= it <= 1_000_000_000

// From least recent to most. A proposal has no moment of its own, since a real ask could be dated
// later than any that a clock gave it.
pub type LastAsked = not_yet | at(Moment) | in_this_proposal

// What the family remembers of a household.
pub data Standing {
  last_asked: LastAsked = :not_yet,
  recent_gifts: Int = 0,
  recent_worth: Int = 0,
  awaited_worth: Int = 0,  // Of its unanswered asks for this occasion that haven't lapsed.
}

pub type Turns { standings: Map<Int, Standing>, worths: Map<Text, Worth>, fair_share: FairShare? }

pub fn Turns.new(
  take standings: Map<Int, Standing>,
  take worths: Map<Text, Worth>,
  fair_share: FairShare?,
) -> Turns {
  Turns { standings, worths, fair_share }
}

// A household that isn't listed has never been asked, and has given nothing.
pub fn Turns.standing(self, household_id: Int) -> Standing {
  @standings.get(household_id) else Standing {}
}

pub fn Turns.unit_worth(self, kind: Str) -> Worth {
  @worths.get(kind) else panic("every kind that's needed has a worth")
}

// Counts the offer as asked for and given, which sends its household to the back of the line.
pub fn Turns.note_proposed(edit self, offer: Offer) {
  claim @has_same_terms(old self)
  claim every household_id: Int {
    before = (old self).rank(household_id)
    @rank(household_id)
      == if household_id == offer.household_id {
        before.after_giving(1, @worth_of(offer.kind, offer.size))
      } else {
        before
      }
  }

  var standing = @standing(offer.household_id)
  standing.last_asked = :in_this_proposal
  standing.recent_gifts += 1
  standing.recent_worth += offer.size * @unit_worth(offer.kind)
  @standings[offer.household_id] = standing
}

// The candidates are the positions of suitable offers of this kind. Returns the one to ask for.
pub fn Turns.first(self, kind: Str, candidates: [Size], offers: [Offer]) -> Size? {
  proved require every at in candidates { offers.get(at) is some(offer) and offer.kind == kind }
  claim (result is none) == candidates.is_empty()
  claim if result is some(first) { candidates.has(first) }
  claim if result is some(first) {
    every other in candidates { not @is_ahead(offers[other], offers[first]) }
  }

  // A large proposal spends most of its time here, so the worth is only looked up once.
  unit_worth = @unit_worth(kind)
  try candidates.min_by(at => @sort_key(offers[at], unit_worth))
}

// These are compared by their fields, from first to last, and the least is first in line. If all
// else is equal, the smaller piece is asked for, and the larger is left for another day.
data SortKey {
  over_share: Int,
  recency: Int,
  asked_at: Moment,
  recent_worth: Int,
  recent_gifts: Int,
  size: Int,
}

SortKey is Ordered

fn Turns.sort_key(self, offer: Offer, unit_worth: Worth) -> SortKey {
  standing = @standing(offer.household_id)

  // Cases can't be compared with `<`, so `recency` numbers them in order. Moments are then only
  // compared within one case, so any fixed moment will do for the two that have none.
  (recency, asked_at) = match standing.last_asked {
    :not_yet => (0, Moment.epoch())
    :at(moment) => (1, moment)
    :in_this_proposal => (2, Moment.epoch())
  }

  SortKey {
    over_share: standing.over_share(offer.size * unit_worth, @fair_share),
    recency,
    asked_at,
    recent_worth: standing.recent_worth,
    recent_gifts: standing.recent_gifts,
    size: offer.size,
  }
}

// How far over the share the household would be if it gave this much more.
fn Standing.over_share(self, worth: Int, fair_share: FairShare?) -> Int {
  share = fair_share else return 0
  max(@recent_worth + @awaited_worth + worth - share, 0)
}

pub fn Turns.over_share(self, offer: Offer) -> Int {
  claim result == @place(offer, @rank(offer.household_id)).over_share

  @standing(offer.household_id).over_share(offer.size * @unit_worth(offer.kind), @fair_share)
}

// ## Terms for claims

pub spec fn Turns.worth_of(self, kind: Str, size: Int) -> Int { size * (@worths.get(kind) else 0) }

pub spec fn Turns.has_same_terms(self, other: Turns) -> Bool {
  identical(@worths, other.worths) and @fair_share == other.fair_share
}

pub spec fn Turns.is_ahead(self, offer: Offer, rival: Offer) -> Bool {
  @place(offer, @rank(offer.household_id)).is_ahead(@place(rival, @rank(rival.household_id)))
}

// A standing whose totals have no limit.
pub spec data Rank { last_asked: LastAsked, recent_gifts: Int, recent_worth: Int, load: Int }

pub spec fn Turns.rank(self, household_id: Int) -> Rank {
  Standing { last_asked, recent_gifts, recent_worth, awaited_worth } = @standing(household_id)
  Rank { last_asked, recent_gifts, recent_worth, load: recent_worth + awaited_worth }
}

pub spec fn Rank.after_giving(self, pieces: Int, worth: Int) -> Rank {
  Rank {
    last_asked: if pieces == 0 { @last_asked } else { :in_this_proposal },
    recent_gifts: @recent_gifts + pieces,
    recent_worth: @recent_worth + worth,
    load: @load + worth,
  }
}

// An offer's place in line: what decides its turn, in order of importance.
pub spec data Place {
  over_share: Int,
  last_asked: LastAsked,
  recent_worth: Int,
  recent_gifts: Int,
  size: Int,
}

pub spec fn Turns.place(self, offer: Offer, rank: Rank) -> Place {
  Rank { last_asked, recent_gifts, recent_worth, load } = rank
  total = load + @worth_of(offer.kind, offer.size)
  over_share = if @fair_share is some(share) and total > share { total - share } else { 0 }
  Place { over_share, last_asked, recent_worth, recent_gifts, size: offer.size }
}

pub spec fn Place.is_ahead(self, other: Place) -> Bool {
  if @over_share != other.over_share { return @over_share < other.over_share }
  if @last_asked != other.last_asked { return @was_asked_before(other) }
  if @recent_worth != other.recent_worth { return @recent_worth < other.recent_worth }
  if @recent_gifts != other.recent_gifts { return @recent_gifts < other.recent_gifts }
  @size < other.size
}

pub spec fn Place.was_asked_before(self, other: Place) -> Bool {
  match (@last_asked, other.last_asked) {
    (:at(earlier), :at(later)) => earlier < later
    (:not_yet, :at(_) | :in_this_proposal) | (:at(_), :in_this_proposal) => true
    else => false
  }
}
