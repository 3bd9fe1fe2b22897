import ./samples { Few, Kind, SmallOffer, choice, need, offer, pieces_wanted, today }
import ./turns { Standing, Worth }

fn now() -> Moment { today.start_of_day() }

fn asked(days_ago: Int, recent_gifts: Int = 0) -> Standing {
  Standing { last_asked: :at(now() - 24h * days_ago), recent_gifts }
}

type SmallShare = Int where 1 <= it <= 12

data Terms { ngatu_worth: Few = 1, kie_worth: Few = 1, fair_share: SmallShare? = none }

fn Terms.unit_worth(self, kind: Str) -> Worth {
  if kind == "ngatu" { @ngatu_worth } else { @kie_worth }
}

// The households are numbered by their standings' positions.
fn Terms.turns(self, standings: [Standing]) -> Turns {
  var by_id = Map<Int, Standing>()
  for id, standing in standings { by_id[id] = standing }
  Turns(by_id, Map.of(Kind.all, kind => (copy kind.name, @unit_worth(kind.name))), @fair_share)
}

fn picks_for(
  needs: [Need],
  offers: [Offer],
  standings: [Standing],
  terms: Terms = Terms {},
) -> List<Pick> {
  propose(needs, offers, terms.turns(standings), today)
}

fn households_asked(needs: [Need], offers: [Offer], standings: [Standing]) -> List<Int> {
  picks_for(needs, offers, standings).map(pick => offers[pick.offer].household_id)
}

fn mats(quantity: fit.Quantity) -> List<Need> { [need(quantity, 9, [choice("kie", 20)])] }

fn a_mat_from(households: [Int]) -> List<Offer> { households.map(id => offer(id, "kie", 20)) }

test "the household asked least recently comes first, whatever it has given" {
  standings = [asked(1), asked(300, recent_gifts: 9), Standing {}, asked(30)]
  expect households_asked(mats(4), a_mat_from([0, 1, 2, 3]), standings) == [2, 1, 3, 0]
}

test "of households that were asked together, the most generous comes last" {
  standings = [asked(30, recent_gifts: 5), asked(30), asked(30, recent_gifts: 2)]
  expect households_asked(mats(3), a_mat_from([0, 1, 2]), standings) == [1, 2, 0]
}

test "what a household's gifts were worth counts before how many there were" {
  standings = [
    Standing { recent_gifts: 1, recent_worth: 61 },
    Standing { recent_gifts: 3, recent_worth: 60 },
  ]
  expect households_asked(mats(2), a_mat_from([0, 1]), standings) == [1, 0]
}

test "a household that offers much isn't asked for everything" {
  offers = a_mat_from([0, 0, 0, 0, 1, 1])
  expect households_asked(mats(4), offers, [asked(300), asked(30)]) == [0, 1, 0, 1]
}

test "a household is asked for its smallest piece that will do" {
  offers = [offer(0, "kie", 40), offer(0, "kie", 21), offer(0, "kie", 19)]
  expect picks_for(mats(1), offers, []).map(pick => pick.offer) == [1]
}

test "a turn gives way when the offer is the only one for another need" {
  needs = [need(1, 5, [choice("ngatu", 10)]), need(1, 9, [choice("ngatu", 50)])]
  offers = [offer(0, "ngatu", 50), offer(1, "ngatu", 10)]
  expect households_asked(needs, offers, [asked(300), asked(1)]) == [1, 0]
}

test "with no needs or no offers, nobody is asked" {
  expect households_asked([], a_mat_from([0]), []).is_empty()
  expect households_asked(mats(1), [], []).is_empty()
}

test "nobody is asked for what's promised, or for what another has yet to answer" {
  spoken_for = fit.Choice { ..choice("kie", 20), promised: 1, awaited: 1 }
  for quantity in 1..=4 {
    needs = [need(quantity, 9, [spoken_for])]
    expect households_asked(needs, a_mat_from([0, 1, 2]), []).size == max(quantity - 2, 0)
  }
}

test "only an item that's at hand is proposed for today, and none for a day that has passed" {
  offers = [offer(0, "kie", 20, travel_days: 1), offer(1, "kie", 20, ready_in: -9)]
  expect households_asked([need(2, 0, [choice("kie", 20)])], offers, []) == [1]
  expect households_asked([need(2, -1, [choice("kie", 20)])], offers, []).is_empty()
}

// ## Generating a small family

type Spoken = u32 where it <= 2

// What's promised here is only ever part of a set.
data SmallChoice { kind: Kind, size: Few, pieces: Few, promised: Spoken }

data Answers { promised: Spoken, awaited: Spoken }

data SmallNeed {
  quantity: Few,
  due_in: Few,
  kind: Kind,
  size: Few,
  alternatives: [SmallChoice?; 2],
  sooner_by: Few?,          // This can make it due today, or overdue.
  answers: [Answers?; 3]?,  // For each choice. These can make whole sets, and more than is needed.
}

data SmallStanding { days_ago: Few?, recent_gifts: Few, recent_worth: Few, awaited_worth: Few? }

data Family {
  needs: [SmallNeed; 3],
  offers: [SmallOffer; 9],
  standings: [SmallStanding; 4],
  terms: Terms,
}

fn SmallNeed.need(self) -> Need {
  var choices: List<fit.Choice> = [choice(@kind.name, @size)]
  for small in @alternatives.filter_map(each => each) {
    promised = small.promised % u32(small.pieces)
    choices.push(fit.Choice { ..choice(small.kind.name, small.size, small.pieces), promised })
  }

  for rank, edit wanted in choices {
    answers = (@answers else break)[rank] else continue
    wanted.promised += answers.promised
    wanted.awaited = answers.awaited
  }

  need(@quantity, @days_left(), choices)
}

fn SmallNeed.days_left(self) -> Int { @due_in - (@sooner_by else 0) }

fn SmallStanding.standing(self) -> Standing {
  Standing {
    last_asked: if @days_ago is some(days) { :at(now() - 24h * days) } else { :not_yet },
    recent_gifts: @recent_gifts,
    recent_worth: @recent_worth,
    awaited_worth: @awaited_worth else 0,
  }
}

data Listing { needs: List<Need> = [], offers: List<Offer> = [] }

fn Family.listing(self) -> Listing {
  Listing { needs: @needs.map(small => small.need()), offers: @offers.map(small => small.offer()) }
}

// The proposal for these needs and offers, with the family's standings and terms.
fn Family.picks_from(self, listing: Listing) -> List<Pick> {
  picks_for(listing.needs, listing.offers, @standings.map(small => small.standing()), @terms)
}

fn Family.picks(self) -> List<Pick> { @picks_from(@listing()) }

// The other offers keep their positions.
fn Family.picks_without(self, is_hidden: fn(Size) -> Bool) -> List<Pick> {
  var listing = @listing()
  for at, edit each in listing.offers {
    if is_hidden(at) { each.kind = "of no use" }
  }

  @picks_from(listing)
}

// ## Any small family
// These check a proposal against the rules in NOTES.md, and call none of the matching's helpers.

fn Family.fits(self, offer: Size, slot: Slot) -> Bool {
  (small, wanted) = (@offers[offer], @needs[slot.need].need().choices[slot.choice])
  days_to_arrive = max(small.ready_in - 2, 0) + small.travel_days - 1
  small.kind.name == wanted.kind
    and small.size >= wanted.size
    and days_to_arrive <= @needs[slot.need].days_left()
}

fn Family.worth(self, offer: Size) -> Int {
  @offers[offer].size * @terms.unit_worth(@offers[offer].kind.name)
}

fn Family.left_over(self, picks: [Pick], slot: Slot) -> List<Size> {
  var found = List<Size>()
  for offer in 0..@offers.size {
    if @fits(offer, slot) and picks.all(pick => pick.offer != offer) { found.push(offer) }
  }

  found
}

test "a proposal asks for whole sets, no more than is needed, and leaves none that would help" (
  family: Family,
) {
  picks = family.picks()
  expect picks.all(pick => family.fits(pick.offer, pick.slot))
  for at, small in family.needs {
    var sets_before = 0, sets = 0, could_add = false
    for rank, wanted in small.need().choices {
      slot = Slot { need: at, choice: rank }
      proposed = picks.count(pick => pick.slot == slot)
      pieces = proposed + wanted.promised + wanted.awaited
      expect proposed == 0 or pieces % wanted.pieces == 0
      sets_before += (pieces - proposed) / wanted.pieces
      sets += pieces / wanted.pieces
      if pieces % wanted.pieces + family.left_over(picks, slot).size >= wanted.pieces {
        could_add = true
      }
    }

    if sets_before >= small.quantity {
      expect picks.all(pick => pick.slot.need != at)
    } else {
      expect sets == small.quantity or (sets < small.quantity and not could_add)
    }
  }
}

test "no alternative is begun while the thing itself is left over" (family: Family) {
  picks = family.picks()
  for pick in picks {
    wanted = family.needs[pick.slot.need].need().choices[pick.slot.choice]
    is_begun = (wanted.promised + wanted.awaited) % u32(wanted.pieces) > 0
    only_finishes = is_begun and picks.count(other => other.slot == pick.slot) < wanted.pieces
    if pick.slot.choice > 0 and not only_finishes {
      expect family.left_over(picks, Slot { ..pick.slot, choice: 0 }).is_empty()
    }
  }
}

test "no set takes pieces that would by themselves meet its need in a more fitting way" (
  family: Family,
) {
  picks = family.picks()
  for Pick { slot, .. } in picks {
    choices = family.needs[slot.need].need().choices
    for rank, better in choices[..slot.choice] {
      would_do = picks.count(pick => {
        pick.slot == slot and family.fits(pick.offer, Slot { ..slot, choice: rank })
      })

      expect min(would_do, choices[slot.choice].pieces) < better.pieces
    }
  }
}

// The offer with the least of these is first in turn.
fn Family.place(self, earlier: [Pick], offer: Size) -> (Int, Int, Int, Int, Int) {
  household = @offers[offer].household_id
  saved = @standings[household]
  own = earlier.filter(pick => @offers[pick.offer].household_id == household)
  given = saved.recent_worth + own.sum(pick => @worth(pick.offer))
  load = given + (saved.awaited_worth else 0)
  over_share = if @terms.fair_share is some(share) {
    max(load + @worth(offer) - share, 0)
  } else {
    0
  }

  days_ago = if own.is_empty() { saved.days_ago else 99 } else { 0 }
  (over_share, -days_ago, given, saved.recent_gifts + own.size, @offers[offer].size)
}

test "no offer is left over while one that's behind it in turn is proposed" (family: Family) {
  picks = family.picks()
  for at, pick in picks {
    for other in family.left_over(picks, pick.slot) {
      expect family.place(picks[..at], pick.offer) <= family.place(picks[..at], other)
    }
  }
}

test "pieces are listed by date, then by worth, then by size, and then in the elder's order" (
  family: Family,
) {
  order = family.picks().map(pick => {
    small = family.needs[pick.slot.need]
    wanted = small.need().choices[pick.slot.choice]
    worth = wanted.size * family.terms.unit_worth(wanted.kind)
    (small.days_left(), -worth, -wanted.size, pick.slot.need, pick.slot.choice)
  })

  expect order.is_sorted()
}

// Returns the most pieces that could each have an offer of their own.
fn Family.most_covered(self, pieces: [Slot], free: [Size]) -> Int {
  slot = pieces.first() else return 0
  var most = @most_covered(pieces[1..], free)
  for offer in free.filter(offer => @fits(offer, slot)) {
    if most == pieces.size { break }
    most = max(most, 1 + @most_covered(pieces[1..], free.filter(other => other != offer)))
  }

  most
}

test "an offer that's ahead is passed over only if the rest can't do without it" (given: Family) {
  // That seldom happens by chance. So there are just five offers, all of one kind, and the larger
  // needs are the later.
  var family = copy given, free: List<Size> = [0, 1, 2, 3, 4]
  for edit small in family.offers { small.kind = :ngatu }
  for at, edit small in family.needs {
    small = SmallNeed { ..small, kind: :ngatu, size: at + 1, due_in: at + 1, sooner_by: none }
  }

  picks = family.picks_without(offer => not free.has(offer))
  for at, pick in picks {
    rest = picks[at + 1..].map(later => later.slot)
    for other in free.filter(offer => family.fits(offer, pick.slot)) {
      if family.place(picks[..at], other) < family.place(picks[..at], pick.offer) {
        expect family.most_covered(rest, free.filter(offer => offer != other)) < rest.size
      }
    }

    free.retain(offer => offer != pick.offer)
  }
}

test "with no alternatives, a proposal covers as much as any could" (given: Family) {
  var family = copy given
  var pieces = List<Slot>()
  for at, edit small in family.needs {
    small.alternatives = [none, none]
    small.quantity = min(small.quantity, 2)
    itself = small.need().choices[0]
    pieces.grow_by(max(small.quantity - itself.promised - itself.awaited, 0), Slot {
      need: at,
      choice: 0,
    })
  }

  expect family.picks().size == family.most_covered(pieces, [0, 1, 2, 3, 4, 5, 6, 7, 8])
}

// ## Two proposals for one family

test "worths and shares change neither the mix nor what's lacking" (family: Family, terms: Terms) {
  (picks, others) = (family.picks(), Family { ..family, terms }.picks())
  expect picks.map(pick => (pick.slot.need, pick.slot.choice)).sorted()
    == others.map(pick => (pick.slot.need, pick.slot.choice)).sorted()

  needs = family.listing().needs
  expect plans.shortfalls(picks, needs) == plans.shortfalls(others, needs)
}

// A spare offer can be a step on the way to a better mix, and then not be needed in it.
test "offers that aren't proposed change nothing but the mix of alternatives" (given: Family) {
  var family = copy given
  has_alternatives = each(true, false)
  for edit small in family.needs {
    if not has_alternatives { small.alternatives = [none, none] }
  }

  picks = family.picks()
  others = family.picks_without(offer => picks.all(pick => pick.offer != offer))
  has_other_mix = others.map(pick => pick.slot) != picks.map(pick => pick.slot)
  expect others == picks or (has_alternatives and has_other_mix)
}

// ## Families that are built from a known answer

// A need, and the choice by which each one of its quantity is to be met.
data Provided { need: SmallNeed, by: [Spoken; 3] }

test "when the offers could meet every need, nothing is left lacking" (family: [Provided; 3]) {
  var needs = List<Need>(), offers = List<Offer>()
  for Provided { need: small, by } in family {
    listed = SmallNeed { ..small, sooner_by: none, answers: none }.need()
    for rank, wanted in listed.choices {
      sets = by[..small.quantity].count(each => each % listed.choices.size == rank)
      just_in_time = offer(0, wanted.kind, wanted.size, travel_days: small.due_in)
      offers.grow_by(max(sets * wanted.pieces - wanted.promised, 0), just_in_time)
    }

    needs.push(listed)
  }

  expect plans.shortfalls(picks_for(needs, offers, []), needs) == [0, 0, 0]
}

// ## Needs that aren't linked

// Adds the other's needs and offers, with kinds that no earlier need has.
fn Listing.add_apart(edit self, take other: Listing) {
  for edit each in other.offers { each.kind.add(" {@needs.size}") }
  for edit each in other.needs {
    for edit wanted in each.choices { wanted.kind.add(" {@needs.size}") }
  }

  @needs.append(other.needs)
  @offers.append(other.offers)
}

// A launima can be had only if two other needs give up all of their small ngatu, and take mats.
// Finding that takes from a few tries to more than are allowed.
data Contest { first: Few, second: Few, mats: Few }

fn Contest.listing(self) -> Listing {
  (mats, pieces) = (["kie", "fala", "fihu", "taʻovala"][..@mats + 1], @first + @second + 4)
  choices = [choice("ngatu", 5)] + mats.map(kind => choice(kind, 10))
  Listing {
    needs: [
      need(@first + 2, 9, choices),
      need(@second + 2, 9, choices),
      need(1, 9, [choice("ngatu", 50), choice("ngatu", 5, pieces)]),
    ],
    offers: choices.flat_map(wanted => List.filled(pieces, offer(0, wanted.kind, wanted.size))),
  }
}

test "needs get the mix that they would get alone, whatever unlinked ones are listed with them" (
  before: [Family; 8],
  contest: Contest,
  after: [Family; 8],
) {
  parts =
    before.map(each => each.listing()) + [contest.listing()] + after.map(each => each.listing())
  var whole = Listing {}
  for part in parts { whole.add_apart(part) }
  expect pieces_wanted(whole.needs, whole.offers)
    == parts.flat_map(part => pieces_wanted(part.needs, part.offers))
}

// ## Begun sets and larger needs

// Every need has a begun set, and the things themselves are often as large as a whole one. There
// are too few offers for them all.
fn Family.with_begun_sets(self, offers: Size) -> Listing {
  var listing = @listing()
  listing.offers.truncate(offers)
  for edit each in listing.offers { each.size *= 2 }
  for edit each in listing.needs {
    each.choices[0].size *= 2
    each.choices.push(fit.Choice { ..choice("ngatu", 1, pieces: 2), awaited: 1 })
  }

  listing
}

test "no begun set takes the thing itself from a need that's left short, and is as large" (
  family: Family,
) {
  for count in 1..=family.offers.size {
    listing = family.with_begun_sets(count)
    Listing { needs, offers } = listing
    picks = family.picks_from(listing)
    for at, lacking in plans.shortfalls(picks, needs) {
      itself = needs[at].choices[0]
      for pick in picks {
        set = needs[pick.slot.need].choices[pick.slot.choice]
        is_begun = (set.promised + set.awaited) % u32(set.pieces) > 0
        if lacking > 0 and is_begun and set.pieces * set.size <= itself.size {
          expect not offers[pick.offer].suits(itself, needs[at].needed_by, today)
        }
      }
    }
  }
}
