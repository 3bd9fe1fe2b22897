// Shows the elder in charge whom to ask, and what would still be lacking. It saves nothing.
import json { Json }
import time { Date }
import uuid { Uuid }
import server/db { Tx }
import server/http
import server/verbs { Verbs }
import ./access { InCharge }
import ./calendar
import ./households { StandingView }
import ./kinds
import ./matching/fit { Need, Offer }
import ./matching/plans { Pick }
import ./matching/proposal
import ./matching/turns { Turns }
import ./needs
import ./occasions

pub fn add_routes(edit router: http.Router<Text>) {
  // Matching tens of thousands of offers takes longer than a request is usually allowed.
  router.with(http.Options { slow: :finish }, group => {
    group.read("GET /occasions/:occasion/proposal", show_proposal)
  })
}

// Households that the elder would rather not ask, as in ?spare=4&spare=9.
data Wishes is http.Query { spare: List<Int> = [] }

data ProposedAsk {
  offer_id: Uuid,
  need_id: Int,
  choice_id: Int,
  household: StandingView,
  over_share: Int,
  kind: Text,
  size: Int,
  arrives_on: Date,
}

data Gap { need_id: Int, kind: Text, size: Int, needed_by: Date, quantity: Int }
data Proposal is Json { asks: List<ProposedAsk>, still_lacking: List<Gap> }

data Facts {
  needs: List<Need>,
  offers: List<Offer>,
  households: Map<Int, StandingView>,
  turns: Turns,
  today: Date,
}

// The matching runs after the snapshot has ended, so that a long one holds no connection.
fn show_proposal(elder: InCharge, wishes: Wishes, request: http.Request) -> Proposal {
  facts = db.snapshot(tx => load_facts(edit tx, elder, wishes.spare))
  request.compute(() => facts.proposal())
}

fn load_facts(edit tx: Tx, elder: InCharge, spare: [Int]) -> Facts {
  offers = tx.all<Offer>("""
    select * from {access.offers_to_match(elder)} where household_id <> all({spare})
    order by household_id, ready_on, travel_days, id
    """)

  remembered = households.load(edit tx)
  turns = Turns(
    households.standings(edit tx, elder, remembered),
    kinds.worths_for(edit tx, elder.occasion.id),
    occasions.details(edit tx, elder).fair_share,
  )

  Facts {
    needs: needs.load(edit tx, elder.occasion.id),
    offers,
    households: remembered,
    turns,
    today: calendar.today(),
  }
}

fn Facts.proposal(self) -> Proposal {
  picks = proposal.propose(@needs, @offers, @turns, @today)
  over_shares = proposal.over_shares(picks, @offers, @turns)
  asks = List.filled_by(picks.size, at => @describe(picks[at], over_shares[at]))
  Proposal { asks, still_lacking: gaps(@needs, picks) }
}

fn Facts.describe(self, pick: Pick, over_share: Int) -> ProposedAsk {
  (need, offer) = (@needs[pick.slot.need], @offers[pick.offer])
  ProposedAsk {
    offer_id: offer.id,
    need_id: need.id,
    choice_id: need.choices[pick.slot.choice].id,
    household: @households.get(offer.household_id) else panic("an offer has a household"),
    over_share,
    kind: offer.kind,
    size: offer.size,
    arrives_on: Date.from_day_number(offer.arrival(@today)),
  }
}

// What would be lacking even if everyone who has been asked, or is proposed, agreed.
fn gaps(needs: [Need], picks: [Pick]) -> List<Gap> {
  claim every at, need in needs {
    lacking = plans.still_lacking(at, picks, needs)
    if lacking > 0 {
      any gap in result { gap.need_id == need.id and gap.quantity == lacking }
    }
  }

  // Each shows the thing itself, and not an alternative, by its own need's date.
  claim every gap in result {
    any at, need in needs {
      gap.need_id == need.id
        and need.choices.first() is some(itself)
        and gap.kind == itself.kind
        and gap.size == itself.size
        and gap.needed_by == need.needed_by
        and gap.quantity == plans.still_lacking(at, picks, needs)
        and gap.quantity > 0
    }
  }

  var found = List<Gap>()
  for at, quantity in plans.shortfalls(picks, needs) {
    if quantity == 0 { continue }
    Need { id, needed_by, choices, .. } = needs[at]
    found.push(Gap {
      need_id: id,
      kind: choices[0].kind,
      size: choices[0].size,
      needed_by,
      quantity,
    })
  }

  found
}
