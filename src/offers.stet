// What each household is willing to give. An offer is one item, for whichever occasion needs it.
import error
import json { Json }
import sql { Row }
import time { Date }
import uuid { Uuid }
import server/db { Page, Tx }
import server/http { Created }
import server/row
import server/row_ids { Id }
import server/verbs { Verbs }
import ./access { DatedAsk, Household, Offers }
import ./calendar { Day }
import ./kinds
import ./matching/asking
import ./matching/fit { Measure, Offer, TravelDays }
import ./values { Name, Paging }

const max_offers = 200

pub fn add_routes(edit router: http.Router<Text>) {
  router.read("GET /offers", list_offers)
  router.change("POST /offers", add_offer)
  router.change("PATCH /offers/:id", change_timing)
  router.change("DELETE /offers/:id", withdraw)
}

data OfferView { id: Uuid, kind: Text, size: Int, ready_on: Date, travel_days: Int }
OfferView is Json
OfferView is Row

fn list_offers(household: Household, paging: Paging) -> Page<OfferView> {
  db.page<OfferView>(access.own_offers(household), "kind, size, id", paging.page())
}

// A household that forgot the journey would seem to be in time, so `travel_days` has no default.
data NewOffer is Json { kind: Name, size: Measure, ready_on: Day? = none, travel_days: TravelDays }
data AddedOffer is Json, Row { id: Id<Offers> }

fn add_offer(household: Household, edit tx: Tx, new: NewOffer) -> Created<AddedOffer> {
  offers = access.own_offers(household)
  if row.required(tx.one<Int>("select count(*) from {offers}")) >= max_offers {
    fail error.conflict("A household can have at most {max_offers} offers.", code: "too_many")
  }

  kind = kinds.listed_name(edit tx, new.kind)
  ready_on: Date = new.ready_on else calendar.today()
  Created(row.required(tx.execute_one<AddedOffer>("""
    insert into {offers} (household_id, kind, size, ready_on, travel_days)
    values ({household.id}, {kind}, {new.size}, {ready_on}, {new.travel_days}) returning id
    """)))
}

data Timing is Json { ready_on: Day, travel_days: TravelDays }

fn change_timing(household: Household, edit tx: Tx, id: Uuid, patch: http.Patch<Timing>) {
  offers = access.own_offers(household)
  before = error.found(tx.find<Offer>(offers, id))
  timing = patch.applied_to(Timing { ready_on: before.ready_on, travel_days: before.travel_days })
  after = Offer { ..copy before, ready_on: timing.ready_on, travel_days: timing.travel_days }

  // The same values again mustn't restart the journey of an item that's on its way.
  if after == before { return }
  reschedule_ask(household, edit tx, after)
  tx.save(offers, before, after)
  tx.execute(access.lift_bars(household, id))
}

// Call this before the offer is saved, since its old timing says whether the ask has lapsed.
fn reschedule_ask(household: Household, edit tx: Tx, changed: Offer) {
  open = access.own_asks(household).where("offer_id = {changed.id} and {access.is_open}")
  ask = tx.one<DatedAsk>("select * from {access.with_dates(open.read_only())} a") else return
  needed_by = ask.needed_by else panic("an open ask keeps its choice")

  arrives_on = asking.reschedule(ask.status, needed_by, changed, calendar.today()) catch _ {
    fail error.conflict(
      "That item is promised, and would be late. Decline first, or the elder can release it or make the date later.",
      code: "too_late",
    )
  }

  tx.must_change(access.reschedule_keeping_lapse(household, ask, arrives_on))
}

// Another household's offer gets 404, as if it didn't exist.
fn withdraw(household: Household, edit tx: Tx, id: Uuid) {
  if access.is_held(household, edit tx, id) {
    fail error.conflict("That item has been asked for. Decline first.", code: "asked_for")
  }

  tx.execute(access.release_lapsed_for_offers([id]))
  tx.must_change("delete from {access.own_offers(household)} where id = {id}")
}
