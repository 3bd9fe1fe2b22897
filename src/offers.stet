// What each household is willing to give. An offer is one item, for whichever occasion needs it.
import error
import json { Json }
import sql { Row }
import time { Date }
import uuid { Uuid }
import server/db { Page, Tx }
import server/http { Created }
import server/row
import server/row_ids { Id }
import server/verbs { Verbs }
import ./access { Household, Offers }
import ./calendar { Day }
import ./kinds
import ./matching/fit { Measure, TravelDays }
import ./values { Name, Paging }

const max_offers = 200

pub fn add_routes(edit router: http.Router<Text>) {
  router.read("GET /offers", list_offers)
  router.change("POST /offers", add_offer)
  router.change("DELETE /offers/:id", withdraw)
}

data OfferView { id: Uuid, kind: Text, size: Int, ready_on: Date, travel_days: Int }
OfferView is Json
OfferView is Row

fn list_offers(household: Household, paging: Paging) -> Page<OfferView> {
  db.page<OfferView>(access.own_offers(household), "kind, size, id", paging.page())
}

// A household that forgot the journey would seem to be in time, so `travel_days` has no default.
data NewOffer is Json { kind: Name, size: Measure, ready_on: Day? = none, travel_days: TravelDays }
data AddedOffer is Json, Row { id: Id<Offers> }

fn add_offer(household: Household, edit tx: Tx, new: NewOffer) -> Created<AddedOffer> {
  offers = access.own_offers(household)
  if row.required(tx.one<Int>("select count(*) from {offers}")) >= max_offers {
    fail error.conflict("A household can have at most {max_offers} offers.", code: "too_many")
  }

  kind = kinds.listed_name(edit tx, new.kind)
  ready_on: Date = new.ready_on else calendar.today()
  Created(row.required(tx.execute_one<AddedOffer>("""
    insert into {offers} (household_id, kind, size, ready_on, travel_days)
    values ({household.id}, {kind}, {new.size}, {ready_on}, {new.travel_days}) returning id
    """)))
}

// Another household's offer gets 404, as if it didn't exist.
fn withdraw(household: Household, edit tx: Tx, id: Uuid) {
  if access.is_held(household, edit tx, id) {
    fail error.conflict("That item has been asked for. Decline first.", code: "asked_for")
  }

  tx.execute(access.release_lapsed_asks([id]))
  tx.must_change("delete from {access.own_offers(household)} where id = {id}")
}
