// What becomes of an ask. The household promises or declines, and the elder receives the item or
// releases the household.
import error
import json { Json }
import sql { Row }
import time { Date }
import server/db { Tx }
import server/http
import server/verbs { Verbs }
import ./access { Asks, DatedAsk, Household, InCharge }
import ./asks
import ./calendar
import ./matching/asking { Status, Step }
import ./matching/fit { Offer }
import ./needs

pub fn add_routes(edit router: http.Router<Text>) {
  router.change("POST /asks/:id/promise", promise)
  router.change("POST /asks/:id/decline", decline)
  router.change("POST /occasions/:occasion/asks/:id/receive", receive)
  router.change("POST /occasions/:occasion/asks/:id/release", release)
}

data Ask is Row { id: Int, status: Status }

// A step that has just been taken is refused like any other that's out of order. Returns the
// status that the ask had before.
fn take_step(edit tx: Tx, rows: sql.Writable<Asks, sql.Everyone>, id: Int, step: Step) -> Status {
  ask = error.found(tx.find<Ask>(rows, id))
  status = asking.status_after(ask.status, step) else fail error.conflict(
    "That can't be done to an ask that's {ask.status}.",
    code: "wrong_status",
  )
  tx.must_change("update {rows} set status = {status} where id = {id}")
  ask.status
}

data Promised is Json { arrives_on: Date }

fn promise(household: Household, edit tx: Tx, id: Int) -> Promised {
  own = access.own_asks(household)
  ask = error.found(tx.find<DatedAsk>(access.with_dates(own.read_only()), id))

  // The needs are read first, while this promise doesn't yet count toward them.
  listed = needs.load(edit tx, ask.occasion_id)
  _ = take_step(edit tx, own, id, :promise)
  need = listed.first_where(need => need.choices.any(choice => some(choice.id) == ask.choice_id))
    else panic("an open ask keeps its choice")
  offer = tx.one<Offer>("select * from {access.own_offers(household)} where id = {ask.offer_id}")
    else panic("an open ask keeps its offer")

  arrives_on = asking.promised_arrival(need, offer, ask.has_lapsed, calendar.today()) catch e {
    fail asks.refused(e)
  }

  tx.must_change("update {own} set arrives_on = {arrives_on} where id = {id}")
  Promised { arrives_on }
}

// A promise can be taken back too, so that the elder learns of it in time to ask another.
fn decline(household: Household, edit tx: Tx, id: Int) {
  before = take_step(edit tx, access.own_asks(household), id, :decline)
  if before == :promised { tx.must_change(access.bar_until_changed(household, id)) }
}

// The item has come, so it doesn't matter whether its ask has lapsed or its need is met.
fn receive(elder: InCharge, edit tx: Tx, id: Int) {
  _ = take_step(edit tx, access.asks_by(elder), id, :receive)
  tx.must_change(access.remove_given_offer(elder, id))
}

fn release(elder: InCharge, edit tx: Tx, id: Int) {
  _ = take_step(edit tx, access.asks_by(elder), id, :release)
}
