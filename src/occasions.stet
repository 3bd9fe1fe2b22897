// Weddings, funerals and other occasions. The elder who adds one is in charge of it.
import error
import json { Json }
import sql { Row }
import time { Date }
import server/db { Page, Tx }
import server/http { Created, SignedIn }
import server/row
import server/verbs { Verbs }
import ./access { Elder, InCharge }
import ./calendar { Day }
import ./matching/turns { FairShare }
import ./values { Added, Name, Paging }

pub fn add_routes(edit router: http.Router<Text>) {
  router.read("GET /occasions", list_occasions)
  router.read("GET /occasions/:occasion", show_occasion)
  router.change("POST /occasions", add_occasion)
  router.change("PATCH /occasions/:occasion", change_occasion)
  router.change("POST /occasions/:occasion/cancel", cancel)
}

data OccasionView {
  id: Int,
  name: Text,
  place: Text,
  held_on: Date,
  elder: Text,
  is_canceled: Bool,
  fair_share: FairShare?,
}

OccasionView is Json { writes_null = true }
OccasionView is Row

fn views() -> sql.Rows<OccasionView> {
  """
    select o.id, o.name, o.place, o.held_on, e.name as elder, o.is_canceled, o.fair_share
    from {access.occasions()} o join {access.names()} e on e.id = o.elder_id
    """
}

// The latest come first.
fn list_occasions(_: SignedIn<Text>, paging: Paging) -> Page<OccasionView> {
  db.page<OccasionView>(views(), "held_on desc, id desc", paging.page())
}

fn show_occasion(_: SignedIn<Text>, occasion: Int) -> OccasionView {
  error.found(db.find<OccasionView>(views(), occasion))
}

pub data Details is Json, Row { name: Name, place: Name, held_on: Day, fair_share: FairShare? }

pub fn details(edit tx: Tx, elder: InCharge) -> Details {
  occasion = access.editable_occasion(elder)
  row.required(tx.one<Details>("select name, place, held_on, fair_share from {occasion}"))
}

fn add_occasion(elder: Elder, edit tx: Tx, new: Details) -> Created<Added> {
  Created(row.required(tx.execute_one<Added>("""
    insert into {access.own_occasions(elder)} (elder_id, name, place, held_on, fair_share)
    values ({elder.id}, {new.name}, {new.place}, {new.held_on}, {new.fair_share}) returning id
    """)))
}

// Each need moves with the day, unless it has a date of its own. The database refuses a day that
// comes before such a date, or before a promised item's arrival.
fn change_occasion(elder: InCharge, edit tx: Tx, patch: http.Patch<Details>) {
  occasion = access.editable_occasion(elder)
  before = details(edit tx, elder)
  after = patch.applied_to(copy before)

  tx.must_change("""
    update {occasion} set name = {after.name}, place = {after.place}, held_on = {after.held_on},
      fair_share = {after.fair_share}
    """)
  if after.held_on != before.held_on { move_needs(elder, edit tx, after.held_on) }
}

fn move_needs(elder: InCharge, edit tx: Tx, held_on: Date) {
  moving = access.editable_needs(elder).where("not has_own_date")
  choice_ids = tx.all<Int>("""
    select id from {access.choices_of(elder.occasion.id)} where need_id in (select need.id from {moving})
    """)

  tx.execute(access.release_lapsed_for_choices(elder, choice_ids))
  tx.execute("update {moving} set needed_by = {held_on}")
}

// Frees every item that hasn't been received.
fn cancel(elder: InCharge, edit tx: Tx) {
  tx.must_change("update {access.editable_occasion(elder)} set is_canceled = true")
  tx.execute("update {access.asks_by(elder)} set status = 'released' where {access.is_open}")
}
