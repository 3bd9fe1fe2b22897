// Gifts that weren't asked for here: those that a household brought of its own accord, or gave at
// an occasion before the family had this service. They count toward its standing, and meet no need.
import error
import json { Json }
import sql { Row }
import server/db { Page, Tx }
import server/http { Created }
import server/row
import server/verbs { Verbs }
import ./access { InCharge }
import ./kinds
import ./matching/fit { Measure }
import ./values { Added, Name, Paging }

pub fn add_routes(edit router: http.Router<Text>) {
  router.read("GET /occasions/:occasion/gifts", list_gifts)
  router.change("POST /occasions/:occasion/gifts", add_gift)
  router.change("DELETE /occasions/:occasion/gifts/:id", remove_gift)
}

data Gift is Json, Row { id: Int, household_id: Int, kind: Text, size: Int }

fn list_gifts(elder: InCharge, paging: Paging) -> Page<Gift> {
  db.page<Gift>(access.gifts_recorded_by(elder), "id", paging.page())
}

data NewGift is Json { household_id: Int, kind: Name, size: Measure }

fn add_gift(elder: InCharge, edit tx: Tx, new: NewGift) -> Created<Added> {
  household = tx.find<access.Named>(access.household_names(), new.household_id)
    else fail error.bad_request("There's no such household.", code: "unknown_household")
  kind = kinds.listed_name(edit tx, new.kind)
  Created(row.required(tx.execute_one<Added>("""
    insert into {access.gifts_recorded_by(elder)} (occasion_id, household_id, kind, size)
    values ({elder.occasion.id}, {household.id}, {kind}, {new.size}) returning id
    """)))
}

fn remove_gift(elder: InCharge, edit tx: Tx, id: Int) {
  tx.must_change("delete from {access.gifts_recorded_by(elder)} where id = {id}")
}
