// Weddings, funerals and other occasions. The elder who adds one is in charge of it.
import error
import json { Json }
import sql { Row }
import time { Date }
import server/db { Page, Tx }
import server/http { Created, SignedIn }
import server/row
import server/verbs { Verbs }
import ./access { Elder }
import ./calendar { Day }
import ./values { Added, Name, Paging }

pub fn add_routes(edit router: http.Router<Text>) {
  router.read("GET /occasions", list_occasions)
  router.read("GET /occasions/:occasion", show_occasion)
  router.change("POST /occasions", add_occasion)
}

data OccasionView { id: Int, name: Text, place: Text, held_on: Date, elder: Text }
OccasionView is Json
OccasionView is Row

fn views() -> sql.Rows<OccasionView> {
  """
    select o.id, o.name, o.place, o.held_on, e.name as elder
    from {access.occasions()} o join {access.names()} e on e.id = o.elder_id
    """
}

// The latest come first.
fn list_occasions(_: SignedIn<Text>, paging: Paging) -> Page<OccasionView> {
  db.page<OccasionView>(views(), "held_on desc, id desc", paging.page())
}

fn show_occasion(_: SignedIn<Text>, occasion: Int) -> OccasionView {
  error.found(db.find<OccasionView>(views(), occasion))
}

data NewOccasion is Json { name: Name, place: Name, held_on: Day }

fn add_occasion(elder: Elder, edit tx: Tx, new: NewOccasion) -> Created<Added> {
  Created(row.required(tx.execute_one<Added>("""
    insert into {access.own_occasions(elder)} (elder_id, name, place, held_on)
    values ({elder.id}, {new.name}, {new.place}, {new.held_on}) returning id
    """)))
}
