// The kinds of things that the family gives, each with the unit of its sizes. Needs and offers have
// to name one of these, so that two spellings can't keep them from meeting.
import error
import json { Json }
import sql { Row }
import unicode
import server/db { Page, Tx }
import server/http { Created, SignedIn }
import server/verbs { Verbs }
import ./access { Elder }
import ./values { Added, Name, Paging }

pub fn add_routes(edit router: http.Router<Text>) {
  router.read("GET /kinds", list_kinds)
  router.change("POST /kinds", add_kind)
}

data Kind is Json, Row { id: Int, name: Text, unit: Text }

fn list_kinds(_: SignedIn<Text>, paging: Paging) -> Page<Kind> {
  db.page<Kind>(access.kinds(), "id", paging.page())
}

data NewKind is Json { name: Name, unit: Name }

fn add_kind(elder: Elder, edit tx: Tx, new: NewKind) -> Created<Added> {
  added = tx.execute_one<Added>("""
    insert into {access.editable_kinds(elder)} (name, name_key, unit)
    values ({unicode.trim(new.name)}, {key_of(new.name)}, {new.unit})
    on conflict do nothing returning id
    """)
  Created(added else fail error.conflict("That kind is already listed.", code: "kind_exists"))
}

// Returns the listed spelling of a kind that someone has typed.
pub fn listed_name(edit tx: Tx, typed: Str) -> Text {
  tx.one<Text>("select name from {access.kinds()} where name_key = {key_of(typed)}")
    else fail error.bad_request("That kind isn't listed.", code: "unknown_kind")
}

// Few keyboards have the fakauʻa (ʻ), so people type an apostrophe or a quotation mark for it.
fn key_of(name: Str) -> Text {
  unicode.name_key(name).replace("'", "ʻ").replace("‘", "ʻ").replace("’", "ʻ")
}
