// The kinds of things that the family gives, each with the unit of its sizes and what one unit is
// worth. Needs and offers have to name one of these, so that two spellings can't keep them from
// meeting.
import error
import json { Json }
import sql { Row }
import unicode
import server/db { Page, Tx }
import server/http { Created, SignedIn }
import server/verbs { Verbs }
import ./access { Elder }
import ./matching/turns { Worth }
import ./values { Added, Name, Paging }

pub fn add_routes(edit router: http.Router<Text>) {
  router.read("GET /kinds", list_kinds)
  router.change("POST /kinds", add_kind)
  router.change("PATCH /kinds/:id", change_worth)
}

data Kind is Json, Row { id: Int, name: Text, unit: Text, worth: Worth }

fn list_kinds(_: SignedIn<Text>, paging: Paging) -> Page<Kind> {
  db.page<Kind>(access.kinds(), "id", paging.page())
}

data NewKind is Json { name: Name, unit: Name, worth: Worth = 1 }

fn add_kind(elder: Elder, edit tx: Tx, new: NewKind) -> Created<Added> {
  added = tx.execute_one<Added>("""
    insert into {access.editable_kinds(elder)} (name, name_key, unit, worth)
    values ({unicode.trim(new.name)}, {key_of(new.name)}, {new.unit}, {new.worth})
    on conflict do nothing returning id
    """)
  Created(added else fail error.conflict("That kind is already listed.", code: "kind_exists"))
}

data Valuation is Json, Row { worth: Worth }

fn change_worth(elder: Elder, edit tx: Tx, id: Int, patch: http.Patch<Valuation>) {
  kind = access.editable_kinds(elder).where("id = {id}")
  after = patch.applied_to(error.found(tx.one<Valuation>("select worth from {kind}")))
  tx.must_change("update {kind} set worth = {after.worth}")
}

// Returns the worth of each kind that an occasion could use.
pub fn worths_for(edit tx: Tx, occasion_id: Int) -> Map<Text, Worth> {
  wanted = tx.all<Kind>("""
    select id, name, unit, worth from {access.kinds()}
    where name in (select choice.kind from {access.choices_of(occasion_id)})
    """)
  Map.of(wanted, kind => (copy kind.name, kind.worth))
}

// Returns the listed spelling of a kind that someone has typed. An older database may list two
// spellings of one name, and each is then found by its own.
pub fn listed_name(edit tx: Tx, typed: Str) -> Text {
  tx.one<Text>("select name from {access.kinds()} where name = {unicode.trim(typed)}")
    else tx.one<Text>("select name from {access.kinds()} where name_key = {key_of(typed)}")
    else fail error.bad_request("That kind isn't listed.", code: "unknown_kind")
}

// Few keyboards have the fakauʻa (ʻ), so people type whichever of these they have. Keys are saved,
// so adding one takes a migration.
const like_fakaua: Str = "'‘’‛`´ʹʼʽʾʿ′ꞌ＇"

fn key_of(name: Str) -> Text {
  var key = ""
  for char in unicode.name_key(name).chars {
    key.push_char(if like_fakaua.chars.has(char) { 'ʻ' } else { char })
  }

  key
}
