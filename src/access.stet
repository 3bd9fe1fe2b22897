// Who is calling, and which rows they may reach. A statement takes each table from one of these
// functions, so a handler can't forget whose rows they are.
import error
import json { Json }
import keys
import sql { Row }
import time { Date }
import uuid { Uuid }
import server/auth
import server/db { Tx }
import server/http { SignedIn, Staff }
import server/row_ids
import server/tables
import server/verbs

// ## Callers

// The keeper runs the service and hands out tokens, but sees no offers. The library knows a role by
// its number, and takes the highest for staff.
pub type Role = household | elder | keeper
pub Role is Json
pub Role is Row

pub type Keeper = Staff<Text>

// The first migration adds this account, which is a keeper.
const admin_id: Str = "1"

data TokenOwner is Row { id: Int, role: Role }

// The first keeper's token is a setting. Every other is stored, as its hash.
pub fn sign_in(request: http.SignInRequest, admin_token: keys.Key) -> auth.SignIn<Text> {
  proof = auth.verify_key("ADMIN_TOKEN", request.bearer(), admin_token) catch e {
    return auth.key_unavailable(e)
  }

  if proof is not none {
    return auth.by_proof_lookup(proof, _ => :found(copy admin_id, Int(Role.keeper)))
  }

  auth.by_hash(request.bearer(), hash => {
    owner = Accounts.whole().find_by_token<TokenOwner>("token_hash", hash) else return :unknown
    :found("{owner.id}", Int(owner.role))
  })
}

// Returns the caller's account, if it has just this role. A higher role doesn't include a lower.
fn account_with(role: Role, caller: SignedIn<Text>) -> Int {
  claim if succeeds { caller.role == Int(role) }

  if caller.role != Int(role) {
    fail error.forbidden("Only an account of the role {role} may.")
  }

  caller.id.to_int() else panic("sign_in gives an account's number")
}

pub check Household { pub readonly id: Int }

pub Household is verbs.Caller<Text> {
  checks = ["household"]
  fn admit(take by: SignedIn<Text>, _given: (), edit _tx: verbs.NoDatabase) -> Household {
    Household { id: account_with(:household, by) }
  }
}

pub check Elder { pub readonly id: Int }

pub Elder is verbs.Caller<Text> {
  checks = ["elder"]
  fn admit(take by: SignedIn<Text>, _given: (), edit _tx: verbs.NoDatabase) -> Elder {
    Elder { id: account_with(:elder, by) }
  }
}

// The elder in charge of the occasion in the request's path.
pub check InCharge { pub readonly occasion: Occasion }

pub data Occasion is Row { id: Int, elder_id: Int, held_on: Date }
data OccasionPath { occasion: Int }

pub InCharge is verbs.Caller<Text> {
  checks = ["elder", "in charge"]
  fn admit(take by: SignedIn<Text>, given: OccasionPath, edit tx: Tx) -> InCharge {
    elder_id = account_with(:elder, by)
    occasion = error.found(tx.find<Occasion>(occasions(), given.occasion))
    if occasion.elder_id != elder_id { fail error.forbidden("Another elder is in charge of that.") }
    InCharge { occasion }
  }
}

// ## Accounts

pub type Accounts {}

Accounts is tables.Shared {
  name = "account"
  fixed = ["role"]
}

pub fn accounts(_: Keeper) -> sql.Writable<Accounts, sql.Everyone> { Accounts.rows() }

pub data Named is Row { id: Int, name: Text }

pub fn names() -> sql.Rows<Named> { "select id, name from {Accounts.rows()}" }

// ## Kinds

pub type Kinds {}
Kinds is tables.Shared { name = "kind" }

pub fn kinds() -> sql.Rows<Kinds> { Kinds.rows().read_only() }

pub fn editable_kinds(_: Elder) -> sql.Writable<Kinds, sql.Everyone> { Kinds.rows() }

// ## Occasions
// The whole family sees each occasion, and only its elder changes it.

pub type Occasions {}

Occasions is tables.Shared {
  name = "occasion"
  fixed = ["elder_id"]
}

pub fn occasions() -> sql.Rows<Occasions> { Occasions.rows().read_only() }

pub fn own_occasions(elder: Elder) -> sql.Writable<Occasions, sql.Everyone> {
  Occasions.rows().restrict_to("elder_id = {elder.id}")
}

pub type Needs {}

Needs is tables.Shared {
  name = "need"
  fixed = ["occasion_id"]
}

pub fn needs_of(occasion_id: Int) -> sql.Rows<Needs> {
  Needs.rows().where("occasion_id = {occasion_id}").read_only()
}

pub fn editable_needs(elder: InCharge) -> sql.Writable<Needs, sql.Everyone> {
  Needs.rows().restrict_to("occasion_id = {elder.occasion.id}")
}

pub type Choices {}

Choices is tables.Shared {
  name = "choice"
  fixed = ["need_id", "kind", "size", "pieces"]
}

pub fn choices_of(occasion_id: Int) -> sql.Rows<Choices> {
  Choices.rows().where("need_id in (select need.id from {needs_of(occasion_id)})").read_only()
}

pub fn editable_choices(elder: InCharge) -> sql.Writable<Choices, sql.Everyone> {
  Choices.rows().restrict_to("need_id in (select need.id from {needs_of(elder.occasion.id)})")
}

// ## Offers

pub type Offers {}

// An offer never changes, so what was checked when it was asked for stays true.
Offers is tables.Shared {
  name = "offer"
  fixed = ["household_id", "kind", "size", "ready_on", "travel_days"]
}

pub Offers is row_ids.Table {
  Key = Uuid
  fn column() -> row_ids.Column { Offers.whole().ids_in("id") }
}

pub fn own_offers(household: Household) -> sql.Writable<Offers, sql.Everyone> {
  Offers.rows().restrict_to("household_id = {household.id}")
}

// Every household's offers that could go to this occasion. They're for the matching, and only those
// that it proposes may be shown.
pub fn offers_to_match(elder: InCharge) -> sql.Rows<Offers> {
  Offers.rows()
    .where("kind in (select choice.kind from {choices_of(elder.occasion.id)})")
    .read_only()
}
