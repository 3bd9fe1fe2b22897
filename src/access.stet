// Who is calling, and which rows they may reach. A statement takes each table from one of these
// functions, so a handler can't forget whose rows they are.
part access/bars, access/lapses

import error
import json { Json }
import keys
import sql { Row }
import time { Date }
import uuid { Uuid }
import server/auth
import server/db { Tx }
import server/http { SignedIn, Staff }
import server/row_ids
import server/tables
import server/verbs
import ./calendar
import ./matching/asking { Status }

// ## Callers

// The keeper runs the service and hands out tokens, but sees no offers. The library knows a role by
// its number, and takes the highest for staff.
pub type Role = household | elder | keeper
pub Role is Json
pub Role is Row

pub type Keeper = Staff<Text>

// The first migration adds this account, which is a keeper.
const admin_id: Str = "1"

data TokenOwner is Row { id: Int, role: Role }

// The first keeper's token is a setting. Every other is stored, as its hash.
pub fn sign_in(request: http.SignInRequest, admin_token: keys.Key) -> auth.SignIn<Text> {
  proof = auth.verify_key("ADMIN_TOKEN", request.bearer(), admin_token) catch e {
    return auth.key_unavailable(e)
  }

  if proof is not none {
    return auth.by_proof_lookup(proof, _ => :found(copy admin_id, Int(Role.keeper)))
  }

  auth.by_hash(request.bearer(), hash => {
    owner = Accounts.whole().find_by_token<TokenOwner>("token_hash", hash) else return :unknown
    :found("{owner.id}", Int(owner.role))
  })
}

// Returns the caller's account, if it has just this role. A higher role doesn't include a lower.
fn account_with(role: Role, caller: SignedIn<Text>) -> Int {
  claim if succeeds { caller.role == Int(role) }

  if caller.role != Int(role) {
    fail error.forbidden("Only an account of the role {role} may.")
  }

  caller.id.to_int() else panic("sign_in gives an account's number")
}

pub check Household { pub readonly id: Int }

pub Household is verbs.Caller<Text> {
  checks = ["household"]
  fn admit(take by: SignedIn<Text>, _given: (), edit _tx: verbs.NoDatabase) -> Household {
    Household { id: account_with(:household, by) }
  }
}

pub check Elder { pub readonly id: Int }

pub Elder is verbs.Caller<Text> {
  checks = ["elder"]
  fn admit(take by: SignedIn<Text>, _given: (), edit _tx: verbs.NoDatabase) -> Elder {
    Elder { id: account_with(:elder, by) }
  }
}

// The elder in charge of the occasion in the request's path.
pub check InCharge { pub readonly occasion: Occasion }

pub data Occasion is Row { id: Int, elder_id: Int, held_on: Date, is_canceled: Bool }
data OccasionPath { occasion: Int }

pub InCharge is verbs.Caller<Text> {
  checks = ["elder", "in charge"]
  fn admit(take by: SignedIn<Text>, given: OccasionPath, edit tx: Tx) -> InCharge {
    elder_id = account_with(:elder, by)
    occasion = error.found(tx.find<Occasion>(occasions(), given.occasion))
    if occasion.elder_id != elder_id { fail error.forbidden("Another elder is in charge of that.") }
    InCharge { occasion }
  }
}

// Returns the occasion's id, for the things that can't be done once it's canceled.
fn InCharge.going_ahead(self) -> Int {
  if @occasion.is_canceled {
    fail error.conflict("That occasion is canceled.", code: "canceled")
  }

  @occasion.id
}

// ## Accounts

pub type Accounts {}

Accounts is tables.Shared {
  name = "account"
  fixed = ["role"]
}

pub fn accounts(_: Keeper) -> sql.Writable<Accounts, sql.Everyone> { Accounts.rows() }

pub data Named is Row { id: Int, name: Text }

pub fn names() -> sql.Rows<Named> { "select id, name from {Accounts.rows()}" }

pub fn household_names() -> sql.Rows<Named> {
  "select id, name from {Accounts.rows()} where role = 'household'"
}

// ## Kinds

pub type Kinds {}
Kinds is tables.Shared { name = "kind" }

pub fn kinds() -> sql.Rows<Kinds> { Kinds.rows().read_only() }

pub fn editable_kinds(_: Elder) -> sql.Writable<Kinds, sql.Everyone> { Kinds.rows() }

// ## Occasions
// The whole family sees each occasion, and only its elder changes it.

pub type Occasions {}

Occasions is tables.Shared {
  name = "occasion"
  fixed = ["elder_id"]
}

pub fn occasions() -> sql.Rows<Occasions> { Occasions.rows().read_only() }

pub fn own_occasions(elder: Elder) -> sql.Writable<Occasions, sql.Everyone> {
  Occasions.rows().restrict_to("elder_id = {elder.id}")
}

pub fn editable_occasion(elder: InCharge) -> sql.Writable<Occasions, sql.Everyone> {
  Occasions.rows().restrict_to("id = {elder.going_ahead()}")
}

pub type Needs {}

Needs is tables.Shared {
  name = "need"
  fixed = ["occasion_id"]
}

pub fn needs_of(occasion_id: Int) -> sql.Rows<Needs> {
  Needs.rows().where("occasion_id = {occasion_id}").read_only()
}

pub fn editable_needs(elder: InCharge) -> sql.Writable<Needs, sql.Everyone> {
  Needs.rows().restrict_to("occasion_id = {elder.going_ahead()}")
}

pub type Choices {}

Choices is tables.Shared {
  name = "choice"
  fixed = ["need_id", "kind", "size", "pieces"]
}

pub fn choices_of(occasion_id: Int) -> sql.Rows<Choices> {
  Choices.rows().where("need_id in (select need.id from {needs_of(occasion_id)})").read_only()
}

pub fn editable_choices(elder: InCharge) -> sql.Writable<Choices, sql.Everyone> {
  Choices.rows().restrict_to("need_id in (select need.id from {needs_of(elder.going_ahead())})")
}

// ## Offers

pub type Offers {}

// Only an offer's timing changes, so it always fits a choice that it was asked for.
Offers is tables.Shared {
  name = "offer"
  fixed = ["household_id", "kind", "size"]
}

pub Offers is row_ids.Table {
  Key = Uuid
  fn column() -> row_ids.Column { Offers.whole().ids_in("id") }
}

pub fn own_offers(household: Household) -> sql.Writable<Offers, sql.Everyone> {
  Offers.rows().restrict_to("household_id = {household.id}")
}

// Every household's offers that are free, and that no decline bars from this occasion. They're for
// the matching, and only those that it proposes may be shown.
pub fn offers_to_match(elder: InCharge) -> sql.Rows<Offers> {
  Offers.rows()
    .where("kind in (select choice.kind from {choices_of(elder.going_ahead())})")
    .where("not exists (select 1 from {holds()} hold where hold.offer_id = offer.id)")
    .where("not exists (select 1 from {barring_asks(elder)} where ask.offer_id = offer.id)")
    .read_only()
}

// ## Asks
// An ask is seen by its household, and by the elder in charge of its occasion.

pub type Asks {}

Asks is tables.Shared {
  name = "ask"
  fixed = ["occasion_id", "choice_id", "offer_id", "household_id", "kind", "size", "asked_at"]
}

pub fn own_asks(household: Household) -> sql.Writable<Asks, sql.Everyone> {
  Asks.rows().restrict_to("household_id = {household.id}")
}

pub fn asks_by(elder: InCharge) -> sql.Writable<Asks, sql.Everyone> {
  Asks.rows().restrict_to("occasion_id = {elder.occasion.id}")
}

// These are conditions on an ask. One that's open hasn't ended, though it may have lapsed.
pub const is_open: Sql = "status in ('asked', 'promised')"
const is_given: Sql = "status in ('promised', 'received')"

pub data Hold is Row { offer_id: Uuid? }

// The offers that are being kept for an occasion.
fn holds() -> sql.Rows<Hold> {
  open = Asks.rows().where("{is_open}").read_only()
  "select offer_id from {with_dates(open)} a where not has_lapsed"
}

pub fn is_held(household: Household, edit tx: Tx, offer_id: Uuid) -> Bool {
  tx.one<Int>("""
    select 1 from {own_offers(household)} join {holds()} hold on hold.offer_id = offer.id
    where offer.id = {offer_id}
    """)
    is not none
}

// An item that has been given is no longer the household's to offer.
pub fn remove_given_offer(elder: InCharge, ask_id: Int) -> sql.Statement {
  given = asks_by(elder).where("id = {ask_id} and status = 'received'")
  "delete from {Offers.rows()} where id in (select ask.offer_id from {given})"
}

pub data Tally is Row { choice_id: Int?, promised: Int, awaited: Int }

// The whole family may see these counts, which name nobody.
pub fn tallies(occasion_id: Int) -> sql.Rows<Tally> {
  """
    select choice_id, count(*) filter (where {is_given}) as promised,
      count(*) filter (where {is_awaited}) as awaited
    from {with_dates(Asks.rows().where("occasion_id = {occasion_id}").read_only())} a
    group by choice_id
    """
}

// ## Gifts that weren't asked for

pub type Gifts {}
Gifts is tables.Shared { name = "gift" }

pub fn gifts_recorded_by(elder: InCharge) -> sql.Writable<Gifts, sql.Everyone> {
  Gifts.rows().restrict_to("occasion_id = {elder.occasion.id}")
}

// ## Standings
// These span all occasions. Elders see only the totals, and package.stet keeps other modules out.

pub data TimeLastAsked is Row { household_id: Int, last_asked: Moment? }

pub fn times_last_asked() -> sql.Rows<TimeLastAsked> {
  "select household_id, max(asked_at) as last_asked from {Asks.rows()} group by household_id"
}

pub data Contribution is Row { household_id: Int, occasion_id: Int, kind: Text, size: Int }

// A row for each piece that's promised or given.
pub fn contributions() -> sql.Rows<Contribution> {
  """
    select household_id, occasion_id, kind, size from {Asks.rows()} where {is_given}
    union all select household_id, occasion_id, kind, size from {Gifts.rows()}
    """
}
