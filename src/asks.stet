// The elder asks households for items that were proposed. An item is held from then on, so that no
// other occasion asks for it.
import error
import json { Json }
import sql { Row }
import time { Date }
import uuid { Uuid }
import server/db { Page, Tx }
import server/http { Created }
import server/verbs { Verbs }
import ./access { Household, InCharge }
import ./calendar
import ./matching/asking { Refusal, Status }
import ./matching/fit { Need, Offer }
import ./needs
import ./values { Paging }

const max_asks_at_once = 2000

pub fn add_routes(edit router: http.Router<Text>) {
  router.read("GET /asks", list_own)
  router.read("GET /occasions/:occasion/asks", list_for_occasion)

  // A proposal can be sent back as it came, with all of its other fields. With the longest names,
  // each ask takes about 1,500 bytes.
  router.with(http.Options { max_body: 3 << 20, ignores_unknown_names: true }, group => {
    group.change("POST /occasions/:occasion/asks", ask)
  })
}

data AskView {
  id: Int,
  occasion_id: Int,
  occasion: Text,
  household_id: Int,
  household: Text,
  need_id: Int?,
  offer_id: Uuid?,
  kind: Text,
  size: Int,
  status: Status,
  asked_at: Moment,
  needed_by: Date?,
  arrives_on: Date,
  has_lapsed: Bool,
}

AskView is Json { has_lapsed as "is_too_late" }
AskView is Row

fn list_own(household: Household, paging: Paging) -> Page<AskView> {
  page_of(access.own_asks(household).read_only(), paging)
}

fn list_for_occasion(elder: InCharge, paging: Paging) -> Page<AskView> {
  page_of(access.asks_by(elder).read_only(), paging)
}

// The latest come first.
fn page_of(asks: sql.Rows<access.Asks>, paging: Paging) -> Page<AskView> {
  views: sql.Rows<AskView> = """
    select a.id, a.occasion_id, o.name as occasion, a.household_id, h.name as household, a.need_id,
      a.offer_id, a.kind, a.size, a.status, a.asked_at, a.needed_by, a.arrives_on, a.has_lapsed
    from {access.with_dates(asks)} a
    join {access.occasions()} o on o.id = a.occasion_id
    join {access.names()} h on h.id = a.household_id
    """
  db.page<AskView>(views, "id desc", paging.page())
}

data AskToMake { offer_id: Uuid, choice_id: Int }
type Batch = List<AskToMake> where it.size <= max_asks_at_once
data NewAsks is Json { asks: Batch }
data Asked is Json { asked: Int }

data NewAsk {
  occasion_id: Int,
  choice_id: Int,
  offer_id: Uuid,
  household_id: Int,
  kind: Text,
  size: Int,
  asked_at: Moment,
  arrives_on: Date,
}

NewAsk is Row

// Makes all of the asks, at one moment, or none. The proposal may be out of date, so each is
// checked.
fn ask(elder: InCharge, edit tx: Tx, new: NewAsks) -> Created<Asked> {
  now = Clock.now()
  today = calendar.day_of(now)
  ids = new.asks.map(each => each.offer_id)
  found =
    tx.all<Offer>("select * from {access.offers_to_match(elder)} where id = any({ids}::uuid[])")

  var free = Map.of(found, offer => (offer.id, copy offer))
  var listed = needs.load(edit tx, elder.occasion.id), rows = List<NewAsk>()
  for at, each in new.asks {
    offer = free.swap_remove(each.offer_id) else fail error.with_field(not_free(), "asks[{at}]")
    count_ask(edit listed, each.choice_id, offer, today) catch e {
      fail error.with_field(e, "asks[{at}]")
    }

    rows.push(NewAsk {
      occasion_id: elder.occasion.id,
      choice_id: each.choice_id,
      offer_id: offer.id,
      household_id: offer.household_id,
      kind: offer.kind,
      size: offer.size,
      asked_at: now,
      arrives_on: Date.from_day_number(offer.arrival(today)),
    })
  }

  tx.execute(access.release_lapsed_for_offers(ids))
  Created(Asked { asked: tx.insert_all(access.asks_by(elder), rows) })
}

fn count_ask(edit listed: List<Need>, choice_id: Int, offer: Offer, today: Date) {
  for edit need in listed {
    choice = need.choices.find_where(each => each.id == choice_id) else continue
    asking.note_asked(edit need, choice, offer, today) catch e { fail refused(e) }
    return
  }

  fail error.conflict("This occasion has no such choice.", code: "unknown_choice")
}

// This doesn't say why, since that's the household's own business.
fn not_free() -> error.Error {
  error.conflict("That item isn't on offer.", code: "not_on_offer")
}

pub fn refused(refusal: Refusal) -> error.Error {
  match refusal {
    :unsuitable => error.conflict("That item isn't of the kind and size.", code: "unsuitable")
    :too_late => error.conflict("That item can't arrive in time.", code: "too_late")
    :covered => error.conflict("That need is already covered.", code: "covered")
  }
}
