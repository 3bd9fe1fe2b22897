// What an occasion calls for, and what it still lacks.
import error
import json { Json }
import sql { Row }
import time { Date }
import server/db { Tx }
import server/http { Created, SignedIn }
import server/row
import server/verbs { Verbs }
import ./access { InCharge }
import ./calendar { Day }
import ./kinds
import ./matching/fit { Choice, Measure, Need, Pieces, Quantity }
import ./values { Added, Name }

const max_needs = 100
const max_alternatives = 4

pub fn add_routes(edit router: http.Router<Text>) {
  router.query("GET /occasions/:occasion/needs", list_needs)
  router.change("POST /occasions/:occasion/needs", add_need)
  router.change("PATCH /occasions/:occasion/needs/:id", change_need)
  router.change("DELETE /occasions/:occasion/needs/:id", remove_need)
  router.change("POST /occasions/:occasion/needs/:id/alternatives", allow_alternative)
  router.change("DELETE /occasions/:occasion/needs/:id/alternatives/:choice", remove_alternative)
}

data NeedRow is Row { id: Int, quantity: Quantity, needed_by: Date }
data ChoiceRow is Row { need_id: Int, choice: Choice }

// Returns an occasion's needs, in the order that the elder listed them.
pub fn load(edit tx: Tx, occasion_id: Int) -> List<Need> {
  needs = access.needs_of(occasion_id)
  var choices = Map<Int, List<Choice>>()
  for found in tx.all<ChoiceRow>("""
    select need_id, id, kind, size, pieces,
      coalesce(promised, 0) as promised, coalesce(awaited, 0) as awaited
    from {access.choices_of(occasion_id)}
    left join {access.tallies(occasion_id)} tally on tally.choice_id = choice.id
    order by id
    """) {
    choices.get_or_insert(found.need_id, []).push(found.choice)
  }

  tx.all<NeedRow>("select id, quantity, needed_by from {needs} order by id").map(need => Need {
    id: need.id,
    quantity: need.quantity,
    needed_by: need.needed_by,
    choices: choices.get(need.id) else panic("a need is saved with its first choice"),
  })
}

data NeedView {
  id: Int,
  quantity: Int,
  needed_by: Date,
  wanted: Choice,
  alternatives: List<Choice>,
  lacking: Int,
  left_to_ask: Int,
}

data NeedList is Json { items: List<NeedView> }

// The whole family sees this, so it names no household.
fn list_needs(_: SignedIn<Text>, edit tx: Tx, occasion: Int) -> NeedList {
  _ = error.found(tx.find<access.Occasion>(access.occasions(), occasion))
  items = load(edit tx, occasion).map(need => NeedView {
    id: need.id,
    quantity: need.quantity,
    needed_by: need.needed_by,
    wanted: need.choices[0],
    alternatives: need.choices[1..],
    lacking: need.lacking(),
    left_to_ask: need.left_to_ask(),
  })

  NeedList { items }
}

data Wanted { kind: Name, size: Measure }
data Alternative is Json { kind: Name, size: Measure, pieces: Pieces = 1 }
type Alternatives = List<Alternative> where it.size <= max_alternatives

data NewNeed {
  wanted: Wanted,
  quantity: Quantity = 1,
  needed_by: Day? = none,  // The occasion's own day, unless it's given.
  alternatives: Alternatives = [],
}

NewNeed is Json

// This is decided when a date is given, and saved, since the occasion may later be moved onto it.
fn is_own_date(given: Date, occasion: access.Occasion) -> Bool { given != occasion.held_on }

fn add_need(elder: InCharge, edit tx: Tx, new: NewNeed) -> Created<Added> {
  needs = access.editable_needs(elder)
  if row.required(tx.one<Int>("select count(*) from {needs}")) >= max_needs {
    fail error.conflict("An occasion can have at most {max_needs} needs.", code: "too_many")
  }

  needed_by: Date = new.needed_by else elder.occasion.held_on
  has_own_date = is_own_date(needed_by, elder.occasion)
  need = row.required(tx.execute_one<Added>("""
    insert into {needs} (occasion_id, quantity, needed_by, has_own_date)
    values ({elder.occasion.id}, {new.quantity}, {needed_by}, {has_own_date}) returning id
    """))

  itself = Alternative { kind: new.wanted.kind, size: new.wanted.size }
  _ = add_choice(elder, edit tx, need.id, itself)
  for alternative in new.alternatives { _ = add_choice(elder, edit tx, need.id, alternative) }
  Created(need)
}

// A need's choices rank in the order that they were added.
fn add_choice(elder: InCharge, edit tx: Tx, need_id: Int, new: Alternative) -> Added {
  kind = kinds.listed_name(edit tx, new.kind)
  row.required(tx.execute_one<Added>("""
    insert into {access.editable_choices(elder)} (need_id, kind, size, pieces)
    values ({need_id}, {kind}, {new.size}, {new.pieces}) returning id
    """))
}

// ## Changes of plan

fn find(elder: InCharge, edit tx: Tx, id: Int) -> Need {
  error.found(load(edit tx, elder.occasion.id).first_where(need => need.id == id))
}

// The date is none unless the elder sends one, since even the same date again can change whether
// the need moves.
data Terms { quantity: Quantity, needed_by: Day? = none }
Terms is Json { null_is_none = false }

// The database refuses a date that a promised item couldn't meet.
fn change_need(elder: InCharge, edit tx: Tx, id: Int, patch: http.Patch<Terms>) {
  need = find(elder, edit tx, id)
  terms = patch.applied_to(Terms { quantity: need.quantity })

  var changes: sql.Assign<access.Needs, sql.Everyone> = "quantity = {terms.quantity}"
  if terms.needed_by is some(date) {
    if date != need.needed_by {
      tx.execute(access.release_lapsed_for_choices(elder, need.choices.map(choice => choice.id)))
    }

    changes.add("needed_by = {date}, has_own_date = {is_own_date(date, elder.occasion)}")
  }

  tx.must_change("update {access.editable_needs(elder)} set {changes} where id = {id}")
}

fn remove_need(elder: InCharge, edit tx: Tx, id: Int) {
  prepare_to_remove(elder, edit tx, find(elder, edit tx, id).choices)
  tx.must_change("delete from {access.editable_needs(elder)} where id = {id}")
}

fn allow_alternative(elder: InCharge, edit tx: Tx, id: Int, new: Alternative) -> Created<Added> {
  if find(elder, edit tx, id).choices[1..].size >= max_alternatives {
    fail error.conflict(
      "A need can have at most {max_alternatives} alternatives.",
      code: "too_many",
    )
  }

  Created(add_choice(elder, edit tx, id, new))
}

fn remove_alternative(elder: InCharge, edit tx: Tx, id: Int, choice: Int) {
  need = find(elder, edit tx, id)
  alternative = error.found(need.choices[1..].first_where(each => each.id == choice))
  prepare_to_remove(elder, edit tx, [alternative])
  tx.must_change("delete from {access.editable_choices(elder)} where id = {choice}")
}

// No household is left preparing a gift for a choice that has gone.
fn prepare_to_remove(elder: InCharge, edit tx: Tx, choices: [Choice]) {
  if choices.any(choice => choice.spoken_for() > 0) {
    fail error.conflict("Households have been asked for that, or have given it.", code: "asked_for")
  }

  tx.execute(access.release_lapsed_for_choices(elder, choices.map(choice => choice.id)))
}
