// What an occasion calls for, and what it still lacks.
import error
import json { Json }
import sql { Row }
import time { Date }
import server/db { Tx }
import server/http { Created, SignedIn }
import server/row
import server/verbs { Verbs }
import ./access { InCharge }
import ./calendar { Day }
import ./kinds
import ./matching/fit { Choice, Measure, Need, Pieces, Quantity }
import ./values { Added, Name }

const max_needs = 100
const max_alternatives = 4

pub fn add_routes(edit router: http.Router<Text>) {
  router.query("GET /occasions/:occasion/needs", list_needs)
  router.change("POST /occasions/:occasion/needs", add_need)
}

data NeedRow is Row { id: Int, quantity: Quantity, needed_by: Date }
data ChoiceRow is Row { need_id: Int, choice: Choice }

// Returns an occasion's needs, in the order that the elder listed them.
pub fn load(edit tx: Tx, occasion_id: Int) -> List<Need> {
  needs = access.needs_of(occasion_id)
  var choices = Map<Int, List<Choice>>()
  for found in tx.all<ChoiceRow>("""
    select need_id, id, kind, size, pieces,
      coalesce(promised, 0) as promised, coalesce(awaited, 0) as awaited
    from {access.choices_of(occasion_id)}
    left join {access.tallies(occasion_id)} tally on tally.choice_id = choice.id
    order by id
    """) {
    choices.get_or_insert(found.need_id, []).push(found.choice)
  }

  tx.all<NeedRow>("select id, quantity, needed_by from {needs} order by id").map(need => Need {
    id: need.id,
    quantity: need.quantity,
    needed_by: need.needed_by,
    choices: choices.get(need.id) else panic("a need is saved with its first choice"),
  })
}

data NeedView {
  id: Int,
  quantity: Int,
  needed_by: Date,
  wanted: Choice,
  alternatives: List<Choice>,
  lacking: Int,
  left_to_ask: Int,
}

data NeedList is Json { items: List<NeedView> }

// The whole family sees this, so it names no household.
fn list_needs(_: SignedIn<Text>, edit tx: Tx, occasion: Int) -> NeedList {
  _ = error.found(tx.find<access.Occasion>(access.occasions(), occasion))
  items = load(edit tx, occasion).map(need => NeedView {
    id: need.id,
    quantity: need.quantity,
    needed_by: need.needed_by,
    wanted: need.choices[0],
    alternatives: need.choices[1..],
    lacking: need.lacking(),
    left_to_ask: need.left_to_ask(),
  })

  NeedList { items }
}

data Wanted { kind: Name, size: Measure }
data Alternative is Json { kind: Name, size: Measure, pieces: Pieces = 1 }
type Alternatives = List<Alternative> where it.size <= max_alternatives

data NewNeed {
  wanted: Wanted,
  quantity: Quantity = 1,
  needed_by: Day? = none,  // The occasion's own day, unless it's given.
  alternatives: Alternatives = [],
}

NewNeed is Json

fn add_need(elder: InCharge, edit tx: Tx, new: NewNeed) -> Created<Added> {
  needs = access.editable_needs(elder)
  if row.required(tx.one<Int>("select count(*) from {needs}")) >= max_needs {
    fail error.conflict("An occasion can have at most {max_needs} needs.", code: "too_many")
  }

  needed_by: Date = new.needed_by else elder.occasion.held_on
  need = row.required(tx.execute_one<Added>("""
    insert into {needs} (occasion_id, quantity, needed_by)
    values ({elder.occasion.id}, {new.quantity}, {needed_by}) returning id
    """))

  itself = Alternative { kind: new.wanted.kind, size: new.wanted.size }
  _ = add_choice(elder, edit tx, need.id, itself)
  for alternative in new.alternatives { _ = add_choice(elder, edit tx, need.id, alternative) }
  Created(need)
}

// A need's choices rank in the order that they were added.
fn add_choice(elder: InCharge, edit tx: Tx, need_id: Int, new: Alternative) -> Added {
  kind = kinds.listed_name(edit tx, new.kind)
  row.required(tx.execute_one<Added>("""
    insert into {access.editable_choices(elder)} (need_id, kind, size, pieces)
    values ({need_id}, {kind}, {new.size}, {new.pieces}) returning id
    """))
}
