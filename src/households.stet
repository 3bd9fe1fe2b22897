// What the family remembers of each household: when it was last asked, and how much it has given.
import json { Json }
import sql { Row }
import server/db { Page, Tx }
import server/http
import server/row
import server/verbs { Verbs }
import ./access { Elder, Household, InCharge }
import ./calendar
import ./matching/turns { LastAsked, Standing }
import ./values { Paging }

// An occasion is recent if it's still to come, or was held within this many days.
const recent_days = 730

pub fn add_routes(edit router: http.Router<Text>) {
  router.read("GET /households", list_households)
  router.read("GET /standing", show_own)
}

// A household's standing, as it's shown to the household and to elders.
pub data StandingView {
  id: Int,
  name: Text,
  last_asked: Moment?,
  recent_gifts: Int,
  recent_worth: Int,
}

pub StandingView is Json { writes_null = true }
StandingView is Row

fn remembered() -> sql.Rows<StandingView> {
  """
    select h.id, h.name, asked.last_asked, coalesce(given.pieces, 0) as recent_gifts,
      coalesce(given.worth, 0) as recent_worth
    from {access.household_names()} h
    left join {access.times_last_asked()} asked on asked.household_id = h.id
    left join (
      select g.household_id, count(*) as pieces, sum(g.size::bigint * k.worth)::bigint as worth
      from {access.contributions()} g
      join {access.occasions()} o on o.id = g.occasion_id
      join {access.kinds()} k on k.name = g.kind
      where o.held_on >= {calendar.today()}::date - {recent_days}::int
      group by g.household_id) given on given.household_id = h.id
    """
}

fn list_households(_: Elder, paging: Paging) -> Page<StandingView> {
  db.page<StandingView>(remembered(), "id", paging.page())
}

fn show_own(household: Household) -> StandingView {
  row.required(db.find<StandingView>(remembered(), household.id))
}

pub fn load(edit tx: Tx) -> Map<Int, StandingView> {
  Map.of(tx.all<StandingView>("select * from {remembered()} h"), each => (each.id, copy each))
}

data Awaited is Row { household_id: Int, worth: Int }

// Adds what this occasion awaits from each household to what's remembered of it.
pub fn standings(
  edit tx: Tx,
  elder: InCharge,
  households: Map<Int, StandingView>,
) -> Map<Int, Standing> {
  totals = tx.all<Awaited>("""
    select a.household_id, sum(a.size::bigint * k.worth)::bigint as worth
    from {access.with_dates(access.asks_by(elder).read_only())} a
    join {access.kinds()} k on k.name = a.kind
    where {access.is_awaited}
    group by a.household_id
    """)

  awaited = Map.of(totals, each => (each.household_id, each.worth))
  Map.of_pairs(households.map((id, each) => {
    StandingView { recent_gifts, recent_worth, .. } = each
    last_asked: LastAsked = if each.last_asked is some(moment) { :at(moment) } else { :not_yet }
    (id, Standing { last_asked, recent_gifts, recent_worth, awaited_worth: awaited.get(id) else 0 })
  }))
}
