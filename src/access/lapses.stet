// When an unanswered ask lapses, and what releases it.
//
// Until an ask is answered its item hasn't set out, so its arrival slips as the days pass. Once
// that's later than it's needed, the ask has lapsed. It's still `asked`, and can be received, but
// it holds nothing, and `asking.promised_arrival` refuses to let it be promised.
//
// It must never be awaited again, since another household may have been asked in its place. Lapsing
// is worked out from two dates, so neither may move and undo it. If the offer's timing changes, the
// lapse is saved as `stays_lapsed`. If the need's date changes, the ask is released.
part of access

pub data DatedAsk {
  id: Int,
  occasion_id: Int,
  household_id: Int,
  need_id: Int?,
  choice_id: Int?,
  offer_id: Uuid?,
  kind: Text,
  size: Int,
  status: Status,
  asked_at: Moment,
  needed_by: Date?,
  arrives_on: Date,
  has_lapsed: Bool,
}

pub DatedAsk is Row

// Only an unanswered ask is joined to its offer, so any other keeps the arrival that was saved.
pub fn with_dates(asks: sql.Rows<Asks>) -> sql.Rows<DatedAsk> {
  """
    select ask.id, ask.occasion_id, ask.household_id, c.need_id, ask.choice_id, ask.offer_id, ask.kind,
      ask.size, ask.status, ask.asked_at, n.needed_by, journey.arrives_on,
      coalesce(ask.status = 'asked' and (ask.stays_lapsed or journey.arrives_on > n.needed_by), false)
        as has_lapsed
    from {asks}
    left join {Offers.rows()} o on o.id = ask.offer_id and ask.status = 'asked'
    left join {Choices.rows()} c on c.id = ask.choice_id
    left join {Needs.rows()} n on n.id = c.need_id
    cross join lateral (
      select greatest(ask.arrives_on, {calendar.today()}::date + o.travel_days) as arrives_on) journey
    """
}

// This is a condition on the rows of `with_dates`.
pub const is_awaited: Sql = "status = 'asked' and not has_lapsed"

// Gives an ask the arrival of its changed offer. The ask has to be read before that offer is saved,
// since the old timing says whether it had lapsed.
pub fn reschedule_keeping_lapse(household: Household, ask: DatedAsk, day: Date) -> sql.Statement {
  """
    update {own_asks(household)} set arrives_on = {day}, stays_lapsed = {ask.has_lapsed}
    where id = {ask.id}
    """
}

// Send this before these offers are asked for or withdrawn. It doesn't matter who asked.
pub fn release_lapsed_for_offers(offer_ids: [Uuid]) -> sql.Statement {
  release_lapsed(Asks.rows().where("offer_id = any({offer_ids}::uuid[])"))
}

// Send this before these choices are removed, or their need's date changes.
pub fn release_lapsed_for_choices(elder: InCharge, choice_ids: [Int]) -> sql.Statement {
  release_lapsed(asks_by(elder).where("choice_id = any({choice_ids})"))
}

fn release_lapsed(asks: sql.Writable<Asks, sql.Everyone>) -> sql.Statement {
  """
    update {asks} set status = 'released'
    where id in (select a.id from {with_dates(asks.read_only())} a where a.has_lapsed)
    """
}
