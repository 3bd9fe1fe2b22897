// A plain model of offers, needs and asks, written from NOTES.md. history.tests holds the server to
// it, so it must share no code with the server. Its days are counted from when the scene starts.
//
// Nothing is ever taken out of a list, so a thing's position is one less than its id on the server.
// Each change returns "ok", or the refusal's code, or its status if it has no code.

pub data Occasion { held_on: Int, is_canceled: Bool = false, fair_share: Int? = none }

// A date that the elder gave a need, and the occasion's day at that time.
pub data GivenDate { needed_by: Int, held_on: Int }

pub data Need {
  occasion: Size,
  quantity: Int,
  needed_by: Int,
  last_given: GivenDate?,
  is_gone: Bool = false,
}

pub data Choice { need: Size, kind: Text, size: Int, pieces: Int, is_gone: Bool = false }

pub data Item {
  household: Size,
  kind: Text,
  size: Int,
  ready_on: Int,
  travel_days: Int,
  changes: Int = 0,
  is_gone: Bool = false,
}

pub type Status = asked | promised | received | declined | released
pub type Step = promise | decline | receive | release

pub data Ask {
  item: Size,
  choice: Size,
  status: Status = :asked,
  batch: Int,       // Asks that were sent later have a higher one.
  arrives_on: Int,  // As it was when it was last asked for, promised or changed.
  stays_lapsed: Bool = false,
  taken_back_at: Int? = none,  // The item's count of changes when its promise was taken back.
}

pub data Model {
  today: Int = 0,
  worths: Map<Text, Int> = Map(),  // Of the kinds that have been given one.
  occasions: List<Occasion> = [],
  needs: List<Need> = [],
  choices: List<Choice> = [],
  items: List<Item> = [],
  asks: List<Ask> = [],
}

// ## What's true now

pub fn Model.arrival(self, item: Size) -> Int {
  var sets_out = @today
  while sets_out < @items[item].ready_on { sets_out += 1 }
  sets_out + @items[item].travel_days
}

fn Need.moves(self) -> Bool {
  given = @last_given else return true
  given.needed_by == given.held_on
}

pub fn Model.need_of(self, ask: Ask) -> Need { @needs[@choices[ask.choice].need] }

pub fn Model.has_lapsed(self, ask: Ask) -> Bool {
  ask.status == :asked and (ask.stays_lapsed or @arrival(ask.item) > @need_of(ask).needed_by)
}

fn Model.has_late_promise(self) -> Bool {
  @asks.any(ask => ask.status == :promised and ask.arrives_on > @need_of(ask).needed_by)
}

fn Model.is_held(self, item: Size) -> Bool {
  @asks.any(ask => ask.item == item and (ask.status is :asked | :promised) and not @has_lapsed(ask))
}

pub fn Model.is_on_offer(self, item: Size, occasion: Size) -> Bool {
  was_declined = @asks.any(ask => {
    is_offered_again = ask.taken_back_at is some(changes) and changes < @items[ask.item].changes
    ask.item == item
      and ask.status == :declined
      and @need_of(ask).occasion == occasion
      and not is_offered_again
  })

  is_of_use = @choices.any(choice => {
    not choice.is_gone
      and @needs[choice.need].occasion == occasion
      and choice.kind == @items[item].kind
  })

  is_of_use and not (@items[item].is_gone or @is_held(item) or was_declined)
}

pub fn Ask.is_given(self) -> Bool { @status is :promised | :received }

pub fn Model.unit_worth(self, kind: Str) -> Int { @worths.get(kind) else 1 }

pub fn Model.worth(self, item: Size) -> Int { @items[item].size * @unit_worth(@items[item].kind) }

pub fn Model.asks_of(self, household: Size) -> List<Ask> {
  @asks.filter(ask => @items[ask.item].household == household)
}

pub fn Model.recent_worth(self, household: Size) -> Int {
  @asks_of(household).filter(ask => ask.is_given()).sum(ask => @worth(ask.item))
}

pub fn Model.awaited_worth(self, household: Size, occasion: Size) -> Int {
  @asks_of(household)
    .filter(
      ask => @need_of(ask).occasion == occasion and ask.status == :asked and not @has_lapsed(ask)
    )
    .sum(ask => @worth(ask.item))
}

// `earlier` has the items that come before this one in the proposal.
pub fn Model.over_share(self, occasion: Size, earlier: [Size], item: Size) -> Int {
  share = @occasions[occasion].fair_share else return 0
  household = @items[item].household
  load = @recent_worth(household)
    + @awaited_worth(household, occasion)
    + earlier.filter(each => @items[each].household == household).sum(each => @worth(each))
  max(load + @worth(item) - share, 0)
}

pub fn Model.promised(self, choice: Size) -> Int {
  @asks.count(ask => ask.choice == choice and ask.is_given())
}

pub fn Model.awaited(self, choice: Size) -> Int {
  @asks.count(ask => ask.choice == choice and ask.status == :asked and not @has_lapsed(ask))
}

// How many would be lacking if each choice had that many pieces.
pub fn Model.short_by(self, need: Size, pieces_for: fn(Size) -> Int) -> Int {
  var short = @needs[need].quantity
  for at, choice in @choices {
    if choice.need == need { short -= pieces_for(at) / choice.pieces }
  }

  max(short, 0)
}

pub fn Model.lacking(self, need: Size) -> Int { @short_by(need, choice => @promised(choice)) }

pub fn Model.left_to_ask(self, need: Size) -> Int {
  @short_by(need, choice => @promised(choice) + @awaited(choice))
}

// ## Changes

fn Model.release(edit self, is_released: fn(Model, Ask) -> Bool) {
  for at in 0..@asks.size {
    if is_released(self, @asks[at]) { @asks[at].status = :released }
  }
}

fn Model.release_lapsed_for(edit self, item: Size) {
  @release((model, ask) => ask.item == item and model.has_lapsed(ask))
}

pub fn Model.withdraw(edit self, item: Size) -> Text {
  if @items[item].is_gone { return "404" }
  if @is_held(item) { return "asked_for" }
  @release_lapsed_for(item)
  @items[item].is_gone = true
  "ok"
}

pub fn Model.change_offer(
  edit self,
  sender: Size,
  item: Size,
  ready_on: Int?,
  travel_days: Int?,
) -> Text {
  if @items[item].is_gone or @items[item].household != sender { return "404" }
  var after = copy self
  after.items[item].ready_on = ready_on else @items[item].ready_on
  after.items[item].travel_days = travel_days else @items[item].travel_days
  if after.items == @items { return "ok" }

  after.items[item].changes += 1
  arrives_on = after.arrival(item)
  for edit ask in after.asks {
    if @has_lapsed(ask) { ask.stays_lapsed = true }
    if ask.item == item and (ask.status is :asked | :promised) { ask.arrives_on = arrives_on }
  }

  if after.has_late_promise() { return "too_late" }
  self = after
  "ok"
}

// Takes pairs of an item and a choice.
pub fn Model.ask(edit self, occasion: Size, wanted: [(Size, Size)]) -> Text {
  if @occasions[occasion].is_canceled { return "canceled" }
  var after = copy self
  for (item, choice) in wanted {
    Choice { need, kind, size, is_gone, .. } = @choices[choice]
    if not after.is_on_offer(item, occasion) { return "not_on_offer" }
    if is_gone or @needs[need].occasion != occasion { return "unknown_choice" }
    if @arrival(item) > @needs[need].needed_by { return "too_late" }
    if @items[item].kind != kind or @items[item].size < size { return "unsuitable" }
    if after.left_to_ask(need) == 0 { return "covered" }
    after.release_lapsed_for(item)
    after.asks.push(Ask { item, choice, batch: @asks.size, arrives_on: @arrival(item) })
  }

  self = after
  "ok"
}

pub fn Model.take_step(edit self, at: Size, step: Step) -> Text {
  ask = @asks[at]
  @asks[at].status = match (step, ask.status) {
    (:promise, :asked) => {
      if @has_lapsed(ask) { return "too_late" }
      if @lacking(@choices[ask.choice].need) == 0 { return "covered" }
      @asks[at].arrives_on = @arrival(ask.item)
      :promised
    }
    (:receive, :asked | :promised) => {
      @items[ask.item].is_gone = true
      :received
    }
    (:decline, :asked) => :declined
    (:decline, :promised) => {
      @asks[at].taken_back_at = @items[ask.item].changes
      :declined
    }
    (:release, :asked | :promised) => :released
    else => return "wrong_status"
  }

  "ok"
}

// Makes a change to an occasion's plans, unless that leaves a need or a promise too late.
fn Model.replan(edit self, occasion: Size, change: fn(edit Model)) -> Text {
  if @occasions[occasion].is_canceled { return "canceled" }
  var after = copy self
  change(edit after)
  after.release((changed, ask) => {
    is_redated = changed.need_of(ask).needed_by != @need_of(ask).needed_by
    @has_lapsed(ask) and (is_redated or changed.choices[ask.choice].is_gone)
  })

  if after.needs.any(
    need => not need.is_gone and need.needed_by > after.occasions[need.occasion].held_on
  ) or after.has_late_promise() {
    return "409"
  }

  self = after
  "ok"
}

pub fn Model.change_need(edit self, at: Size, quantity: Int?, date: Int?) -> Text {
  if @needs[at].is_gone { return "404" }
  @replan(@needs[at].occasion, after => {
    edit need = after.needs[at]
    need.quantity = quantity else need.quantity
    if date is some(needed_by) {
      need.needed_by = needed_by
      need.last_given = GivenDate { needed_by, held_on: after.occasions[need.occasion].held_on }
    }
  })
}

pub fn Model.move(edit self, occasion: Size, held_on: Int) -> Text {
  @replan(occasion, after => {
    after.occasions[occasion].held_on = held_on
    for edit need in after.needs {
      if need.occasion == occasion and need.moves() { need.needed_by = held_on }
    }
  })
}

pub fn Model.rename(edit self, occasion: Size) -> Text {
  @replan(occasion, _ => {})
}

pub fn Model.set_share(edit self, occasion: Size, share: Int?) -> Text {
  @replan(occasion, after => after.occasions[occasion].fair_share = share)
}

pub fn Model.is_first_choice(self, choice: Size) -> Bool {
  @choices[..choice].all(earlier => earlier.need != @choices[choice].need)
}

// Removes an alternative, or the whole need if this is the thing itself.
pub fn Model.remove(edit self, choice: Size) -> Text {
  if @choices[choice].is_gone { return "404" }
  (need, is_whole) = (@choices[choice].need, @is_first_choice(choice))
  var going = List<Size>()
  for at, each in @choices {
    if at == choice or (is_whole and each.need == need) { going.push(at) }
  }

  if going.any(at => @promised(at) + @awaited(at) > 0) { return "asked_for" }
  @replan(@needs[need].occasion, after => {
    for at in going { after.choices[at].is_gone = true }
    after.needs[need].is_gone = is_whole
  })
}

pub fn Model.cancel(edit self, occasion: Size) -> Text {
  if replace(edit @occasions[occasion].is_canceled, true) { return "canceled" }
  @release(
    (model, ask) => model.need_of(ask).occasion == occasion and (ask.status is :asked | :promised)
  )
  "ok"
}
