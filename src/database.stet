// The tables, and the rules that the database keeps whichever route writes to them.
import sql
import server/db
import server/db_rules
import server/idempotency_sql

pub type Migrations {}

// At startup the server runs any of these that it hasn't run before. To change a table, add a step
// at the end, and never edit one that has run.
pub Migrations is db.Schema {
  steps = [
    // Another app has another id, so neither starts on the other's database.
    db.app_id("20b0ffda0eb0c59f"),
    idempotency_sql.create_table,
    db.step("create_account", create_account),
    db.step("create_kind", create_kind),
    db.step("create_occasion", create_occasion),
    db.step("create_need", create_need),
    db_rules.always(
      "needed_by_the_occasion",
      "need",
      "needed_by <= (select held_on from occasion where occasion.id = need.occasion_id)",
      message: "Nothing can be needed later than its occasion.",
    ),
    db.step("create_offer", create_offer),
    db.step("create_ask", create_ask),
    db_rules.on_insert(
      "ask_fits_its_choice",
      "ask",
      """
        exists (select 1 from choice
          where choice.id = new.choice_id and choice.kind = new.kind and choice.size <= new.size)
        """,
    ),
    db_rules.always(
      "promised_in_time",
      "ask",
      """
        status <> 'promised' or arrives_on <= (
          select need.needed_by from choice join need on need.id = choice.need_id
          where choice.id = ask.choice_id)
        """,
      message: "A promised item couldn't arrive by then.",
    ),
    db.step("create_gift", create_gift),
    db.step(
      "add_is_canceled",
      "alter table occasion add is_canceled boolean not null default false",
    ),
    db.step("key_offer_by_contents", key_offer_by_contents),
    db.step("ask_copies_its_offer", ask_copies_its_offer),
    db_rules.on_update("offer_never_changes", "offer", "false"),
    db_rules.always(
      "allowed_by_its_occasion",
      "ask",
      """
        choice_id is null or exists (select 1 from choice join need on need.id = choice.need_id
          where choice.id = ask.choice_id and need.occasion_id = ask.occasion_id
            and choice.kind = ask.kind and choice.size <= ask.size)
        """,
    ),
    db_rules.on_insert(
      "asked_in_time",
      "ask",
      """
        new.arrives_on <= (
          select need.needed_by from choice join need on need.id = choice.need_id
          where choice.id = new.choice_id)
        """,
    ),
    db_rules.on_update(
      "ended_ask_stays_ended",
      "ask",
      "old.status in ('asked', 'promised') or new.status = old.status",
    ),
    db.step("key_kinds_by_any_apostrophe", key_kinds_by_any_apostrophe),
    // An older build would change a need's date and leave this column as it was.
    db.step("add_has_own_date", add_has_own_date).block_rollback(),
    db.step("add_worth", "alter table kind add worth int not null default 1 check (worth > 0)"),
    db.step("add_fair_share", "alter table occasion add fair_share int check (fair_share > 0)"),
    db_rules.on_update(
      "offer_keeps_its_item",
      "offer",
      "new.household_id = old.household_id and new.kind = old.kind and new.size = old.size",
    ),
    db_rules.drop("offer_never_changes"),
    // An older build would await such an ask again.
    db.step("add_stays_lapsed", "alter table ask add stays_lapsed boolean not null default false")
      .block_rollback(),
    db_rules.on_update(
      "lapsed_ask_stays_lapsed",
      "ask",
      "not old.stays_lapsed or (new.stays_lapsed and new.status <> 'promised')",
    ),
    db.step("add_bar_if_declined", add_bar_if_declined),
  ]
}

const create_account: Sql = """
  create table account (
    id bigserial primary key,
    name text not null,
    role text not null check (role in ('household', 'elder', 'keeper')),
    token_hash bytea unique);
  insert into account (name, role) values ('admin', 'keeper')
  """

const create_kind: Sql = """
  create table kind (
    id bigserial primary key,
    name text not null unique,
    name_key text not null unique,
    unit text not null)
  """

const create_occasion: Sql = """
  create table occasion (
    id bigserial primary key,
    elder_id bigint not null references account,
    name text not null,
    place text not null,
    held_on date not null);
  create index occasion_by_date on occasion (held_on, id)
  """

const create_need: Sql = """
  create table need (
    id bigserial primary key,
    occasion_id bigint not null references occasion,
    quantity int not null check (quantity > 0),
    needed_by date not null);
  create index need_by_occasion on need (occasion_id, id);
  create table choice (
    id bigserial primary key,
    need_id bigint not null references need on delete cascade,
    kind text not null references kind (name),
    size int not null check (size > 0),
    pieces int not null check (pieces > 0));
  create index choice_by_need on choice (need_id, id)
  """

// An offer's id is random, so an elder can only name one that a proposal has shown them.
const create_offer: Sql = """
  create table offer (
    id uuid primary key default gen_random_uuid(),
    household_id bigint not null references account,
    kind text not null references kind (name),
    size int not null check (size > 0),
    ready_on date not null,
    travel_days int not null check (travel_days >= 0));
  create index offer_by_household on offer (household_id, kind, size, id);
  create index offer_by_kind on offer (kind)
  """

// An ask is remembered after its offer or its need is gone, so it has its own copy of what was
// asked.
const create_ask: Sql = """
  create table ask (
    id bigserial primary key,
    occasion_id bigint not null references occasion,
    choice_id bigint references choice on delete set null,
    offer_id uuid references offer on delete set null,
    household_id bigint not null references account,
    kind text not null references kind (name),
    size int not null,
    status text not null default 'asked'
      check (status in ('asked', 'promised', 'received', 'declined', 'released')),
    asked_at timestamptz not null,
    arrives_on date not null,
    constraint keeps_its_offer check (offer_id is not null or status not in ('asked', 'promised')),
    constraint keeps_its_choice check (choice_id is not null or status in ('declined', 'released')));
  create unique index held_for_one_occasion on ask (offer_id)
    where status in ('asked', 'promised', 'received');
  create index ask_by_offer on ask (offer_id);
  create index ask_by_choice on ask (choice_id);
  create index ask_by_occasion on ask (occasion_id, id);
  create index ask_by_household on ask (household_id, id)
  """

const create_gift: Sql = """
  create table gift (
    id bigserial primary key,
    occasion_id bigint not null references occasion,
    household_id bigint not null references account,
    kind text not null references kind (name),
    size int not null check (size > 0));
  create index gift_by_occasion on gift (occasion_id, id)
  """

// The new index has the same columns as the old one, and a foreign key can refer to it.
const key_offer_by_contents: Sql = """
  create unique index offer_contents on offer (household_id, kind, size, id);
  drop index offer_by_household
  """

// This waits for the commit, so that removing an offer can first clear its ended asks' offer_id.
// It isn't one of db_rules, since any of those that reads offers makes adding one much slower.
const ask_copies_its_offer: Sql = """
  alter table ask add constraint copies_its_offer
    foreign key (household_id, kind, size, offer_id) references offer (household_id, kind, size, id)
    deferrable initially deferred
  """

// Of kinds that would share a key, only one takes it. They aren't merged, since their units may
// differ.
const key_kinds_by_any_apostrophe: Sql = """
  update kind set name_key = earliest.new_key
  from (
    select min(id) as id, regexp_replace(name_key, '‛|`|´|ʹ|ʼ|ʽ|ʾ|ʿ|′|ꞌ|＇', 'ʻ', 'g') as new_key
    from kind group by new_key) earliest
  where kind.id = earliest.id and earliest.new_key not in (select name_key from kind)
  """

// A need without a date of its own moves with its occasion. Of those that are already saved, that's
// each one that's on its occasion's day.
const add_has_own_date: Sql = """
  alter table need add has_own_date boolean not null default false;
  alter table need alter has_own_date drop default;
  update need set has_own_date = true
  where needed_by <> (select held_on from occasion where occasion.id = need.occasion_id)
  """

// How long a declined ask keeps its item from the occasion. Those that are already saved don't say
// whether they were promised, so they bar it for good.
const add_bar_if_declined: Sql = """
  alter table ask add bar_if_declined text not null default 'for_good'
    check (bar_if_declined in ('for_good', 'until_changed', 'lifted'))
  """
