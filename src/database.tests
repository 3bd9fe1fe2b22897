// No route should be able to break these rules, so each is tried with a plain statement.
import keys
import server/scenarios
import server/test_db
import ./main as app
import ./scenes { a_mat, add_gathering, add_household, offer, with_wedding }

with scenarios, Keys, keys.KeyChecks = scenes.fake_keys()

// Returns why it was refused. A test names the rule, so that another can't hide its absence.
fn refusal(statement: sql.Statement) -> Text? {
  with db.Pool = db.new_pool(), db.Db = test_db.of_scene() {
    db.transaction(tx => tx.execute(statement)) catch e { return "{e.detail()}" }
  }

  none
}

fn breaks(rule: Str, statement: sql.Statement) -> Bool {
  refusal(statement) is some(reason) and reason.contains(rule)
}

// Ask 1 is for a mat of Fifita's (account 3), and Tupou is account 4. The wedding's choices are 1
// to 3, and choice 4 is a funeral's.
fn with_an_ask(scene: fn()) {
  with_wedding(wedding => {
    _ = wedding.need(a_mat)
    _ = wedding.need(`{"wanted":{"kind":"kie","size":21}}`)
    _ = wedding.need(`{"wanted":{"kind":"ngatu","size":20}}`)
    _ = offer(add_household("Fifita"), "kie", 20)
    _ = add_household("Tupou")
    _ = add_gathering("Funeral").need(a_mat)
    expect wedding.ask_as_proposed().body == `{"asked":1}`
    scene()
  })
}

// Another ask for the same offer. The defaults keep every rule.
data SecondAsk {
  choice_id: Int = 1,
  household_id: Int = 3,
  kind: Text = "kie",
  size: Int = 20,
  status: Text = "released",
  arrives_on: Text = "2027-06-12",
}

fn SecondAsk.insert(self) -> sql.Statement {
  """
    insert into ask (occasion_id, choice_id, offer_id, household_id, kind, size, status, asked_at, arrives_on)
    select occasion_id, {@choice_id}, offer_id, {@household_id}, {@kind}, {@size}, {@status},
      asked_at, {@arrives_on}::text::date
    from ask where id = 1
    """
}

test "the database refuses an item that's held twice, or an ended ask that starts again" {
  with_an_ask(() => {
    for status in ["asked", "promised", "received"] {
      expect breaks("held_for_one_occasion", SecondAsk { status }.insert())
    }

    expect refusal(SecondAsk {}.insert()) is none
    expect refusal("update ask set status = 'declined' where id = 1") is none
    expect breaks("ended_ask_stays_ended", "update ask set status = 'promised' where id = 1")
    expect breaks("ended_ask_stays_ended", "update ask set status = 'asked' where id > 1")
  })
}

test "the database refuses an ask whose household, kind or size isn't its offer's" {
  with_an_ask(() => {
    for wrong in [
      SecondAsk { household_id: 4 },
      SecondAsk { size: 19 },
      SecondAsk { choice_id: 2, size: 21 },
      SecondAsk { choice_id: 3, kind: "ngatu" },
    ] {
      expect breaks("copies_its_offer", wrong.insert())
    }

    expect breaks("copies_its_offer", "update ask set household_id = 4 where id = 1")
    expect breaks("copies_its_offer", "update offer set size = 19 where household_id = 3")
  })
}

test "the database lets an offer's timing change, but not its household, kind or size" {
  with_wedding(_ => {
    _ = offer(add_household("Fifita"), "kie", 20)
    _ = add_household("Tupou")
    rule = "offer_keeps_its_item"
    expect breaks(rule, "update offer set household_id = 4 where household_id = 3")
    expect breaks(rule, "update offer set kind = 'ngatu' where household_id = 3")
    expect breaks(rule, "update offer set size = 21 where household_id = 3")
    expect refusal("update offer set travel_days = 200 where household_id = 3") is none
    expect refusal("update offer set ready_on = '2027-04-01' where household_id = 3") is none
  })
}

test "the database refuses an ask that's too small, of the wrong kind, or another occasion's" {
  with_an_ask(() => {
    expect breaks("ask_fits_its_choice", SecondAsk { choice_id: 2 }.insert())
    expect breaks("ask_fits_its_choice", SecondAsk { choice_id: 3 }.insert())
    expect breaks("allowed_by_its_occasion", SecondAsk { choice_id: 4 }.insert())
    for choice_id in [2, 3, 4] {
      expect breaks(
        "allowed_by_its_occasion",
        "update ask set choice_id = {choice_id} where id = 1",
      )
    }

    expect breaks("allowed_by_its_occasion", "update choice set size = 21 where id = 1")
    expect breaks("allowed_by_its_occasion", "update need set occasion_id = 2 where id = 1")
  })
}

fn promise_for(day: Str) -> sql.Statement {
  "update ask set status = 'promised', arrives_on = {day}::text::date where id = 1"
}

test "the database refuses an ask or a promise that's later than its need" {
  with_an_ask(() => {
    expect breaks("asked_in_time", SecondAsk { arrives_on: "2027-06-13" }.insert())
    expect breaks("couldn't arrive by then", promise_for("2027-06-13"))
    expect refusal(promise_for("2027-06-12")) is none
  })
}

test "the database refuses to have an ask that stays lapsed awaited or promised" {
  with_an_ask(() => {
    rule = "lapsed_ask_stays_lapsed"
    expect refusal("update ask set stays_lapsed = true where id = 1") is none
    expect breaks(rule, "update ask set stays_lapsed = false where id = 1")
    expect breaks(rule, promise_for("2027-06-12"))
    expect refusal("update ask set status = 'received' where id = 1") is none
  })
}

// ## Older databases

// The migrations of a database that has yet to run this one.
fn steps_before(migration: Sql) -> [db.Step] {
  at = Migrations.steps.find_where(step => step.statement() == migration)
    else panic("it's one of the steps")
  Migrations.steps[..at]
}

// One ask is promised. The others have outlived their offer, or their choice too.
const earlier_rows: Sql = """
  insert into account (name, role) values ('Mele', 'elder'), ('Fifita', 'household');
  insert into kind (name, name_key, unit) values ('kie', 'kie', 'feet');
  insert into occasion (elder_id, name, place, held_on) values (2, 'Wedding', 'Vavaʻu', '2027-06-12');
  insert into need (occasion_id, quantity, needed_by) values (1, 2, '2027-06-12');
  insert into choice (need_id, kind, size, pieces) values (1, 'kie', 20, 1);
  insert into offer (household_id, kind, size, ready_on, travel_days) values (3, 'kie', 21, '2027-03-01', 0);
  insert into ask (occasion_id, choice_id, offer_id, household_id, kind, size, status, asked_at, arrives_on)
  values (1, 1, (select id from offer), 3, 'kie', 21, 'promised', now(), '2027-03-01'),
    (1, 1, null, 3, 'kie', 30, 'received', now(), '2027-03-01'),
    (1, 1, null, 3, 'kie', 40, 'declined', now(), '2027-03-01')
  """

const forget_choice: Sql = "update ask set choice_id = null where status = 'declined'"

test "a database from before asks had to copy their offers takes that rule, and keeps its asks" {
  test_db.run(
    app.main,
    steps_before(key_offer_by_contents),
    inserts: [earlier_rows, forget_choice],
    () => {
      expect scenes.keeper().get("/occasions/1/needs").int_at("items.0.wanted.promised") == 2
      expect breaks("copies_its_offer", "update ask set size = 22 where id = 1")
    },
  )
}

const earlier_kinds: Sql = """
  insert into kind (name, name_key, unit)
  select name, name, 'feet' from unnest(array['taʼovala', 'taʻovala', '`ufi', '´ufi']) name
  """

test "kinds that were listed with other apostrophes are still found, each by its own spelling" {
  test_db.run(app.main, steps_before(key_kinds_by_any_apostrophe), inserts: [earlier_kinds], () => {
    for (typed, listed) in [
      ("taʼovala", "taʼovala"),
      ("taʻovala", "taʻovala"),
      ("ta'ovala", "taʻovala"),
      ("´ufi", "´ufi"),
      ("`Ufi", "`ufi"),
      ("ʻufi", "`ufi"),
    ] {
      household = add_household("Fifita")
      _ = offer(household, typed, 8)
      expect household.get("/offers").text_at("items.0.kind") == listed
    }
  })
}

// The remaining tests start from before needs had dates of their own. Worths, shares and bars came
// later still. The funeral is on the day of the wedding's second need.
const earlier_needs: Sql = """
  insert into account (name, role) values ('Mele', 'elder');
  insert into kind (name, name_key, unit) values ('kie', 'kie', 'feet');
  insert into occasion (elder_id, name, place, held_on)
  values (2, 'Wedding', 'Vavaʻu', '2030-06-15'), (2, 'Funeral', 'Vavaʻu', '2030-06-10');
  insert into need (occasion_id, quantity, needed_by)
  values (1, 1, '2030-06-15'), (1, 1, '2030-06-10'), (2, 1, '2030-06-10');
  insert into choice (need_id, kind, size, pieces) select id, 'kie', 20, 1 from need
  """

test "a need that was saved earlier moves with its occasion if it was on that day" {
  test_db.run(app.main, steps_before(add_has_own_date), inserts: [earlier_needs], () => {
    elder = scenes.sign_in("Mele", 2)
    wedding = scenes.Gathering { elder, path: "/occasions/1" }
    funeral = scenes.Gathering { elder, path: "/occasions/2" }
    wedding.move_to("2030-06-10")
    wedding.move_to("2030-06-20")
    funeral.move_to("2030-06-11")
    expect wedding.dates() == ["2030-06-20", "2030-06-10"] and funeral.dates() == ["2030-06-11"]
  })
}

test "a kind that was saved earlier is worth 1, and an occasion has no fair share" {
  test_db.run(app.main, steps_before(add_has_own_date), inserts: [earlier_needs], () => {
    expect scenes.keeper().get("/kinds").int_at("items.0.worth") == 1
    expect scenes.keeper().get("/occasions/1").json_at("fair_share") == "null"
  })
}

// Fifita's first mat was declined, and her second is asked for.
const earlier_answers: Sql = """
  update ask set status = 'declined' where id = 1;
  insert into offer (household_id, kind, size, ready_on, travel_days) values (3, 'kie', 22, '2027-03-01', 0);
  update need set quantity = 3;
  insert into ask (occasion_id, choice_id, offer_id, household_id, kind, size, asked_at, arrives_on)
  select 1, 1, id, 3, kind, size, now(), ready_on from offer where size = 22
  """

test "a decline that was saved earlier bars its item for good, and an ask is still awaited" {
  test_db.run(
    app.main,
    steps_before(add_has_own_date),
    inserts: [earlier_rows, earlier_answers],
    () => {
      wedding = scenes.Gathering { elder: scenes.sign_in("Mele", 2), path: "/occasions/1" }
      fifita = scenes.sign_in("Fifita", 3)
      declined = fifita.get("/offers").text_at("items.0.id")
      expect fifita.patch("/offers/{declined}", `{"travel_days":1}`).status() == 204
      expect wedding.ask([(declined, 1)]).text_at("code") == "not_on_offer"
      expect wedding.proposed().is_empty() and wedding.lacking_and_left_to_ask() == (2, 1)
    },
  )
}
