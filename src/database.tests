// No route should be able to break these rules, so each is tried with a plain statement.
import keys
import server/scenarios
import server/test_db
import ./scenes { a_mat, add_household, offer, with_wedding }

with scenarios, Keys, keys.KeyChecks = scenes.fake_keys()

fn is_refused(statement: sql.Statement) -> Bool {
  db.transaction(tx => tx.execute(statement)) catch e { return e.status == 409 or e.status == 500 }
  false
}

test "the database refuses an item that's held twice, is too small, or is promised for too late" {
  with_wedding(wedding => {
    _ = wedding.need(a_mat)
    _ = offer(add_household("Fifita"), "kie", 20)
    _ = wedding.ask_as_proposed()

    with db.Pool = db.new_pool(), db.Db = test_db.of_scene() {
      expect is_refused(copy_of_ask("promised", 20))
      expect is_refused(copy_of_ask("released", 19))
      expect not is_refused(copy_of_ask("released", 20))
      expect is_refused(
        "update ask set status = 'promised', arrives_on = '2027-06-13' where id = 1"
      )
      expect not is_refused(
        "update ask set status = 'promised', arrives_on = '2027-06-12' where id = 1"
      )
    }
  })
}

fn copy_of_ask(status: Str, size: Int) -> sql.Statement {
  """
    insert into ask (occasion_id, choice_id, offer_id, household_id, kind, size, status, asked_at, arrives_on)
    select occasion_id, choice_id, offer_id, household_id, kind, {size}, {status}, asked_at, arrives_on
    from ask where id = 1
    """
}
