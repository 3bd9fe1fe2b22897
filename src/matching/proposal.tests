import ./samples { choice, need, offer, today }
import ./turns { Standing }

fn now() -> Moment { today.start_of_day() }

fn asked(days_ago: Int, recent_gifts: Int = 0) -> Standing {
  Standing { last_asked: now() - 24h * days_ago, recent_gifts }
}

// The households are numbered by their standings' positions.
fn picks_for(needs: [Need], offers: [Offer], standings: [Standing]) -> List<Pick> {
  var by_id = Map<Int, Standing>()
  for id, standing in standings { by_id[id] = standing }
  propose(needs, offers, Turns(by_id), today, now())
}

fn households_asked(needs: [Need], offers: [Offer], standings: [Standing]) -> List<Int> {
  picks_for(needs, offers, standings).map(pick => offers[pick.offer].household_id)
}

fn mats(quantity: fit.Quantity) -> List<Need> { [need(quantity, 9, [choice("kie", 20)])] }

fn a_mat_from(households: [Int]) -> List<Offer> { households.map(id => offer(id, "kie", 20)) }

test "the household asked least recently comes first, whatever it has given" {
  standings = [asked(1), asked(300, recent_gifts: 9), Standing {}, asked(30)]
  expect households_asked(mats(4), a_mat_from([0, 1, 2, 3]), standings) == [2, 1, 3, 0]
}

test "of households that were asked together, the most generous comes last" {
  standings = [asked(30, recent_gifts: 5), asked(30), asked(30, recent_gifts: 2)]
  expect households_asked(mats(3), a_mat_from([0, 1, 2]), standings) == [1, 2, 0]
}

test "a household that offers much isn't asked for everything" {
  offers = a_mat_from([0, 0, 0, 0, 1, 1])
  expect households_asked(mats(4), offers, [asked(300), asked(30)]) == [0, 1, 0, 1]
}

test "a household is asked for its smallest piece that will do" {
  offers = [offer(0, "kie", 40), offer(0, "kie", 21), offer(0, "kie", 19)]
  expect picks_for(mats(1), offers, []).map(pick => pick.offer) == [1]
}

test "a turn gives way when the offer is the only one for another need" {
  needs = [need(1, 5, [choice("ngatu", 10)]), need(1, 9, [choice("ngatu", 50)])]
  offers = [offer(0, "ngatu", 50), offer(1, "ngatu", 10)]
  expect households_asked(needs, offers, [asked(300), asked(1)]) == [1, 0]
}

test "with no needs or no offers, nobody is asked" {
  expect households_asked([], a_mat_from([0]), []).is_empty()
  expect households_asked(mats(1), [], []).is_empty()
}
