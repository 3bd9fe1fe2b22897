import ./fit { Choice, Offer }
import ./samples { choice, need, offer, pieces_wanted }

fn ngatu(sizes: [fit.Measure]) -> List<Offer> { sizes.map(size => offer(1, "ngatu", size)) }

fn launima_or_halves() -> List<Choice> { [choice("ngatu", 50), choice("ngatu", 25, pieces: 2)] }

test "smaller pieces don't stand in unless they're allowed to" {
  expect pieces_wanted([need(1, 9, [choice("ngatu", 50)])], ngatu([25, 25, 49])) == [[0]]
  expect pieces_wanted([need(1, 9, launima_or_halves())], ngatu([25, 25, 49])) == [[0, 2]]
}

test "the thing itself comes before an alternative" {
  expect pieces_wanted([need(1, 9, launima_or_halves())], ngatu([25, 25, 50])) == [[1, 0]]
  expect pieces_wanted([need(2, 9, launima_or_halves())], ngatu([25, 25, 50])) == [[1, 2]]
}

test "nobody is asked for part of a set that can't be finished" {
  expect pieces_wanted([need(2, 9, launima_or_halves())], ngatu([25, 25, 25])) == [[0, 2]]
}

test "a set that's begun is finished first, and passed over if it can't be" {
  begun = need(1, 9, [choice("kie", 20), Choice { ..choice("ngatu", 25, pieces: 2), promised: 1 }])
  expect pieces_wanted([begun], [offer(1, "kie", 20), offer(1, "ngatu", 25)]) == [[0, 1]]
  expect pieces_wanted([begun], [offer(1, "kie", 20)]) == [[1, 0]]
}

test "a begun set is passed over for a more fitting one of its kind, unless that takes more pieces" {
  for (promised, wanted) in [(u32(3), [0, 2, 0]), (4, [0, 0, 1])] {
    fifths = Choice { ..choice("ngatu", 10, pieces: 5), promised }
    needs = [need(1, 9, launima_or_halves() + [fifths])]
    expect pieces_wanted(needs, ngatu([10, 10, 25, 25]))[0] == wanted
  }
}

test "the only large piece is kept for the large need" {
  needs = [need(1, 5, [choice("ngatu", 10)]), need(1, 9, [choice("ngatu", 50)])]
  expect pieces_wanted(needs, ngatu([50])) == [[0], [1]]
}

test "a scarce piece goes to the choice that ranks higher, and then to the one that's larger" {
  halves = need(1, 9, launima_or_halves())
  small = need(1, 9, [choice("ngatu", 5)])
  expect pieces_wanted([halves, small], ngatu([25, 25])) == [[0, 0], [1]]

  middling = need(1, 9, [choice("ngatu", 40), choice("ngatu", 30)])
  expect pieces_wanted([halves, middling], ngatu([25, 30])) == [[0, 0], [0, 1]]
}

test "a need that has an alternative gives way to one that has none" {
  needs = [need(1, 9, launima_or_halves()), need(1, 9, [choice("ngatu", 50)])]
  expect pieces_wanted(needs, ngatu([25, 25, 50])) == [[0, 2], [1]]
  expect pieces_wanted(needs, ngatu([25, 50])) == [[1, 0], [0]]
}

test "pieces that a set gives up replace another need's alternative" {
  begun = Choice { ..choice("ngatu", 50, pieces: 3), promised: 1 }
  needs = [need(2, 9, launima_or_halves()), need(1, 9, [choice("ngatu", 25), begun])]
  expect pieces_wanted(needs, ngatu([25, 25, 25, 50, 50])) == [[2, 0], [1, 0]]
}

test "pieces that a set gives up let an earlier need give way too" {
  needs = [
    need(2, 9, [choice("puaka", 30)]),
    need(1, 9, [choice("puaka", 30), choice("kie", 20, pieces: 3), choice("ngatu", 25, pieces: 2)]),
    need(2, 9, [choice("ngatu", 50), choice("kie", 10)]),
    need(1, 9, [choice("ngatu", 50)]),
  ]

  offers = ngatu([25, 25, 50])
    + List.filled(2, offer(1, "puaka", 30))
    + List.filled(3, offer(1, "kie", 20))
  expect pieces_wanted(needs, offers) == [[2], [0, 0, 2], [0, 2], [1]]
}

test "needs give way in a chain, even after one with more mixes than can be tried" {
  sizes = [choice("ngatu", 40), choice("ngatu", 30), choice("ngatu", 20)]
  hopeless = List.filled(6, need(5, 9, sizes)) + [need(1, 9, [choice("ngatu", 100)])]
  chain: List<Need> = [
    need(1, 9, [choice("fala", 20), choice("kie", 20)]),
    need(1, 9, [choice("kie", 20), choice("puaka", 20)]),
    need(1, 9, [choice("fala", 10)]),
  ]

  offers = ngatu([40; 30]) + ["fala", "kie", "puaka"].map(kind => offer(1, kind, 20))
  expect pieces_wanted(hopeless + chain, offers)[6..] == [[0], [0, 1], [0, 1], [1]]
}

test "a large quantity takes just what there is" {
  offers = List.filled(each(0, 1, 333, 1000, 1001), offer(1, "kie", 20))
  expect pieces_wanted([need(1000, 9, [choice("kie", 20)])], offers) == [[min(offers.size, 1000)]]
}

// ## Begun sets and larger needs

fn launima(quantity: fit.Quantity = 1, due_in: Int = 9) -> Need {
  need(quantity, due_in, [choice("ngatu", 50)])
}

// A kie, for which a set of ngatu may stand in.
fn kie_or_begun(
  size: fit.Measure,
  pieces: fit.Pieces = 2,
  promised: u32 = 1,
  due_in: Int = 9,
) -> Need {
  need(1, due_in, [choice("kie", 20), Choice { ..choice("ngatu", size, pieces), promised }])
}

test "a begun set keeps a launima whose need is met another way, or that's too late for it" {
  or_fala = need(1, 9, [choice("ngatu", 50), choice("fala", 20)])
  expect pieces_wanted([or_fala, kie_or_begun(5)], ngatu([50]) + [offer(1, "fala", 20)])
    == [[0, 1], [0, 1]]

  slow = offer(1, "ngatu", 50, travel_days: 6)
  expect pieces_wanted([launima(due_in: 5), kie_or_begun(5)], [slow]) == [[0], [0, 1]]
}

test "only as many begun sets yield as the larger need is short, the last first" {
  needs = [launima(), kie_or_begun(5), kie_or_begun(10)]
  expect pieces_wanted(needs, ngatu([50, 50])) == [[1], [0, 0], [0, 1]]
  expect pieces_wanted(needs, ngatu([50])) == [[1], [0, 0], [0, 0]]
}

test "a begun set that couldn't take the launima itself isn't given up to free it" {
  expect pieces_wanted([launima(), kie_or_begun(5), kie_or_begun(10)], ngatu([5, 50]))
    == [[1], [0, 1], [0, 0]]

  offers = [offer(1, "ngatu", 30), offer(1, "ngatu", 50, travel_days: 6)]
  expect pieces_wanted([launima(), kie_or_begun(5, due_in: 5), kie_or_begun(30)], offers)
    == [[0], [0, 1], [0, 1]]
}

test "a begun set yields if only the turns would decide whether it takes the launima" {
  expect pieces_wanted([launima(), kie_or_begun(5), kie_or_begun(30)], ngatu([30, 50]))
    == [[1], [0, 0], [0, 1]]
}

test "what one begun set gives up goes to another before any need that's smaller than that one" {
  twelfths = kie_or_begun(5, pieces: 12, promised: 11)
  expect pieces_wanted([launima(), kie_or_begun(10), twelfths], ngatu([50]))
    == [[0], [0, 0], [0, 1]]

  needs = [launima(), kie_or_begun(5, pieces: 3), kie_or_begun(4), need(1, 9, [choice("ngatu", 5)])]
  expect pieces_wanted(needs, ngatu([5, 50])) == [[1], [0, 0], [0, 1], [0]]
}

test "a need whose begun set yields has its usual claim on the thing itself" {
  needs = [launima(), kie_or_begun(5), need(1, 9, [choice("fala", 20), choice("kie", 20)])]
  expect pieces_wanted(needs, ngatu([50]) + [offer(1, "kie", 20)]) == [[1], [1, 0], [0, 0]]
}

test "a begun set that's only finished once another has yielded has to yield too" {
  sets = [2, 3].map(pieces => Choice { ..choice("ngatu", 5, fit.Pieces(pieces)), promised: 1 })
  needs = [need(2, 9, [choice("kie", 20)] + sets), need(2, 9, [choice("ngatu", 10)])]
  expect pieces_wanted(needs, ngatu([5, 25, 40])) == [[0, 1, 0], [2]]
}
