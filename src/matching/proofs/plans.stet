// Why counting a plan's picks as awaited shows what it leaves lacking.
part of plans

spec fn has_asked_for(plan: [Pick], asked: [Need], needs: [Need]) -> Bool {
  asked.size == needs.size and every need, was in needs {
    asked[need].quantity == was.quantity
      and asked[need].choices.size == was.choices.size
      and every choice, before in was.choices {
        after = asked[need].choices[choice]
        after.pieces == before.pieces
          and after.promised == before.promised
          and after.awaited == before.awaited + pieces_for(Slot { need, choice }, plan)
      }
  }
}

spec fn whole_sets(choices: [Choice], at: Int) -> Int {
  choice = choices.get(at) else return 0
  (choice.promised + choice.awaited) / choice.pieces
}

proof fn lacks_what_is_left(plan: [Pick], asked: [Need], needs: [Need], need: Size) {
  require has_asked_for(plan, asked, needs), need < needs.size
  claim asked[need].uncovered() == max(still_lacking(need, plan, needs), 0)

  choices = range_list(0, needs[need].choices.size)
  before = choices.sum(choice => whole_sets(needs[need].choices, choice))
  after = choices.sum(choice => whole_sets(asked[need].choices, choice))
  gained = choices.sum(choice => sets_gained(Slot { need, choice }, plan, needs))
  prove needs[need].uncovered() == max(needs[need].quantity - before, 0)
  prove asked[need].uncovered() == max(needs[need].quantity - after, 0)
  prove gained >= 0
  prove after == before + gained
}
