# Notes

## Open questions about the spec
1. Should a small begun set yield if it could be finished either with a short need's launima or with
   another piece? Say that pairs of 5 and of 30 are begun, and a 30 and a 50 are on offer. The turns would
   decide which pair got the 50, and rule 9 keeps them from changing the mix. For now the pair of 5 yields,
   and the need gets its launima. The other way is to finish both pairs, and leave the launima lacking.

## Rules that must always hold
1. Smaller pieces, or another kind, never stand in for what's needed unless the elder has allowed it.
2. An item is promised or given to only one occasion. Only the household that offered it can promise it.
3. Nothing is proposed, asked for or promised unless it can arrive in time.
4. Between equally suitable offers, the household asked least recently comes first. Two aren't equally
   suitable if they differ in `over_share`, or if asking for one would leave another need short.
5. No household sees another's offers or answers. An elder sees only those that are proposed or asked
   for, for an occasion in their charge, and each household's standing.
6. What's shown as lacking is the truth: every whole gift that's promised or received counts, and
   nothing else does. Nobody is asked for something that's already covered.
7. A lapsed ask never counts as awaited again.
8. A need with a date of its own keeps it until the elder changes that need's date.
9. Worths and shares never change how many pieces are proposed for each choice, or what's lacking.
10. No offer is proposed while a fitting, timely one is left over that would have been less over the
    share in its place, unless that household is spared. An item that's held, or that a decline bars from
    this occasion, isn't left over.
11. A share never refuses an ask, a promise or a gift. Changing a share or a worth alters no ask.
12. Only the household that offered an item can change the offer.
13. An offer's household, kind and size never change.
14. Changing an offer never changes any household's standing: its `last_asked`, `recent_gifts` and
    `recent_worth`.
15. Changing an offer never ends an ask, and so never stops its item from being received.
16. A household that a proposal has already named counts as asked more recently than any that it hasn't,
    whatever else is going on.
17. Needs that aren't linked never change each other's mix, or what each other lacks. Needs are linked if
    their choices have a kind in common, directly or through other needs.
18. No begun set takes an offer that would be the thing itself for a need that's left short, if that need's
    listed size is at least the whole set's: its number of pieces times their listed size.

## Other rules
- Dates are Tonga's (UTC+13), in the years 1900 to 2999. An item sets out today or when it's ready,
  whichever is later, and may arrive on the very day that it's needed.
- A need moves with its occasion exactly when it has never been given a date, or the date that it was
  last given was the occasion's day at that time. Any other date is its own. A need from an older
  database moves if it was on its occasion's day when that was upgraded.
- Nothing is needed later than its occasion, so that can't be moved ahead of a need's own date. No date
  can be brought forward past a promised item's arrival.
- A kind is the same whatever its case, and whichever apostrophe stands for the fakauʻa. If an older
  database lists two such spellings, they stay two kinds, and each is found by its exact spelling.
- The thing itself is tried before an alternative, and alternatives in the elder's order. But a need
  takes its alternative if that lets another be met, as far as a search can find. That needn't be the most
  fitting way to meet both, so two needs can each get a less fitting piece than they would by swapping.
- Each linked group has its own search of 20,000 mixes, which is divided among those of its needs that
  are short. It's searched once more if a begun set has to yield.
- A set that's begun is tried first, unless a more fitting choice of the same kind can be had in no
  more pieces than the set is missing. So a launima comes first, even if small pieces are on offer too.
  A set that loses its piece to another begun set can stay unfinished, even if that piece ends up left over.
- Where rule 18 needs only some begun sets to yield, the later alternative does, then the one of smaller
  pieces, and then the later need. Pieces that are given up go to another begun set before any need that's
  smaller than that whole set. The rule covers every piece that's proposed for a choice with a begun set.
- Where offers are scarce, the things themselves are served first, then the first alternatives, and so
  on. Among those, the choice of the larger piece comes first, and then the sooner need. So a need for
  a small ngatu can take half of the only pair that could stand in for a launima.
- The pieces of a set may come from different households. Part of a set counts for nothing, and stays
  held until the elder releases it or its household declines.
- A piece counts only toward the choice that it was asked for. To use it for another, the elder releases
  it and asks again.
- A proposal's pieces are taken, and listed, by their need's date. Within a date, the choice whose listed
  size times its kind's worth is greatest comes first, however many pieces make its set. Then comes the
  larger size, and then the elder's order.
- Each piece goes to the fitting, timely offer with the least `over_share`. Ties go to the household
  asked least recently, then the least `recent_worth`, then the fewest `recent_gifts`, and then the
  smaller piece. So a closer size puts a household ahead of its turn only by being less over the share.
- Each piece in a proposal counts as asking its household, and as its gift, when the next is chosen. All
  the households that it has named count as asked together. The standing that's shown is the saved one.
- A household's load is its `recent_worth`, plus the worth of its unanswered asks for this occasion that
  haven't lapsed, plus that of its earlier pieces in the proposal. An offer's `over_share` is that load,
  plus its own worth, less the fair share. It's 0 if that's negative, or if there's no share.
- The elder has the last word on turns, and may ask for any suitable free item that a proposal has shown.
- Elders are trusted with what large needs would show them. Any elder who lists enough needs, or spares
  households, can find every free offer, and nobody is told. An offer's id is random, and knowing it is
  taken for having been shown it.
- Elders are also trusted with what they can work out. They can tell that an item they were once shown
  is no longer free. Their lapsed ask turns to released when another elder asks for its item, and an
  ended ask loses its `offer_id` when the item is withdrawn or given. With alternatives, an offer that
  isn't proposed can change which mix is. By watching `recent_worth`, or changing a worth, they can work
  out the kinds and sizes that a household has promised or given to other elders' occasions, which is
  part of its standing.
- Each entry of `still_lacking` has the kind and size of the thing itself, and its own need's date.
- The whole family sees how many pieces are promised and awaited for each choice, but not from whom.
- Asks that are sent together are made at one moment, and all or none succeed. Each counts as having
  asked, however it ends.
- Recent gifts are the pieces promised, received or recorded for occasions that are to come, or were
  held in the last 730 days. Each piece counts as one gift. A recorded gift meets no need.
- A piece's worth is its own size times its kind's present worth, so a change revalues earlier gifts.
  `recent_worth` is the total for just the recent gifts. A kind from an older database is worth 1.
- An item is held from when it's asked for, and can't be withdrawn meanwhile. An unanswered ask lapses,
  and frees the item, once it couldn't arrive in time. It's still `asked`, but can't be promised.
- A lapsed ask is released when its item is asked for again or withdrawn. Changing an occasion or its
  needs releases it only if its own need's date changes, or its own need or choice is removed.
- A lapsed ask stays lapsed when its offer is changed, even if the item is then in time. It shows its new
  `arrives_on`, with `is_too_late` still true.
- The elder in charge may receive an unanswered ask, lapsed or not, even if its need has been met or its
  date has passed. It keeps the day of arrival that was worked out when it was asked for, or when its
  offer was last changed since. So does an unanswered ask that's declined or released.
- A household may take back a promise until the item is received. That bars the item from being
  proposed or asked for, for that occasion, until the offer's timing next changes. The ask stays declined.
- Declining an unanswered ask bars its item from that occasion for good. So does any decline from an
  older database.
- A promise counts until it's declined or released, even if the item is overdue. Receiving is final,
  removes the offer, and changes no other ask.
- An offer has one travel time for every occasion, so a household should give its longest, or decline an
  ask from too far away.
- An offer's `ready_on` and `travel_days` can be changed until its item is received. Neither can be null.
  An unanswered or promised ask then has its arrival worked out afresh, as of that day, and an ended ask
  keeps its own. Sending only the values that the offer already has changes nothing.
- A change that would make a promised item late is refused with 409 and `too_late`, so none can be made
  once its need's date has passed. One that makes an unanswered ask late is accepted, and the ask lapses.
- A need or an alternative can't be removed while an item is asked for, promised or received for it.
- Canceling an occasion is final, and releases all that hasn't been received.
- The keeper sees no offers or asks, but can replace any account's token, and so could act as its owner.
  ADMIN_TOKEN itself ends only when that setting is changed.
- Limits: 200 offers for a household, 100 needs for an occasion, 4 alternatives for a need, a quantity
  of 1,000, 100 pieces in a set, a whole-number size of 100,000, 365 days of travel, and 2,000 asks at once.
  A worth is a whole number from 1 to 10,000, and a fair share from 1 to 1,000,000,000.
