# Notes
README.md explains the words that are used here, and its rules aren't repeated under "Other rules".

## Rules that must always hold
- **Fit.** Smaller pieces, or another kind, never stand in for what's needed unless the elder has allowed it.
- **One occasion.** An item is promised or given to only one occasion.
- **In time.** Nothing is proposed, asked for or promised unless it can arrive in time.
- **Own offers.** Only the household that offered an item can promise it or change the offer. A change is
  only ever to its timing. It ends no ask, so the item can still be received, and it alters no standing.
- **Privacy.** No household sees another's offers or answers. An elder sees only those that are proposed or
  asked for, for an occasion in their charge, and each household's standing.
- **What's lacking.** Every whole gift that's promised or received counts, and nothing else does. Nobody is
  asked for something that's already covered.
- **Lapsed asks.** A lapsed ask never counts as awaited again.
- **Own dates.** A need with a date of its own keeps it until the elder changes that need's date.
- **Turns.** Each piece goes to the fitting, timely offer that's least over the share, and between equals, to
  the household asked least recently. One that the proposal has already named counts as asked more recently
  than any that it hasn't, whatever else is going on. An offer is passed over only if it's held or barred,
  its household is spared, or asking for it would leave another need short.
- **Worths and shares.** They decide only whom to propose, and in what order. They never change the mix or
  what's lacking, alter an ask, or refuse an ask, a promise or a gift.
- **Unlinked needs.** Needs that aren't linked never change each other's mix, or what each other lacks.
- **Yielding.** No begun set takes an offer that would be the thing itself for a need that's left short, if
  that need's listed size is at least the whole set's: its number of pieces times their listed size.

## Other rules
### Dates and kinds
- Dates are Tonga's (UTC+13), in the years 1900 to 2999.
- A need moves with its occasion exactly when it has never been given a date, or the date that it was
  last given was the occasion's day at that time. Any other date is its own, and the occasion can't be moved
  ahead of it. No date can be brought forward past a promised item's arrival.
- A kind is the same whatever its case, whatever spaces are around it, and whichever apostrophe stands for
  the fakauʻa (ʻ).

### The mix
- The thing itself is tried before an alternative, and alternatives in the elder's order. But a need
  takes its alternative if that lets another be met, as far as the search can find. A group's search is
  divided among those of its needs that are short, and is made once more if a begun set has to yield.
- Where offers are scarce, the things themselves are served first, then the first alternatives, and so
  on. Among those, the choice of the larger piece comes first, and then the sooner need. So a need for
  a small ngatu can take half of the only pair that could stand in for a launima.
- A set that's begun is tried first, unless a more fitting choice of the same kind can be had in no
  more pieces than the set is missing. So a launima comes first, even if small pieces are on offer too.
- A begun set yields if the turns could give it the short need's piece, even if they might not. Say that pairs
  of 5 and of 30 are begun, a launima is needed, and a 30 and a 50 are on offer. The pair of 5 yields, and
  the need gets its launima. Yielding covers every piece that's proposed for a choice with a begun set.
- Where only some begun sets need to yield, the later alternative does, then the one of smaller pieces, and
  then the later need. Pieces that are given up go to another begun set before any need that's smaller
  than that whole set.
- The pieces of a set may come from different households. Part of a set stays held until the elder releases
  it or its household declines. A piece counts only toward the choice that it was asked for, so to use it
  for another, the elder releases it and asks again.

### Turns and standings
- A choice's place in a proposal goes by the worth of one piece, however many make its set. Where dates and
  worths are the same, the larger size comes first, and then the elder's order.
- The households that a proposal has named count as asked together. The standing that it shows for each is
  the saved one, without the proposal's own pieces.
- Asks that are sent together are made at one moment, and all or none succeed. Each counts as having
  asked, however it ends.
- Recent gifts are the pieces promised, received or recorded for occasions that are to come, or were
  held in the last 730 days. Each piece counts as one gift. A recorded gift meets no need.

### Offers and asks
- An offer has one travel time for every occasion, so a household should give its longest, or decline an
  ask from too far away. Neither `ready_on` nor `travel_days` can be changed to null.
- An item is held from when it's asked for until the ask lapses or ends, and can't be withdrawn meanwhile.
  Nor can a need or an alternative be removed while an item is awaited, promised or received for it.
- A lapsed ask is still `asked`, with `is_too_late` true, and its `arrives_on` follows its offer. It's released
  when its item is asked for again or withdrawn, when its own need's date changes, or when its own need or
  choice is removed. No other change to an occasion or its needs releases it, short of canceling.
- A promise counts until it's declined or released, even if the item is overdue. Once its need's date has
  passed, every change to its timing is refused. A promise that's taken back stays `declined`.
- The elder in charge may receive an unanswered ask even if its need has been met or its date has passed.
  Receiving is final, removes the offer, and changes no other ask.
- An ask that has ended keeps the day of arrival that was last worked out: when it was asked for, when it was
  promised, or when its offer was changed before it ended.
- Canceling an occasion is final, and releases all that hasn't been received.

### Who sees what
- The whole family sees how many pieces are promised and awaited for each choice, but not from whom.
- Elders are trusted with what large needs would show them. Any elder who lists enough needs, or spares
  households, can find every free offer. An offer's id is random, and knowing it is taken for having been
  shown it. The elder has the last word on turns, and may ask for any suitable free item that was shown.
- Elders are also trusted with what they can work out. They can tell that an item they were once shown
  is no longer free. Their lapsed ask turns to released when another elder asks for its item, and an
  ended ask loses its `offer_id` when the item is withdrawn or given. With alternatives, an offer that
  isn't proposed can change which mix is. By watching `recent_worth`, or changing a worth, they can work
  out the kinds and sizes that a household has promised or given to other elders' occasions, which is
  part of its standing.
- The keeper sees no offers or asks, but can replace any account's token, and so could act as its owner.
  ADMIN_TOKEN itself ends only when that setting is changed.

### Older databases
- A need moves with its occasion if it was on that day when the database was upgraded.
- Two spellings of one kind stay two kinds, and each is found by its exact spelling.
- Every earlier decline bars its item from that occasion for good.

### The largest values
- A household can have 200 offers, an occasion 100 needs, and a need 4 alternatives. One request can make
  2,000 asks. A name can have 100 characters.
- A quantity can be 1,000, a set 100 pieces, a size 100,000, and a journey 365 days. A worth is from 1 to
  10,000, and a fair share from 1 to 1,000,000,000. All are whole numbers.
