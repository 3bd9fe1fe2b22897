# Reviews

## 2027-01-08, at 274681f
One bug, which is minor: a proposal can use alternatives where that helps nobody.

Tried on the running server, with nothing else found:
- README.md's examples, strangers and the wrong roles, odd JSON, names, dates and pages, and retries.
- 12,000 small random occasions, each compared with every possible mix, and then posted back.
- 60 callers at once, promising, changing and receiving 600 items.
- A restart while busy, and an upgrade from the first version's database.
- 20,000 offers against 100 needs, arranged to be slow. No proposal took over 3 seconds.

Cases in which days pass went through the routes on a simulated clock.

### Bug: the thing itself goes to another need as its last resort, and both needs are worse off
Input: a wedding lists these two needs, in this order, with no dates. Each alternative is one piece.
1. Two kie of 20. Its alternatives are a fala of 20, and then a fihu of 20.
2. One ngatu of 50. Its alternatives are a fala of 20, and then a kie of 20.

Ana offers a kie of 20, Sela a fala of 20, and Lupe a fihu of 20. All are in time. Get the proposal.

Right: Ana's kie and Lupe's fihu for need 1, and Sela's fala for need 2. NOTES.md says that the thing
itself comes before an alternative, and alternatives in the elder's order, unless giving way lets another
need be met. Here it doesn't: these three asks, posted by hand, are accepted and leave nothing to ask.

The program: proposes the fala and the fihu for need 1, and the kie for need 2. So the need for kie gets
no kie, and the ngatu gets its second alternative instead of its first. With the needs listed the other
way round, it gives the right answer.

### For the owner to decide
These follow from README.md, NOTES.md or a ticket, but could hurt someone. Each was seen. In 1 to 5, a
ngatu is needed on 2030-06-15, and Ana is asked for hers, which is ready on the 1st with 7 days of travel.

1. **Good news can stop a gift from being received** (open question 2 in NOTES.md). Ana sends it without
   answering, and the ask lapses. On the 14th she sets `travel_days` to 1, as README.md tells her to. She
   gets 204, and the ask is released. On the 16th, receiving it gives `wrong_status`, and asking again
   gives `too_late`. The wedding still lacks a ngatu, and the one that she gave is proposed for another
   occasion. Had she said nothing, the elder could have received it.
2. **A late promise goes on counting** (open question 1). She promises. On the 10th she says that 7 days
   are left, which is too late. That's the value that it had, so she gets 204, though 6 gets `too_late`.
   Either way the elder still sees it arriving on the 8th, with nothing lacking.
3. **The days that are left become the journey to every occasion.** She promises, and on the 7th sets 1
   day left. The elder releases it. It's then proposed for a funeral on the 9th, wherever that is.
4. **The days that are left don't count down until she promises.** On the 8th she sets 5, and the ask
   shows the 13th. On the 11th it shows the 16th and has lapsed, and her promise gets `too_late`.
5. **An earlier `ready_on` can make the arrival later.** She promises for the 8th. On the 6th she corrects
   `ready_on` to 31 May. The journey starts again, and the ask shows the 13th.
6. **Three needs are enough to exhaust the search for a mix.** You accepted this limit when README.md
   said that it took many needs and few offers to spare. List two needs, each for five ngatu of 5, with a
   kie, a fala, a fihu or a taʻovala of 10 as alternatives. Then list a ngatu of 50, for which ten of 5 may
   stand in. Offer ten ngatu of 5, and 50 of each mat. The large ngatu is called lacking, though asking
   for ten kie and the ten small ngatu covers everything.
7. **A household can be put over the share when nobody need be.** The share is 500, ngatu is worth 10 and
   kie 5. A ngatu of 50 and a kie of 20 are needed. Ana offers both, Sela offers the ngatu, and neither
   has given or been asked. Ana is proposed for both, and is 100 over. Sela isn't asked.

## 2027-01-08, second review, at 339c178
Three more bugs, all in proposals. None loses data.

Tried on the running server, with nothing else found:
- 5,000 small random occasions, many with sets already begun, each compared with every possible mix.
- Ten hard kills while 12 callers wrote and retried under their keys. Nothing was lost or doubled.
- One occasion's ids under another's path, one key from two callers, and calls to a canceled occasion.
- Paging through odd kind names, macrons, and gifts from 729, 730 and 731 days ago.
- Over 5,000 households and occasions. There, 300 promises at once all succeeded in 13 seconds, and a
  proposal of 58,000 pieces from 60,000 offers took 27.

### Bug 1: listing food that nobody has offered makes a ngatu lacking
Input: list two needs, each for five ngatu of 5, with a kie, a fala or a fihu of 10 as alternatives. Then
list a ngatu of 50, for which ten of 5 may stand in. Offer ten ngatu of 5, and ten of each mat. The proposal
covers everything, with ten kie and the ten small ngatu. Now list three needs, each for a puaka of 10, with
no alternatives. Nobody offers any. Get the proposal again.

Right: the same asks, with only the puaka lacking, since they compete for nothing. NOTES.md says that a need
gives way "as far as a search of 20,000 mixes can find". Unlike item 6 above, these needs have only
9,408 mixes that keep the first two met.

The program: proposes no kie, and calls the ngatu of 50 lacking. With two puaka needs it's right, and so it
is if the three are of size 60.

### Bug 2: on a busy server, a proposal can put every piece on one household
Input: a wedding needs ten kie of 20, and Ana and Sela each offer ten. While 40 callers keep getting the
proposal, another elder asks Sela for 100 ufi for another occasion, one at a time.

Right: Ana and Sela in turn, five each. Each piece counts as asking its household (NOTES.md, and rule 4),
and that's the answer both before and after any of the other elder's asks.

The program: 108 of 5,214 proposals asked Ana for all ten, and posting one back was accepted. It takes
steady load: 20 callers gave 3 of 4,502, and neither 8 callers nor single bursts of 60 promises gave any.

### Bug 3: a begun set is left unfinished while the piece that would finish it is left over
Input: a wedding lists these two needs, with no dates.
1. A ngatu of 50, for which three of 20 may stand in. Ana has promised one of the three.
2. A kie of 20, for which two ngatu of 10 may stand in. Ana has promised one of the two.

Sela offers a ngatu of 50, Lupe a ngatu of 20, and Tupou a kie of 20. All are in time. Get the proposal.

Right: Sela's for need 1, and Lupe's for need 2. NOTES.md says that a begun set is finished first, unless a
more fitting choice of the same kind can be had, and a kie is another kind.

The program: proposes Sela's ngatu and Tupou's kie. Lupe's is left over, and Ana's promised piece for
need 2 stays held and counts for nothing. If only Sela's is asked for, the next proposal does name Lupe's.

### For the owner to decide
These go on from the list above. Each was seen.

8. **One small ask can cost a wedding its launima.** It needs a ngatu of 50, and a kie for which two ngatu
   of 5 may stand in. Ana and Lupe are asked for the pair. Lupe declines, and Ana hasn't answered. Sela
   then offers a ngatu of 50. It's proposed as the second ngatu of 5, and the launima is called lacking.
   "A set that's begun is finished first" outranks "the things themselves are served first".
9. **A slip in the year ends the unanswered asks.** Ana is asked. The elder moves the wedding to 2020-06-22,
   which is accepted, and at once corrects it to 2030-06-22. Ana's ask is released. It still counts as
   her turn, so Sela is now proposed, though Ana may be preparing hers.
10. **"Decline first" bars the item from that occasion.** Ana's promised ngatu is delayed, so she declines,
    as the refusal tells her to, and changes the offer. The elder puts the wedding off a month, so it's in
    time. Asking for it gives `not_on_offer`, and receiving it `wrong_status`. Nothing tells her to withdraw
    it and offer it afresh.
11. **A misspelled `spare` is ignored.** `?spares=4`, or `?spare[]=4` as some clients write a list, gives 200
    and still proposes that household.
