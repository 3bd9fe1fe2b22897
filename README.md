# Gathering Mats and Barkcloth

A Tongan family gathers fine mats, barkcloth and food for a wedding or a funeral, often from households in
several countries. This HTTP service helps the elder in charge decide whom to ask. The elder lists what's
needed and which alternatives are fitting, and households record what they can offer. The service proposes
whom to ask, remembering who was asked last and what each has given, and shows what's still lacking. It keeps
its data in Postgres. NOTES.md has the rules that this page leaves out.

**If you're a household,** your offers are hidden from other households, but any elder can find the ones
that are free, and you won't be told. An offer is free unless it's being held for an occasion.
Every elder also sees the total worth of your recent gifts, as you do at `GET /standing`.

**If you're an elder, set each kind's worth first.** Every kind is worth 1 a unit until you do, so a kilo of
yams counts as much as a *langanga* of barkcloth, which is one of the sections that its length is counted in.

## Try it: a wedding
You need Stet, Postgres 14 or later, curl 7.82 or later, and openssl. Run all of this page's examples in one
shell, in this folder, with no DATABASE_URL set. The first builds the server, starts it on a development database,
and waits until it's ready. The examples need that database to be empty, as it is the first time. To go through
them again, stop the server and remove the folder that's named at the top of server.log.

```sh
export ADMIN_TOKEN=$(openssl rand -hex 16)
stet run > server.log 2>&1 &
server=$!
while kill -0 $server && ! curl -sf -o /dev/null 127.0.0.1:8080/healthz; do sleep 1; done
```

ADMIN_TOKEN belongs to the *keeper*, who adds an account for each *elder* and each *household*.

```sh
api() { token=$1 route=$2; shift 2; curl -s "127.0.0.1:8080$route" -H "Authorization: Bearer $token" "$@"; echo; }
account() {
  id=$(api $ADMIN_TOKEN /accounts --json "{\"name\":\"$1\",\"role\":\"$2\"}" | tr -dc 0-9)
  api $ADMIN_TOKEN /accounts/$id/token -X POST | cut -d'"' -f4
}
mele=$(account Mele elder) fifita=$(account Fifita household) tupou=$(account Tupou household)
```

Mele lists the kinds of gift, with their worths. *Ngatu* is decorated barkcloth, and a *kie* is a fine woven mat.
Her wedding needs two *launima*, which are ngatu of 50 langanga, and she lets a pair of 25 stand in for one.

```sh
api $mele /kinds --json '{"name":"ngatu","unit":"langanga","worth":10}'
api $mele /kinds --json '{"name":"kie","unit":"feet","worth":5}'
api $mele /occasions --json '{"name":"Wedding","place":"Nukuʻalofa","held_on":"2030-06-15"}'
api $mele /occasions/1/needs --json '{"wanted":{"kind":"ngatu","size":50},"quantity":2,
  "needed_by":"2030-06-10","alternatives":[{"kind":"ngatu","size":25,"pieces":2}]}'
```

Each household offers a smaller ngatu. The proposal names them both, and says that one launima would still be
lacking. Mele sends it back to ask them, they both promise, and she receives Fifita's gift when it comes.

```sh
api $fifita /offers --json '{"kind":"ngatu","size":25,"travel_days":14}'
api $tupou /offers --json '{"kind":"ngatu","size":30,"ready_on":"2030-05-01","travel_days":2}'

api $mele /occasions/1/proposal
api $mele /occasions/1/proposal | api $mele /occasions/1/asks --json @-    # "asked":2

api $fifita /asks/1/promise -X POST
api $tupou /asks/2/promise -X POST
api $tupou /occasions/1/needs    # "lacking":1

api $mele /occasions/1/asks/1/receive -X POST
api $fifita /asks    # "status":"received"
```

### Worths and a fair share
A piece is worth its own size times its kind's `worth`. Worths are the whole family's, and a change revalues
earlier gifts too. An occasion's `fair_share` is the most that its elder would like any household to have given
lately. Each piece in turn then goes to the offer that's least over it. A share refuses nothing, and leaves
nothing more lacking.

```sh
api $fifita /standing    # "recent_worth":250

api $mele /occasions/1 -X PATCH --json '{"fair_share":300}'
api $mele /occasions/1/needs --json '{"wanted":{"kind":"kie","size":20}}'
api $fifita /offers --json '{"kind":"kie","size":20,"travel_days":14}'
api $mele /occasions/1/proposal    # "over_share":50
```

Sending `{"fair_share":null}` removes the share.

### Changing when an item can come
Until its item is received, a household can change an offer's `ready_on`, its `travel_days` or both. An
unanswered or promised ask then shows the new `arrives_on`. The journey is counted from today, or from
when the item is ready if that's later. So **for an item that's already on its way, `travel_days` is the
days that are left.** Sending only the values that the offer already has changes nothing.

Here Tupou's promised ngatu will be finished later, and go by sea.

```sh
ngatu=$(api $tupou /offers | cut -d'"' -f6)
api $tupou /offers/$ngatu -X PATCH --json '{"ready_on":"2030-05-20","travel_days":14}'
api $tupou /asks    # "arrives_on":"2030-06-03"

api $tupou /offers/$ngatu -X PATCH --json '{"travel_days":30}'    # "code":"too_late"
```

- A promised item can't be delayed past the day that it's needed, and such a change gets 409. Decline first,
  or ask the elder to release it or make the date later.
- You can take back a promise, by declining, until the item is received. That *bars* the item from being
  proposed or asked for, for that occasion, until you next change its timing. If you decline without having
  promised, the offer is barred from that occasion for good.
- An ask *lapses* if it's still unanswered when its item could no longer arrive in time, whether days have
  passed or a date or the offer has changed. The item is then free, and the elder no longer *awaits* it. A
  lapsed ask stays lapsed, even if a change puts its item in time again. It can't be promised, but the elder
  can receive the item, or ask afresh.

When you've finished, stop the server.

```sh
kill $server
```

## Running it for a family
`stet build` writes the program to tmp/main. Start it with an ADMIN_TOKEN of at least 16 bytes, and with
DATABASE_URL naming a Postgres database, such as `postgres://localhost/koloa`. It creates its own tables.
To run that build on a development database instead, use `kit/bin/with-database tmp/main`.

It listens on 127.0.0.1:8080, unless HOST and PORT say otherwise. If it's called by a domain name, list that
in HOSTS. To upgrade, stop the older copies first.

## Routes
`…` stands for `/occasions/:occasion`. A field with `?` is optional.

| Who | Route | Body, or what it does |
|-|-|-|
| Keeper | `GET`, `POST /accounts` | `name`, and `role`: `household`, `elder` or `keeper` |
| | `POST /accounts/:id/token` | Makes a new token, and ends the last |
| All signed in | `GET /kinds`, `/occasions`, `…` | |
| | `GET …/needs` | Each need, with what's `lacking` and what's `left_to_ask` |
| Any elder | `POST /kinds` | `name`, the `unit` of its sizes, and the `worth?` of one unit |
| | `PATCH /kinds/:id` | `worth` |
| | `POST /occasions` | `name`, `place`, `held_on`, `fair_share?`. They're then in charge of it |
| | `GET /households` | Each one's `last_asked`, `recent_gifts` and `recent_worth` |
| Elder in charge | `PATCH …`, `POST …/cancel` | Changes its name, place, day or fair share, or cancels it |
| | `POST …/needs` | `wanted: {kind, size}`, `quantity?`, `needed_by?`, `alternatives?` |
| | `PATCH`, `DELETE …/needs/:id` | `quantity?`, `needed_by?` |
| | `POST …/needs/:id/alternatives` | `kind`, `size`, `pieces?`: that many, each of at least that size, stand in for one |
| | `DELETE …/needs/:id/alternatives/:choice` | |
| | `GET …/proposal` | Whom to ask, each with its `over_share`, and what's `still_lacking`. `?spare=4&spare=9` leaves those households out |
| | `GET`, `POST …/asks` | `asks: [{offer_id, choice_id}]`: a proposal, or any part of one |
| | `POST …/asks/:id/receive`, `/release` | The item has come, with or without an answer, or is no longer wanted |
| | `GET`, `POST …/gifts`, `DELETE …/gifts/:id` | `household_id`, `kind`, `size` of a gift that wasn't asked for here |
| Household | `GET`, `POST /offers`, `DELETE /offers/:id` | `kind`, `size`, `travel_days`, `ready_on?` of one item |
| | `PATCH /offers/:id` | `ready_on?`, `travel_days?` |
| | `GET /asks`, `POST /asks/:id/promise`, `/decline` | |
| | `GET /standing` | Its own entry from `GET /households` |

A list has `items`, and if there are more, a `next` to send as `?after=`. An error has an `error`, and
often a `code`. A write can be retried safely under an `Idempotency-Key` header.

## Limits
A household should know of these.
- **A late promise goes on counting.** A change that would make it late is refused, and the same
  `travel_days` again isn't a change, so the elder still sees the old day. Tell the elder, or decline and
  then change the offer.
- **The days that are left become the journey to every occasion.** If your ask is released or declined, set
  `travel_days` back to the whole journey.
- **The days that are left don't count down until you promise,** so the ask can lapse while the item is on
  its way. Promise on the day that you set them. If it has lapsed, the elder can still receive it.
- **Any change starts the journey again,** so an earlier `ready_on` can make the arrival later. Once the item
  has set out, send the days that are left as `travel_days` with every change.

An elder should know of these. A need's *choices* are the thing itself and its alternatives. A *set* is the piece
or pieces of one choice that count as one of the need, and it's *begun* if only some of its pieces are promised,
received or awaited. A proposal's *mix* is how many sets it takes of each choice. The elder can post any part of
a proposal, and give an offer the `choice_id` of any choice that it fits.
- **Something can be called lacking that could be had.** The search stops at 20,000 mixes for each group of
  needs that are *linked*, by having a kind in common directly or through other needs. Three needs can be
  enough, if they have several alternatives and a set of many pieces. Ask for the proposed pieces that would
  make the lacking set, under its `choice_id`, and get the proposal again.
- **Two needs can each get a less fitting piece than they would by swapping.** Before you post, give each piece
  the `choice_id` of the choice that it fits in the other need. `GET …/needs` shows those ids.
- **With two begun sets, one can be left unfinished while the piece that would finish it is left over.**
  Post just the asks for the other need, and get the proposal again. Or release the pieces that are held.
- **A household can be put over the share when nobody need be,** since it goes piece by piece. Use `?spare=`
  to see who else could give, and post some asks from each proposal.
- **A slip in a date can end the unanswered asks.** A past year is accepted, so they lapse, and correcting it
  releases them. They still count as those households' turns. Check a date before you send it, or ask for
  the same items again, by the `offer_id`s in `GET …/asks`.
- **A misspelled `spare` is ignored,** as in `?spares=4` or `?spare[]=4`. Write `?spare=4`.
- **`?spare=` ignores an unknown household.** Check the names in the proposal.
- **A canceled occasion's needs still show as lacking.** Check the occasion's `is_canceled`.
- **A doubled space makes a new kind,** as between the words of "kie tonga". Look at `GET /kinds` before you add one.

## What's proved, and what's tested
The proofs are about the decisions, for whatever needs, offers, standings, worths, share and date
they're given. An item is *in time* if it would arrive on or before its need's date, setting out today or when
it's ready, whichever is later. That's judged at each decision, so a promise still counts if its item later
falls overdue.

These are proved of every proposal:
- Each item is of a kind that the elder listed, is at least the listed size, and is in time. None is
  there twice.
- It asks only for pieces that make sets whole, and for no more sets than are needed beyond what's
  promised or awaited.
- If it leaves a need short, no whole set for that need could be added to its mix, even by trading its
  offers around. A different mix might still meet that need.
- No begun set takes an offer that would be the thing itself for a need that's left short, if that need
  is at least as large as the whole set: its number of pieces times their listed size.
- Worths, shares and standings change neither the mix nor what's lacking.
- The pieces are listed by their need's date, soonest first. Within a date, the choice whose listed size
  is worth most comes first.
- Each piece in turn goes to the offer that's least over the share. Ties go to the household asked least
  recently, then the least worth given, the fewest gifts and the smaller piece, counting the proposal's
  own earlier pieces. An offer is passed over only if taking it would leave no way to provide the rest
  of the proposal.
- A household that it has already named counts as asked more recently than any that it hasn't, whenever
  they were really asked.
- Each `over_share` is how far that piece would put its household over the share, or else 0. It counts
  the household's *load*: its recent gifts, what this occasion awaits from it, and its earlier pieces in
  the proposal.
- `still_lacking` has just the needs that would be short if everyone asked or proposed agreed, and by how
  many. Each entry has the kind and size of the thing itself, and its own need's date.

These are proved of asks and promises:
- If an item is free and no decline bars it from this occasion, it can be asked for exactly when it
  fits, it's in time, and its need has something left to ask.
- An unanswered ask can be promised exactly when it hasn't lapsed, its item is in time and its need still
  lacks something. The promise names the first day that the item could arrive.
- What's lacking is the quantity less the whole sets promised or received, and asking never lessens it.
  What's left to ask counts the awaited pieces too.
- No answer starts an ended ask again. An ask's status lets it be received exactly when it's unanswered
  or promised.

These are proved of a new `ready_on` or `travel_days`, for an item whose ask is unanswered or promised:
- The change is refused exactly when the item is promised and wouldn't be in time.
- Otherwise the ask gets a new day of arrival, counted as if the item hadn't yet set out.

The proofs stop at the SQL and the replies: reading those facts, saving a decision and showing it aren't
proved. Nor is it proved that the matching always finishes with an answer.

The database checks these at every commit, whichever route made it:
- An item is held for only one occasion, and an ask that has ended stays ended.
- An ask that was found to have lapsed when its offer changed is never awaited or promised.
- An ask has its offer's household, kind and size, and those never change in an offer.
- An ask is for a choice of its own occasion, and is of that choice's kind and at least its size.
- The day of arrival on a new ask or a promise is no later than its need, and no need is later than its
  occasion. It doesn't check that this day allows for the journey.

The rest is only tested:
- Which mix a proposal takes, and so which need goes short, is tested on examples and generated families.
  No alternative is begun while the thing itself is left over, and no set takes pieces that would by
  themselves be a more fitting gift. With no alternatives, a proposal covers as much as any could. With them
  it can miss a better mix (see Limits).
- A begun set keeps its place when no need as large is short of the same offer.
- Needs that aren't linked don't change each other's mix.
- Pieces whose dates and listed worths are the same come in the order that NOTES.md gives.
- The decisions are given the right facts: which offers are free or barred, the counts of promised and awaited
  pieces, the standings, and which gifts and asks make up a load.
- An unanswered ask shows the right day of arrival, lapses and is released when it should be, and is never
  awaited again once it has lapsed.
- A need moves with its occasion unless it has a date of its own.
- A share or a worth refuses nothing and alters no ask.
- Changing an offer finds its ask, ends none, and alters no standing and no ended ask. Sending the same values
  changes nothing.
- Each caller sees and does only what they may. Every route is tried as another household, another elder and
  the keeper, who must be sent the same replies when offers or asks that they may not see are changed. NOTES.md
  says what an elder can still work out.
- The rules hold when callers race, also across two servers.
- The largest occasions work. Matching 20,000 offers against 100 needs takes 3 to 10 seconds, depending on the
  machine, as do 50 groups that each use up their search. Timed by hand, the most that we saw was 11 seconds,
  with 400 begun sets of one kind. Promises slow down as an occasion grows: 100 at once took 2 seconds among
  2,000 asks, and 22 among 18,000.

Generated histories of asks, answers, changed offers, dates, worths and shares, and passing days go
through the routes, and are compared with a plain model after each step. Recorded gifts, the 730 days for
which a gift is recent, and sparing a household are tested only by examples.

To check all of this yourself, run `stet prove --thorough`, and then `stet test --thorough --scripts`.
