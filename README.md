# Gathering Mats and Barkcloth

An HTTP service, on Postgres, that matches what a Tongan family's households can offer to what a
ceremony calls for. The elder in charge lists what's needed and which alternatives are fitting.
Households privately record their offers. The service proposes whom to ask, remembering who was asked
last and who has given, and shows what's still lacking. NOTES.md has the rules, and the open questions.

## Running it
Build it with `stet build`. It needs Postgres 14 or later, and creates its own tables.

    export ADMIN_TOKEN=$(openssl rand -hex 16)
    DATABASE_URL=postgres://localhost/koloa tmp/main

Or, to try it on a development database, `kit/bin/with-database tmp/main`. It listens on
127.0.0.1:8080, unless HOST and PORT say otherwise. If it's called by a domain name, list that in HOSTS.

## A wedding
ADMIN_TOKEN belongs to the *keeper*, who adds an account for each *elder* and each *household*.

```sh
api() { token=$1 path=$2; shift 2; curl -s "127.0.0.1:8080$path" -H "Authorization: Bearer $token" "$@"; echo; }
account() {
  id=$(api $ADMIN_TOKEN /accounts --json "{\"name\":\"$1\",\"role\":\"$2\"}" | tr -dc 0-9)
  api $ADMIN_TOKEN /accounts/$id/token -X POST | cut -d'"' -f4
}
mele=$(account Mele elder) fifita=$(account Fifita household) tupou=$(account Tupou household)

# Mele needs two ngatu of 50 langanga, and lets a pair of 25 stand in for one.
api $mele /kinds --json '{"name":"ngatu","unit":"langanga"}'
api $mele /occasions --json '{"name":"Wedding","place":"Nukuʻalofa","held_on":"2030-06-15"}'
api $mele /occasions/1/needs --json '{"wanted":{"kind":"ngatu","size":50},"quantity":2,
  "needed_by":"2030-06-10","alternatives":[{"kind":"ngatu","size":25,"pieces":2}]}'

api $fifita /offers --json '{"kind":"ngatu","size":25,"travel_days":14}'
api $tupou /offers --json '{"kind":"ngatu","size":30,"ready_on":"2030-05-01","travel_days":2}'

# The proposal names both households, and says that one ngatu would still be lacking.
api $mele /occasions/1/proposal
api $mele /occasions/1/proposal | api $mele /occasions/1/asks --json @-

api $fifita /asks/1/promise -X POST
api $tupou /asks/2/promise -X POST
api $tupou /occasions/1/needs    # "lacking":1
```

## Routes
`…` stands for `/occasions/:occasion`. A field with `?` is optional.

| Who | Route | Body, or what it does |
|-|-|-|
| Keeper | `GET`, `POST /accounts` | `name`, and `role`: `household`, `elder` or `keeper` |
| | `POST /accounts/:id/token` | Makes a new token, and ends the last |
| All signed in | `GET /kinds`, `/occasions`, `…` | |
| | `GET …/needs` | Each need, with what's `lacking` and what's `left_to_ask` |
| Any elder | `POST /kinds` | `name`, and the `unit` of its sizes |
| | `POST /occasions` | `name`, `place`, `held_on`. They're then in charge of it |
| | `GET /households` | Each one's `last_asked` and `recent_gifts` |
| Elder in charge | `PATCH …`, `POST …/cancel` | Changes its name, place or day, or cancels it |
| | `POST …/needs` | `wanted: {kind, size}`, `quantity?`, `needed_by?`, `alternatives?` |
| | `PATCH`, `DELETE …/needs/:id` | `quantity?`, `needed_by?` |
| | `POST …/needs/:id/alternatives` | `kind`, `size`, `pieces?`: that many, each of at least that size, stand in for one |
| | `DELETE …/needs/:id/alternatives/:choice` | |
| | `GET …/proposal` | Whom to ask, and what's `still_lacking`. `?spare=4&spare=9` leaves those households out |
| | `GET`, `POST …/asks` | `asks: [{offer_id, choice_id}]`: a proposal, or any part of one |
| | `POST …/asks/:id/receive`, `/release` | The item has come, or is no longer wanted |
| | `GET`, `POST …/gifts`, `DELETE …/gifts/:id` | `household_id`, `kind`, `size` of a gift that wasn't asked for here |
| Household | `GET`, `POST /offers`, `DELETE /offers/:id` | `kind`, `size`, `travel_days`, `ready_on?` of one item |
| | `GET /asks`, `POST /asks/:id/promise`, `/decline` | |

A list has `items`, and if there are more, a `next` to send as `?after=`. An error has an `error`, and
often a `code`. A write can be retried safely under an `Idempotency-Key` header.

## What's proved, and what's tested
The proofs are about src/matching/, for whatever needs, offers and standings it's given:
- Each proposed item is of a kind and size that the elder listed, and can arrive in time. No item is
  in a proposal twice.
- An ask for a free item is accepted exactly when the item fits, can arrive in time, and the need isn't
  covered. A promise for an open ask is accepted exactly when it can still arrive and something is lacking.
- Of the offers considered for a piece, the first in turn is from the household asked least recently, and
  then from the one that has given least. A household is passed over only if its piece is the larger.
- What's lacking is the quantity less the whole sets promised. Asking never lessens it.
- An ask that has ended never starts again, and only a promised item is received.

The database itself refuses an item that's held for two occasions, an ask that's too small or of the
wrong kind, and a promise that's later than its need.

Only tested:
- That a proposal considers every suitable offer, passes over one only when another need depends on it,
  asks for whole sets and no more than is needed, and leaves nothing lacking that the remaining offers
  could supply. With no alternatives it covers as much as any proposal could. With them it may miss a
  better mix that takes several exchanges at once.
- Everything between the routes and the database: who may see and do what, which offers are free, when
  an ask lapses, and the counts of promises and gifts. Races are tested too, also across two servers.
- Size: 20,000 offers against 100 needs take about two seconds to match.
