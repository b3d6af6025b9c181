# Every Ballot Paper Accounted For

At a Mexican polling booth, several elections are held at once, and the citizen officials have to
account for every ballot paper before they go home. This HTTP service checks their figures. If those
don't balance, it suggests innocent explanations, and says which pile to recount first. Observers can
read all that the officials enter. It keeps only paper totals, in Postgres, and never a voter or a choice.

## How it works

A **site** is a polling place, such as a school. It has one or more **booths**, and each booth has a
ballot box for each election. For each election, the officials count four **piles**, whose counts are
its **totals**:

| Total | What it counts |
|-|-|
| `received` | The blank papers that were delivered to the booth |
| `handed_out` | The papers that voters took to a box |
| `canceled` | The papers that nobody took to a box, whether unused, or spoiled and handed back |
| `found` | The papers in the box, including null votes |

Each election has to meet two **balances** by itself. A **gap** is how far one of them is off.

    received = handed_out + canceled        handed_out = found

- A **revision** is one entry of all of a booth's totals. It also says whether each box is **sorted**,
  which means that any papers of other elections have been taken out, and counted where they belong.
  One official enters a revision, and a second **confirms** it. It's never changed, so a correction
  is a new revision.
- An **explanation** is one slip that would close a gap exactly. It may be papers dropped in a
  neighboring box, two totals written in each other's places, or two swapped digits in one total.
- A **recount** is an official's new count of one pile. It's kept beside the totals, and changes none
  of them. The pile is **settled** if its latest recount equals its total, and **disputed** if they
  differ. A revision that changes what was counted ends the recount, and it takes another to settle
  the pile.
- A **closure** signs off a revision with its gap, once recounts have shown that the gap is real.

The officials can go home when their booth's **report** says `accounted_for` or `closed_with_gap`.

## An evening at one booth

You need Stet, Postgres 14 or later, and curl 7.82 or later. In sh or bash, this starts the service
on a new development database, with its log in server.log, and waits for it:

```sh
stet build
export ADMIN_TOKEN=$(openssl rand -hex 16)
DATA=$(mktemp -d) kit/bin/with-database tmp/main 2> server.log &
until curl -s -o /dev/null 127.0.0.1:8080/healthz; do sleep 1; done
```

The admin sets up a booth, and gives a token to each of its officials, Ana and Beto. Ana enters the
totals before the boxes are sorted, and reads the main lines of the report:

```sh
call() { curl -s "127.0.0.1:8080$2" -H "Authorization: Bearer $1" ${3:+--json "$3"}; echo; }
token() { call $ADMIN_TOKEN /accounts/$1/token '{}' | cut -d '"' -f 4; }
report() {
  call $ANA /booths/1/report | grep -oE '"(status|next_step|message)":"[^"]*"|"recount_first":\{[^}]*\}'
}

call $ADMIN_TOKEN /sites '{"name": "Escuela Juárez"}'
call $ADMIN_TOKEN /booths '{"site_id": 1, "name": "Básica", "elections": ["president", "senate"]}'
call $ADMIN_TOKEN /accounts '{"name": "Ana", "role": "official", "booth_id": 1}'
call $ADMIN_TOKEN /accounts '{"name": "Beto", "role": "official", "booth_id": 1}'
ANA=$(token 2) BETO=$(token 3)

call $ANA /booths/1/revisions '{"replaces": 0, "tallies": [
  {"election": "president", "is_sorted": false,
   "totals": {"received": 750, "handed_out": 412, "canceled": 338, "found": 410}},
  {"election": "senate", "is_sorted": false,
   "totals": {"received": 750, "handed_out": 412, "canceled": 338, "found": 414}}]}'
report
```

Each call prints what it saved, and then the report says:

```text
"status":"mismatch"
"next_step":"sort"
"recount_first":{"election":"senate","pile":"found"}
"message":"2 papers for president from Básica may have been dropped in the senate box of Básica."
```

They sort the boxes, and find the two papers. Ana enters the new totals, and Beto confirms them:

```sh
call $ANA /booths/1/revisions '{"replaces": 1, "tallies": [
  {"election": "president", "is_sorted": true,
   "totals": {"received": 750, "handed_out": 412, "canceled": 338, "found": 412}},
  {"election": "senate", "is_sorted": true,
   "totals": {"received": 750, "handed_out": 412, "canceled": 338, "found": 412}}]}'
call $BETO /booths/1/revisions/2/confirmation '{}'
report
```

The report now tells them that they can go home:

```text
"status":"accounted_for"
```

Say instead that a paper for president is really gone. Ana enters that, they recount both piles of the
balance that's off, and Beto confirms the revision and closes it:

```sh
call $ANA /booths/1/revisions '{"replaces": 2, "tallies": [
  {"election": "president", "is_sorted": true,
   "totals": {"received": 750, "handed_out": 412, "canceled": 338, "found": 411}},
  {"election": "senate", "is_sorted": true,
   "totals": {"received": 750, "handed_out": 412, "canceled": 338, "found": 412}}]}'
call $ANA /booths/1/revisions/3/recounts '{"election": "president", "pile": "found", "count": 411}'
call $BETO /booths/1/revisions/3/recounts '{"election": "president", "pile": "handed_out", "count": 412}'
call $BETO /booths/1/revisions/3/confirmation '{}'
call $BETO /booths/1/revisions/3/closure '{}'
report
call $ANA /sites/1/overview
```

They can go home then too, and the site's **overview** shows everyone that one paper is missing:

```text
"status":"closed_with_gap"
{"site":{"id":1,"name":"Escuela Juárez"},"missing":1,"extra":0,"booths":[{"id":1,"name":"Básica","revision":3,"status":"closed_with_gap","next_step":null,"missing":1,"extra":0}]}
```

Stop the service with `kill $!`.

## Routes

| Route | Who | What for |
|-|-|-|
| `POST /sites`, `POST /booths` | Staff | A polling place on one election day, and its booths |
| `POST /accounts`, `GET /accounts` | Staff | An `official` of one booth, an `observer`, or more `staff` |
| `POST /accounts/:id/token` | Staff | A new token, which ends the last one. The admin (account 1) can't be issued one |
| `POST /booths/:id/revisions` | Its officials | All of a booth's totals. `replaces` is its latest revision, or 0 |
| `POST /booths/:id/revisions/:number/confirmation` | Its other officials | Confirming the latest revision as it was entered. The body is empty, or `{}` |
| `POST /booths/:id/revisions/:number/recounts` | Its officials | An `election`, a `pile` and its `count`, on the latest revision, unless that's closed |
| `POST /booths/:id/revisions/:number/closure` | Its other officials | Closing the latest revision with its gap, once `next_step` is `close`. The body is empty, or `{}` |
| `GET /booths/:id/report` | Any account | The status, the next step, what to recount, the `settled` and `disputed` piles, the explanations and the latest revision |
| `GET /sites/:id/overview` | Any account | Each booth's latest `revision`, `status`, `next_step`, `missing` and `extra`, and the site's sums of those last two |
| `GET /booths/:id/recounts` | Any account | Every recount, oldest first, and who counted it when |
| `GET /booths/:id/revisions`, `…/:number` | Any account | Each revision, its gaps, and who `entered`, `confirmed` and `closed` it when |
| `GET /me`, `/sites`, `/booths?site_id=`, `/booths/:id` | Any account | Finding a booth |
| `GET /healthz` | Anyone | Whether this copy takes requests. It stays 200 while the database is down, and the rest get 503 |

A list has `items`, and if there are more, a `next` to pass as `?after=`. To retry a write safely, send
it with the same `Idempotency-Key` header. NOTES.md has the limits on sizes, and the finer rules.

## Reading a report or an overview

A booth's `status` is the first of these that applies to its latest revision:

| Status | What it means |
|-|-|
| `closed_with_gap` | The revision was closed with its gap. |
| `awaiting_totals` | There's no revision yet, or an election is blank. |
| `mismatch` | An election doesn't balance. |
| `disputed` | A pile is disputed. |
| `awaiting_sorting` | A box isn't sorted. |
| `awaiting_confirmation` | No second official has confirmed the revision. |
| `accounted_for` | Nothing is left to do. |

- An election is **blank** while its four totals are all 0 and its `received` isn't settled. So a booth
  that really got no papers recounts `received` as 0. Nothing else checks how many papers a booth
  should have received. A blank election doesn't hold back advice, explanations or `missing` and `extra`.
- `next_step` is null unless the status is `mismatch`. Then it's the first of these that applies: `sort`
  a box, `resolve` a disputed pile, `recount` a pile that isn't settled and is in a balance that's off,
  `confirm`, `close`.
- The **advice** is `recount_first`, and then the piles in `recount_next`.
- `stock_gap` and `box_gap` are the gaps in the first and second balances. They're negative if papers
  are missing, and positive if there are too many.
- An overview has all of a site's booths, in the order that they were set up, with no pages. `missing`
  is the papers received that are neither canceled nor found, and `extra` is those canceled or found
  beyond the papers received. Each election is counted by itself, so a booth can have both. A booth
  that has entered nothing has null for those and for `revision`, and adds nothing to the site's sums.
- The overview of 100 booths of 20 elections, with one revision each, takes about 0.04 s. Long histories
  cost more: up to 0.15 s for each booth that has 1,000 revisions since all 80 of its piles were
  recounted, as in that booth's own report.

## Running it in production

Build it with `stet release`. Set `DATABASE_URL`, `ADMIN_TOKEN`, `HOST` and `PORT`, and list the
server's names in `HOSTS`.

**To upgrade, stop every server of the older build before you start the new one.** An older build can
keep running on the new database, but it goes by its older rules, and so may give a wrong status.

## Backing up and restoring

Back up at any time. The servers can keep running:

```sh
pg_dump --format=custom --file=ballots.dump "$DATABASE_URL"
```

A backup has the tokens of its day, including any that have been replaced since. So restore it by
these steps, whichever build it's from:

1. Stop every server.
2. Create a new, empty database that the service's role owns, as with `createdb --owner=ROLE NAME`.
   Set `DATABASE_URL` to it, both here and for the servers.
3. Load the backup and end its tokens. That's one transaction, so if it fails, nothing is restored.

   ```sh
   pg_restore --no-owner --no-privileges --file=ballots.sql ballots.dump &&
     psql --no-psqlrc --single-transaction --set=ON_ERROR_STOP=1 --file=ballots.sql \
       --command='reset search_path' --command='update account set token_hash = null' "$DATABASE_URL" &&
     rm ballots.sql
   ```
4. Start the servers. Every token but `ADMIN_TOKEN` now gets 401, and all else reads as it did at the
   backup.
5. As the admin, issue new tokens by `POST /accounts/:id/token`. `GET /accounts` doesn't say who had
   been shut out, so issue one only to those who should still have it.

**A restore without these steps brings old tokens back,** since the service can't tell it from a
restart. After any other kind, such as from a snapshot, run that `update` before a server starts.
A restart or an upgrade ends no token.

## What's proved, and what's only tested

The proofs cover what's worked out from totals and recounts once they're loaded. Loading the right
ones, telling which recounts a revision has ended, and writing the reply are only tested. No proof says
that a request succeeds. The database's rules are checked at every write, and aren't proved.

### The promises in SPEC.md

1. **Papers for different elections never offset each other.** It's proved that a booth is
   `accounted_for` only if each election balances by itself, and that a sorted box's extra papers never
   explain another election's missing ones.
2. **An explanation is offered only if it would close the gap exactly.** It's proved that each is one
   slip that involves the booth's own box, and that every box it touches would then balance. Its
   wording is only tested.
3. **An explanation never changes a count.** It's proved that a report shows the totals that it was
   given. The compiler checks that reports and overviews only read.
4. **Officials are told which pile to recount first.** It's proved that one is named exactly while a
   balance that's off has a pile that isn't settled. That pile isn't settled, and its election doesn't
   balance at this booth.
5. **A second official confirms the totals.** The database checks that two different officials of the
   booth enter and confirm a revision, and that only the latest is confirmed, once.
6. **Observers can read every revision.** The database refuses to change or delete a revision,
   confirmation, recount or closure. Reading them all back is only tested.
7. **No voter or choice is recorded.** This is only tested, by listing every column, and by searching
   the tables and the log for a name that was sent. The compiler limits which handlers can save
   anything, and keeps them all from the log.

### Also proved

- The status, the next step, the gaps, and the settled and disputed piles are as described above. So a
  booth is never `accounted_for`, or ready to close, with a blank election or a disputed pile.
- Every slip of the three kinds that fits is offered, except a swap that would alter a settled pile.
  A gap that has no explanation may still be innocent, as when there were two slips.
- The advice has just the piles that an explanation points to, and then the others in a balance that's
  off, less any that are settled. If none is settled, it starts with one of the first explanation's
  piles. If there's no explanation either, and one miscount could be all that's wrong with the election
  that's advised first, it starts with that pile (`canceled`, if it could be that or `received`).
- An overview gives the same status and next step as a report, and its `missing` and `extra` are right.

### Also checked by the database

- A booth's revisions are numbered with no hole, and each has exactly the booth's elections.
- A recount or a closure is by one of the booth's officials, on its latest revision, until that's closed.
- A closure is by a second official, and needs a confirmation, sorted boxes, no blank election, no
  dispute, and every pile settled in a balance that's off.
- A booth never changes, nor does anything of an account but its token. The admin has no stored token.

### Only tested

- Reports and overviews load the right rows. Generated evenings are compared with plain lists.
- An overview is of one moment, and that of a full site with short histories takes under a second.
- Explanations, advice and lists of piles are otherwise in the right order, with nothing twice.
- Each caller can use only their own routes, and a replaced token fails even a write that's arriving.
- An official's write with anything extra in its body is refused. NOTES.md's limits are kept.
- Races, retries and crashes lose or double nothing, and generated requests never get a 500.
- The evening and the restore above work as shown, and a restore ends every earlier token.

Staff are trusted. They issue the tokens, so nothing here can tell that two accounts are two people.
They also write the only free text, which is the names of sites, booths, elections and accounts.
