# Every Ballot Paper Accounted For

An HTTP service, on Postgres, that balances the ballot papers of polling booths. An official enters
four totals for each election, and a second official confirms them. The service tests two balances:

    received = handed_out + canceled        handed_out = found

If one is off, it says which pile to recount first, and suggests any of these that would close the
gap exactly: papers dropped in a neighboring box, two totals written in each other's places, or two
swapped digits. Officials record their recounts, and if those bear out the gap, they close the booth
with it. Observers can read every revision, recount and closure, and see a whole site at a glance.
NOTES.md says how the spec was read.

## Running it

    stet build
    export ADMIN_TOKEN=$(openssl rand -hex 16)
    kit/bin/with-database tmp/main &

That serves http://127.0.0.1:8080 on a development database, and needs Postgres 14 or later to be
installed. In production, build with `stet release`, and set `DATABASE_URL`, `ADMIN_TOKEN`, `HOST`,
`PORT` and `HOSTS` (the server's names). Once it's up, this sets up a booth and enters its totals:

```sh
call() { curl -s "127.0.0.1:8080$2" -H "Authorization: Bearer $1" ${3:+--json "$3"}; echo; }
token() { call $ADMIN_TOKEN /accounts/$1/token '{}' | cut -d '"' -f 4; }

call $ADMIN_TOKEN /sites '{"name": "Escuela Juárez"}'
call $ADMIN_TOKEN /booths '{"site_id": 1, "name": "Básica", "elections": ["president", "senate"]}'
call $ADMIN_TOKEN /accounts '{"name": "Ana", "role": "official", "booth_id": 1}'
call $ADMIN_TOKEN /accounts '{"name": "Beto", "role": "official", "booth_id": 1}'
ANA=$(token 2) BETO=$(token 3)

call $ANA /booths/1/revisions '{"replaces": 0, "tallies": [
  {"election": "president", "is_sorted": false,
   "totals": {"received": 750, "handed_out": 412, "canceled": 338, "found": 410}},
  {"election": "senate", "is_sorted": false,
   "totals": {"received": 750, "handed_out": 412, "canceled": 338, "found": 414}}]}'
call $BETO /booths/1/revisions/1/confirmation '{}'
call $ANA /booths/1/report
```

The report's `status` is `mismatch`, its `recount_first` is `{"election":"senate","pile":"found"}`,
and it suggests that "2 papers for president from Básica may have been dropped in the senate box of
Básica." Ana sorts the boxes, recounts, and enters a revision that `replaces` 1. Say that one
paper for president is still missing. The officials record that they've recounted, and sign that off:

```sh
call $ANA /booths/1/revisions '{"replaces": 1, "tallies": [
  {"election": "president", "is_sorted": true,
   "totals": {"received": 750, "handed_out": 412, "canceled": 338, "found": 411}},
  {"election": "senate", "is_sorted": true,
   "totals": {"received": 750, "handed_out": 412, "canceled": 338, "found": 412}}]}'
call $ANA /booths/1/revisions/2/recounts '{"election": "president", "pile": "found", "count": 411}'
call $BETO /booths/1/revisions/2/recounts '{"election": "president", "pile": "handed_out", "count": 412}'
call $BETO /booths/1/revisions/2/confirmation '{}'
call $BETO /booths/1/revisions/2/closure '{}'
```

## Backing up and restoring

Back up at any time. The servers can keep running:

```sh
pg_dump --format=custom --file=ballots.dump "$DATABASE_URL"
```

A backup has the tokens of its day, including any that have been replaced since. So restore it by
these steps, whichever build it's from:

1. Stop every server.
2. Create a new, empty database that the service's role owns, as with `createdb --owner=ROLE NAME`.
   Set `DATABASE_URL` to it, both here and for the servers.
3. Load the backup and end its tokens. That's one transaction, so if it fails, nothing is restored.

   ```sh
   pg_restore --no-owner --no-privileges --file=ballots.sql ballots.dump &&
     psql --no-psqlrc --single-transaction --set=ON_ERROR_STOP=1 --file=ballots.sql \
       --command='reset search_path' --command='update account set token_hash = null' "$DATABASE_URL" &&
     rm ballots.sql
   ```
4. Start the servers. Every token but `ADMIN_TOKEN` now gets 401, and all else reads as it did at the
   backup.
5. As the admin, issue new tokens by `POST /accounts/:id/token`. `GET /accounts` doesn't say who had
   been shut out, so issue one only to those who should still have it.

**A restore without these steps brings old tokens back,** since the service can't tell it from a
restart. After any other kind, such as from a snapshot, run that `update` before a server starts.
A restart or an upgrade ends no token.

## Routes

| Route | Who | What for |
|-|-|-|
| `POST /sites`, `POST /booths` | Staff | A polling place on one election day, and its booths |
| `POST /accounts`, `GET /accounts` | Staff | An `official` of one booth, an `observer`, or more `staff` |
| `POST /accounts/:id/token` | Staff | A new token, which ends the last one. The admin (account 1) can't be issued one |
| `POST /booths/:id/revisions` | Its officials | All of a booth's totals. `replaces` is its latest revision, or 0 |
| `POST /booths/:id/revisions/:number/confirmation` | Its other officials | Confirming the latest revision as it was entered. The body is empty, or `{}` |
| `POST /booths/:id/revisions/:number/recounts` | Its officials | An `election`, a `pile` and its `count`, on the latest revision, unless that's closed |
| `POST /booths/:id/revisions/:number/closure` | Its other officials | Closing the latest revision with its gap, once `next_step` is `close`. The body is empty, or `{}` |
| `GET /booths/:id/report` | Any account | The status, the next step, what to recount, the `settled` and `disputed` piles, the explanations and the latest revision |
| `GET /sites/:id/overview` | Any account | Each booth's latest `revision`, `status`, `next_step`, `missing` and `extra`, and the site's sums of those last two |
| `GET /booths/:id/recounts` | Any account | Every recount, oldest first, and who counted it when |
| `GET /booths/:id/revisions`, `…/:number` | Any account | Each revision, its gaps, and who `entered`, `confirmed` and `closed` it when |
| `GET /me`, `/sites`, `/booths?site_id=`, `/booths/:id` | Any account | Finding a booth |
| `GET /healthz` | Anyone | Whether this copy takes requests. It stays 200 while the database is down, and the rest get 503 |

- A `status` is the first of these that applies: `closed_with_gap`, `awaiting_totals`, `mismatch`,
  `disputed`, `awaiting_sorting`, `awaiting_confirmation`, `accounted_for`. A box `is_sorted` once any
  papers of other elections have been taken out of it, and counted where they belong.
- A booth is `awaiting_totals` until it has a revision, and while any election is blank. That's while
  its four totals are all 0 and its `received` isn't settled. So a booth that really got no papers
  recounts `received` as 0. Nothing else checks how many papers a booth should have received.
- A pile is `disputed` whenever its latest recount differs from its total in the latest revision. It's
  `settled` if they're equal and that recount still stands. A revision that changes the total ends the
  recount, so a corrected total needs another (NOTES.md).
- `next_step` is null unless the status is `mismatch`. Then it's the first of these that applies: `sort`
  a box, `resolve` a disputed pile, `recount` an advised one, `confirm`, `close`.
- `stock_gap` and `box_gap` are how far the two balances are off: negative if papers are missing,
  and positive if there are too many.
- An overview has all of a site's booths, in the order that they were set up, with no pages. `missing`
  is the papers received that are neither canceled nor found, and `extra` is those canceled or found
  beyond the papers received. Each election is counted by itself, so a booth can have both. A booth
  that has entered nothing has null for those and for `revision`, and adds nothing to the site's sums.
- A list has `items`, and if there are more, a `next` to pass as `?after=`.
- To retry a write safely, send it with the same `Idempotency-Key` header.

## What's proved, and what isn't

The proofs cover what's worked out from totals and recounts once they're loaded. Loading the right
ones, telling which recounts still stand, and writing the reply are only tested. So is the `message`
that puts an explanation into words. No proof says that a request succeeds.

**Proved** of every report:
- Its `status` is the right one of the seven. So a booth is `accounted_for` exactly when it has totals,
  they're confirmed, no election is blank, every box is sorted, no pile is disputed, and each election
  meets both balances by itself. A revision's `is_balanced` and gaps are true of its totals.
- `settled` has just the piles whose latest recount stands and equals their total, and `disputed` just
  those whose latest recount differs, whether or not it stands.
- Its `next_step` is the right one, whatever the neighbors entered. So it's `close` exactly when the
  booth is a mismatch (so no election is blank), its totals are confirmed, every box is sorted, no pile
  is disputed, and every pile in a balance that's off is settled. A closure has to pass the same test.
- Every explanation involves one of the booth's own boxes, and would close the gap exactly. Each box
  that it touches is out of balance as entered, and would then meet both balances.
- An explanation is one slip, and alters no other total. It swaps two of one election's totals, swaps
  two digits of one total, or moves papers from one box to one other, without making or losing any.
- A wrong box is the same election's at another booth, or another election's unsorted box at the same
  booth. So a sorted box's extra papers never explain another election's missing ones.
- Every slip of those three kinds that fits is offered, except a swap that would alter a settled pile,
  which never is. So a gap that has no explanation may still be innocent, as when there were two slips.
- A pile is advised for a recount exactly when it isn't settled, and either it's in a balance that's
  off or an explanation points to it. It's always of an election that doesn't balance at this booth.
  The advice is empty exactly when every pile in a balance that's off is settled.
- Piles that an explanation points to are advised ahead of the rest. `recount_first` is one of the first
  explanation's piles, as long as none of those is settled.
- With no explanation and nothing settled, if one miscount could be all that's wrong with the election
  that's advised first, `recount_first` is that pile. Where it could be `received` or `canceled`, it's
  `canceled`.

**Proved** of every overview:
- A booth's `status` and `next_step` are those that a report gives for the same revision and recounts,
  whatever the neighbors entered.
- A booth's `missing` is the sum of each election's own shortfall, and its `extra` the sum of each
  one's surplus. So neither is negative, and no election offsets another. Both are 0 if the booth is
  `accounted_for`. They and `revision` are null exactly when the booth has no revision.
- The site's `missing` and `extra` are the sums of those of the booths that are listed.

**Checked by the compiler,** for routes that are added later too: a report or an overview only reads,
so it can't change a count. No handler can write to the database but the eight that src/main.stet lists.
Only that file and src/access.stet, which have no handlers, can add to the server library's log.

**Checked by the database at every write,** and not proved:
- Revisions, confirmations, recounts and closures are never updated or deleted, so no total changes.
  Nor is a booth updated, or anything of an account but its token.
- A booth's revisions are numbered from 1 with no hole, and each has exactly the booth's elections.
- A revision is entered and confirmed by two different officials of its booth. It's confirmed once at
  most, and only while it's the latest.
- A recount is by an official of the booth, and of one of its piles. It's on the latest revision, and
  only until that's closed.
- A revision is closed once at most, while it's the latest, and by an official of its booth who didn't
  enter it. It has to be confirmed, with no election blank, every box sorted, no pile disputed, and
  every pile in a balance that's off settled. The database works out for itself which recounts stand.
- No token is stored for the admin.

**Only tested:**
- That a report loads the latest revision, its confirmation and closure, each pile's latest recount
  and whether it stands, and the same site's latest boxes, and writes them out unchanged. That every
  recount is listed, in order. Generated evenings are compared with plain lists (src/model.tests).
- That an overview lists just its site's booths, in order, and loads for each the revision and recounts
  that its report would. That it's all of one moment, which it has from reading one snapshot of the
  database: a test holds it up halfway, and saves changes behind it.
- That the overview of 100 booths of 20 elections, with one revision each, takes under a second
  (test/largest.py). It takes about 0.04 s. Long histories cost more: up to 0.15 s for each booth that
  has 1,000 revisions since all 80 of its piles were recounted, as in that booth's own report.
- The explanations' wording and order, and that none is listed twice. The rest of the advice's order,
  such as that the box with too many papers, or the widest gap, comes first. The order of `settled` and
  `disputed`.
- Who may call what, and that a replaced token stops working, even for a request that's still arriving.
- That a restore ends every earlier token and changes nothing else. test/restore.py runs the commands
  above, as they're written, on a backup from this build.
- That a revision with anything but totals in it is refused, as is a recount with anything but a pile
  and its count, and a confirmation or a closure with anything at all.
- That no voter or choice is recorded (src/privacy.tests). A test lists every column of the service's
  own tables, so a new one fails it. Another puts a name in a request's body, path, query and
  headers, and searches every table and the log. A third checks that an `Idempotency-Key` is kept as
  a hash, and for a day.
- The limits in NOTES.md on revisions, recounts, booths and elections, and that a site's booths' names
  differ.
- Races, retries and crashes, and that generated requests never get a 500.

Staff are trusted. They issue the tokens, so nothing here can tell that two accounts are two people.
They also write the only free text, which is the names of sites, booths, elections and accounts.
