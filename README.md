# Every Ballot Paper Accounted For

An HTTP service, on Postgres, that balances the ballot papers of polling booths. An official enters
four totals for each election, and a second official confirms them. The service tests two balances:

    received = handed_out + canceled        handed_out = found

If one is off, it says which pile to recount first, and suggests any of these that would close the
gap exactly: papers dropped in a neighboring box, two totals written in each other's places, or two
swapped digits. Observers can read every revision. NOTES.md says how the spec was read.

## Running it

    stet build
    export ADMIN_TOKEN=$(openssl rand -hex 16)
    kit/bin/with-database tmp/main &

That serves http://127.0.0.1:8080 on a development database, and needs Postgres 14 or later to be
installed. In production, build with `stet release`, and set `DATABASE_URL`, `ADMIN_TOKEN`, `HOST`,
`PORT` and `HOSTS` (the server's names). Once it's up, this sets up a booth and enters its totals:

```sh
call() { curl -s "127.0.0.1:8080$2" -H "Authorization: Bearer $1" ${3:+--json "$3"}; echo; }
token() { call $ADMIN_TOKEN /accounts/$1/token '{}' | cut -d '"' -f 4; }

call $ADMIN_TOKEN /sites '{"name": "Escuela Juárez"}'
call $ADMIN_TOKEN /booths '{"site_id": 1, "name": "Básica", "elections": ["president", "senate"]}'
call $ADMIN_TOKEN /accounts '{"name": "Ana", "role": "official", "booth_id": 1}'
call $ADMIN_TOKEN /accounts '{"name": "Beto", "role": "official", "booth_id": 1}'
ANA=$(token 2) BETO=$(token 3)

call $ANA /booths/1/revisions '{"replaces": 0, "tallies": [
  {"election": "president", "is_sorted": false,
   "totals": {"received": 750, "handed_out": 412, "canceled": 338, "found": 410}},
  {"election": "senate", "is_sorted": false,
   "totals": {"received": 750, "handed_out": 412, "canceled": 338, "found": 414}}]}'
call $BETO /booths/1/revisions/1/confirmation '{}'
call $ANA /booths/1/report
```

The report's `status` is `mismatch`, its `recount_first` is `{"election":"senate","pile":"found"}`,
and it suggests that "2 papers for president from Básica may have been dropped in the senate box of
Básica." Ana sorts the boxes, recounts, and enters a revision that `replaces` 1.

## Routes

| Route | Who | What for |
|-|-|-|
| `POST /sites`, `POST /booths` | Staff | A polling place on one election day, and its booths |
| `POST /accounts`, `GET /accounts` | Staff | An `official` of one booth, an `observer`, or more `staff` |
| `POST /accounts/:id/token` | Staff | A new token, which ends the last one |
| `POST /booths/:id/revisions` | Its officials | All of a booth's totals. `replaces` is its latest revision, or 0 |
| `POST /booths/:id/revisions/:number/confirmation` | Its other officials | Confirming the latest revision |
| `GET /booths/:id/report` | Any account | The status, what to recount, the explanations and the latest revision |
| `GET /booths/:id/revisions`, `…/:number` | Any account | Each revision, its gaps, and who signed it when |
| `GET /me`, `/sites`, `/booths?site_id=`, `/booths/:id` | Any account | Finding a booth |
| `GET /healthz` | Anyone | Readiness |

- A `status` is the first of these that applies: `awaiting_totals`, `mismatch`, `awaiting_sorting`,
  `awaiting_confirmation`, `accounted_for`. A box `is_sorted` once any papers of other elections have
  been taken out of it, and counted where they belong.
- `stock_gap` and `box_gap` are how far the two balances are off: negative if papers are missing,
  and positive if there are too many.
- A list has `items`, and if there are more, a `next` to pass as `?after=`.
- To retry a write safely, send it with the same `Idempotency-Key` header.

## What's proved, and what isn't

Proved, for any totals that the rules are given:
- A booth is `accounted_for` exactly when it has totals, they're confirmed, every box is sorted, and
  each election meets both balances by itself. It's a `mismatch` exactly when some election doesn't.
- Every explanation involves one of the booth's own boxes. Each box that it touches is out of balance
  as entered, and would meet both balances exactly. It alters only the totals that it names, and a
  wrong box moves papers without making or losing any.
- A sorted box's extra papers never explain another election's missing ones.
- There's a pile to recount exactly when something doesn't balance, and each is of an election that
  doesn't balance at that booth.

Checked by the database at every write: revisions and confirmations are never updated or deleted, a
revision has exactly its booth's elections, and it's entered and confirmed by two different accounts
of that booth. The compiler checks that a report only reads, so it can't change a count.

Only tested: loading the right totals and confirmation for those rules, and writing their answers
out; what counts as swapped digits or a neighboring box; that no explanation is missed (against a
plain version); the order of recounts; who may call what; that a body with anything but totals in it
is refused; and races, retries and crashes.

Staff are trusted. They issue the tokens, so nothing here can tell that two accounts are two people.
