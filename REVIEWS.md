# Reviews

## 2027-01-07, at 94db38c
Totals are received/handed_out/canceled/found. Everything below was seen on the built server.

### Bugs
1. **Officials are told to recount `canceled` first when only `received` can be the miscount.**
   - Input: at a booth with president and senate, enter president as 75/412/338/412 (750 with its last
     digit left off) and senate as 750/412/338/412, both sorted. Read the booth's report.
   - Right answer: `recount_first` is president's `received`. README.md says that with no explanation
     and nothing settled, "if one miscount could be all that's wrong …, the first pile is that one",
     and puts `canceled` first only "where it could be `received` or `canceled`". Here a `received` of
     750 balances the election, and no count of another pile does: `canceled` would have to be -337.
   - What it did: `recount_first` is president's `canceled`, and `recount_next` is `received`, then
     `handed_out`. So they first count 338 papers that can't close the gap, whatever they come to.
   - It does the same for 411/412/338/412, 0/412/338/412 and 700/745/5/745, which all have more handed
     out than received. No total or status is wrong, and `received` is still advised second.

### For the owner to decide
These follow README.md or NOTES.md, so they aren't bugs, but each could hurt a user.
- **A dispute can end with no recount that agrees.** President is 750/412/338/412, and `found` is
  recounted as 411, so the booth is `disputed`. An official enters the same totals unsorted, and then
  sorted again. Once that's confirmed, the booth is `accounted_for`, and only the list of recounts
  shows the 411.
- **One official can overrule a colleague's recount.** Ana enters 412 found, Beto confirms, and he then
  recounts it as 411. Ana recounts it as 412, and the booth is `accounted_for` again without Beto.
  Likewise, whoever entered the totals can make every recount that a closure needs.
- **Two booths can close over a paper that may just be next door.** With president at 750/412/338/411
  and at 750/400/350/401, both booths settled their piles and became `closed_with_gap`. Nothing records
  that anyone looked for the stray.
- **Some likely slips get recount advice, but no explanation.** One is two papers for president that
  strayed, one each, into the unsorted senate and deputies boxes. Another is two elections' `found`
  written in each other's places: 750/412/338/400 and 750/400/350/412, both sorted. NOTES.md names the
  first, but doesn't say that swapped totals have to be one election's.
- **One member of staff can sign for both officials.** One issued new tokens for a booth's two
  officials, and was then shut out. Those tokens still took the booth to `accounted_for`, in the
  officials' names. The owner has accepted that staff are trusted.
- **A mistake in setting up is permanent.** A booth can't be edited or deleted (405). So one with a
  wrong name or election stays in its site's overview.
- **Slow overviews can hold up other sites' writes,** as nothing limits how often an account reads. At
  a site of 100 booths, each with 80 piles recounted and 1,000 revisions since, one overview took 11 s.
  With one observer reading it on 16 connections, those got 504, and a revision at another site waited
  28 s. No real site has such a history: with 10 revisions a booth, an overview took 0.2 s.

### What else was tried, and held
- 24 random evenings of 250 revisions, confirmations, recounts and closures, at three booths each.
  After every step, the reports and the overview agreed with a model written for this review: status,
  next step, settled and disputed piles, the number of explanations, and missing and extra papers.
- Every kind of write to a booth by a stranger, an observer, staff, another booth's official and a
  replaced token, and a token replaced while its request was arriving.
- Repeated and reused `Idempotency-Key`s. 100 races of a closure with a recount that disputes a pile,
  half of them with two revisions as well. 1,000 booths closing, 200 at a time.
- Killing the server five times while 16 booths wrote and retried. None of 7,200 writes was lost or doubled.
- Odd names, election codes, numbers, JSON, ids and page cursors. A voter's name in the path, the method
  and the headers didn't reach the log. The database refused to delete or truncate recounts.
- A booth with 2,000 revisions (a report in 0.2 s), and a database of 160,000 booths (an ordinary
  report or overview in under 0.01 s).

## 2027-01-07, a second review, at 9e30f40
This one looked where the first didn't: at what explanations say, at running the service, and at the
times that observers read. Totals are written as above.

### Bugs
No new one. Bug 1 above is still there: 75/412/338/412 is still told to recount `canceled` first.

### For the owner to decide
Each of these was seen on the running server. The likeliest to hurt a user come first.
- **An election that's left at zeros is accounted for.** With president at 750/412/338/412 and senate at
  0/0/0/0, sorted and confirmed, the booth is `accounted_for` with 0 missing. Nothing says how many
  papers a booth should have received, so a form that starts at 0 could hide a whole election.
- **A total can be changed against its own recount, with no dispute.** President was 750/412/338/411,
  `found` was recounted as 411, and the booth closed with its gap. A new revision said 412, and once
  that was confirmed, the booth was `accounted_for` and the site had 0 missing. The only recount of
  that box still says 411. That's right if the paper turned up, but nobody has to recount to show it.
- **Restoring a backup lets people who were shut out back in.** After a `pg_dump`, a member of staff's
  token was replaced, and got 401. After `pg_restore` it worked again, and issued a token for an
  official. The statement in NOTES.md that ends every token cures that, but nothing says to run it
  after a restore.
- **An older build calls a disputed booth `accounted_for`.** The build from before recounts (bb6032e)
  starts on today's database, with only a line in its log. Beside today's build, it gave
  `accounted_for` for a `disputed` booth, and `mismatch` for a closed one. So don't go back that far.
- **One extra paper is offered to two booths.** With president 1 over at one booth and 1 short at two
  others, each of those is told that its paper may be in that box. Neither is told of the other.
- **A recount can be dated just after the closure of its revision.** With four officials writing to a
  booth at once, on two copies of the server, one closure's `at` was up to 24 ms before those of three
  recounts of its revision. It was 1 of some 1,400 closures in such races. An observer who goes by the
  times would think that a closed booth had been recounted.
- **A query parameter that a route doesn't know is ignored.** So a confirmation or a closure with
  `?found=412` is accepted though 411 was entered, where the same in its body is refused. And
  `/booths?site=1`, or `?site_id=` with no number, lists every site's booths.
- **Booths' names can still look the same.** One site took "Contigua 1", and the same with two spaces,
  with a no-break space, and with a zero-width space at its end. An explanation's `message` tells
  booths apart by name alone.

### What else was tried, and held
- 19,200 reports of booths with different elections, whose totals were true ones with up to two slips.
  Against a model written for this review, all 12,181 explanations had the right words, order and
  `would_be`. The advice followed the explanations and then the widest gap, and `settled` was in order.
- Two copies of the server on one database: 130 booths racing for a site's 100 places, four spellings of
  one name at once, and 14,400 racing writes at 60 booths. None got a 5xx, and the tables had just as
  many rows as there were 201s.
- Cutting the connection to the database 946 times, under 1,600 writes that were retried by key. Each
  was saved once. Without keys, a write that was told "it can't be done now" was never saved.
- Upgrading a database that the first build (b3c9b7e) had filled, and a dump and restore. The history
  read the same after each, and the restored database still refused to change a total.
- An evening of 2,000 booths, 64 at a time, starting with the statistics of empty tables. All 18,000
  requests succeeded, and the slowest took 3 s.
- README.md's walk-through as it's written, `HOSTS`, one key from three officials, twelve twins of one
  request, and confirmations whose bodies were forms. In a simulation, a key was deleted after its day
  even though the server had restarted and then sat idle.
