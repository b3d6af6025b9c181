# Notes

## Open questions about the spec
None.

## Rules that must always hold
1. A booth is `accounted_for` only if each election balances with its own papers. Papers for different
   elections never offset each other.
2. A booth is never `accounted_for`, and can't be closed, unless its totals are confirmed, every box is
   sorted, no election is blank and no pile is disputed. A closure also needs every pile in a balance
   that's off to be settled. That holds even when a recount or a revision arrives at the same moment.
3. An explanation is offered only if it would close the gap exactly.
4. What the officials entered is what's shown and what's tested. No explanation, recount or closure
   changes a total, and reading a report or an overview changes nothing.
5. Only a booth's officials enter its totals, and only a second one of them confirms those, exactly as
   they were entered.
6. No revision, confirmation, recount or closure is ever changed or lost, and observers can read them all.
7. Nothing about a voter or a choice is recorded. Officials and observers can save no free text.
8. While a pile in a balance that's off isn't settled, the officials are told a pile to recount. It's of
   an election that doesn't balance at their own booth, and is never a settled one.
9. An overview shows the whole site as it was at one moment, and gives each booth the status and next
   step that its own report would have given then.
10. A token starts no more changes once it has been replaced, or once a backup has been restored by
    README.md's steps. Only `ADMIN_TOKEN` signs in as the admin, and a restore doesn't end that one.

## Other rules
### Explanations and advice
- A neighboring box is the same election's at another booth of the same site, or another election's
  at the same booth. The second is only suggested while the box with too many papers is unsorted.
- Booths at a site share an election if they give it the same code.
- An election with two separate slips gets advice, but no explanation until one is mended. Papers that
  strayed into several boxes get none either.
- Two swapped totals are of one election. Swapped digits needn't be adjacent, and a leading zero
  counts, as when 102 is written 012.
- Wrong boxes are listed first (the booth's own, then its neighbors'), then swapped totals, then
  swapped digits.
- The advice follows the explanations, and then goes from the widest gap down. For a wrong box, the box
  with too many papers is first.
- Where only an election's first balance is off, its order is `canceled`, `received`, `handed_out`. But
  `received` is first if more papers were handed out than received.
- Being disputed doesn't put a pile in the advice, or move it up. So `next_step` can be `resolve` for a
  pile that's only listed in `disputed`.
- A report uses its neighbors' latest totals, confirmed or not, so its explanations can change when they
  enter theirs. Explanations aren't kept with revisions.

### Revisions, recounts and closures
- Totals that don't balance, or that have a blank election, may be confirmed.
- A booth that's confirmed or closed can enter a new revision, which needs its own confirmation and
  closure, even if its totals are the same. Recounts carry over.
- Recounting `received` means checking the delivery record and stubs, and `handed_out` the marks on the
  voter list. Any pile may be recounted, any number of times.
- A recount ends when a revision changes its pile's total or, for `found`, its box's `is_sorted`. It
  doesn't come back if the total does. An ended recount that equals the total leaves the pile neither
  settled nor disputed, and one that differs still disputes it.
- The official who closes a revision needn't be the one who confirmed it.
- A revision that an older build closed stays `closed_with_gap`, even if rule 2 would refuse that today.
- A recount replies with itself, and a closure with its revision. Their own error codes are `election`
  (400), and `too_many_recounts`, `already_closed` and `not_ready` (409).
- An overview's `missing` and `extra` go by the latest totals as entered, whether or not those are
  sorted, confirmed, recounted, explained or closed.

### Accounts
- An observer is someone whom staff gave a token, and not the public, since a revision names its
  officials. Nothing records who issued which token.
- Sites, booths and accounts can't be edited or deleted. To shut someone out, staff replace their
  token and don't hand out the new one. A write of theirs that's still arriving gets 401.
- Shutting out a member of staff doesn't end the tokens that they issued. Replacing those one by one
  isn't enough, since a spare staff account can issue new ones. To end them all, stop the servers, run
  `update account set token_hash = null`, and have the admin issue new tokens.
- Of a write with an `Idempotency-Key`, the database keeps the account, its role, the time, a hash of
  the key, a hash of the request and the encrypted outcome, and deletes them after a day. The key's
  hash isn't a record of a voter. But a guess could be tested against it, so a key should be random.

### Limits
- A count is 0 to 999,999, a name has up to 100 characters, and an election's code is 1 to 40 of a-z,
  0-9 and `_`.
- A site has up to 100 booths, a booth up to 20 elections, and a page up to 100 items. Nothing limits
  how often an account reads.
- A new booth's name has to differ from the others at its site by more than case, spaces at its ends,
  or how an accent is coded. It's kept as it was typed.
- Each official can enter up to 1,000 revisions, and record up to 1,000 recounts in all. One who has
  reached a limit can still do everything else, and each colleague has limits of their own.
