# Notes

## Open questions about the spec
None.

## Rules that must always hold
1. Our booth is called accounted for only if each election balances with its own papers. Papers for
   different elections never offset each other.
2. An explanation is offered only if it would close the gap exactly.
3. An explanation never changes a count. What we entered is what's shown and what's tested.
4. Only our booth's officials enter its totals, and only a second one of them confirms those, exactly
   as they were entered.
5. No revision or confirmation is ever changed or lost, and observers can read them all.
6. Nothing about a voter or a choice is recorded. Officials and observers can save no free text.
7. While a pile in a balance that's off isn't settled, we're told a pile to recount. It's of an
   election that doesn't balance at our own booth, and is never a settled one.
8. A token that has been replaced starts no more changes. Only `ADMIN_TOKEN` signs in as the admin.
9. A booth is closed with a gap only if its totals are confirmed, every box is sorted, no pile is
   disputed, and every pile in a balance that's off is settled, even when a recount or revision
   arrives at the same moment as the closure.
10. A recount or closure never changes a total, and never makes a booth that doesn't balance
    `accounted_for`.
11. No recount or closure is ever changed or lost, and observers can read them all.
12. A site's overview shows the whole site as it was at one moment, and gives each booth the status and
    next step that its own report would have given then.
13. Reading an overview changes nothing.
14. A booth is never `accounted_for`, and can't be closed, while an election is blank or any pile's
    latest recount differs from its total.
15. After a restore by README.md's steps, no earlier token works but `ADMIN_TOKEN`.

## Other rules
### Totals and explanations
- The spec's blank, issued, spoiled and counted papers are the totals received, handed out, canceled
  and found. So `canceled` is every paper that nobody took to a box, whether unused or spoiled and
  handed back, and a spoiled paper isn't also in `handed_out`. A null vote in the box is `found`.
- A neighboring box is the same election's at another booth of the same site, or another election's
  at the same booth. The second is only suggested while the box with too many papers is unsorted.
- An explanation is one slip that would make its elections meet both balances. So an election with
  two separate slips gets recount advice, but no explanation until one is mended. Papers that strayed
  into several boxes get none either.
- Swapped digits needn't be adjacent, and a leading zero counts, as when 102 is written 012.
- Every explanation that fits is listed, even if they compete. Wrong boxes come first (the booth's
  own, then its neighbors'), then swapped totals, then swapped digits.
- Swapped digits or totals that would alter a settled pile aren't offered. A wrong box still is, since
  a recount can't rule it out.
- Recount advice follows the explanations, and then goes from the widest gap down, leaving out settled
  piles. For a wrong box, the box with too many papers is first. Recounting `received` means checking
  the delivery record and stubs, and `handed_out` the marks on the voter list.
- Where only an election's first balance is off, its order is `canceled`, `received`, `handed_out`. But
  `received` is first if more papers were handed out than received.
- A report uses its neighbors' latest totals, confirmed or not, so its explanations can change when
  they enter theirs. Its status and `next_step` never depend on a neighbor. Explanations aren't kept
  with revisions.
- Booths at a site share an election if they give it the same code: 1 to 40 of a-z, 0-9 and `_`.
- Totals that don't balance may be confirmed, since a paper may really be gone.
- A revision with a blank election can be entered, confirmed and recounted. It gets advice,
  explanations, `missing` and `extra` like any other, though the booth is `awaiting_totals`.
- A confirmed booth can still enter a new revision, which needs a confirmation of its own. A revision
  is confirmed once at most, and not after it's been replaced.
- A confirmation or a closure that carries totals is refused, even if they're those entered.

### Recounts and closing
- Any of a booth's officials may recount any pile, repeatedly, on its latest revision until that's
  closed.
- A pile's latest recount stands until a revision changes that pile's total or, for `found`, that
  box's `is_sorted`. It doesn't come back if the total does. An ended recount that equals the total
  leaves the pile neither settled nor disputed, and one that differs still disputes it.
- Being disputed doesn't move a pile up the advice, or put it there. So `next_step` can be `resolve`
  for a pile that's only listed in `disputed`.
- A booth that balances but has a disputed pile is `disputed`, and has no advice or `next_step`.
- Any official of the booth but the one who entered its latest revision may close that, once
  `next_step` is `close`. It needn't be the one who confirmed it.
- A new revision reopens a closed booth, and needs its own confirmation and closure, even if its
  totals are the same. Recounts carry over.
- A revision that an older build closed stays `closed_with_gap`, even if it has a blank election or a
  pile that's now listed as disputed. Rules 9 and 14 say when a closure is accepted.
- A recount replies with itself, and a closure with its revision. Their own error codes are `election`
  (400), and `too_many_recounts`, `already_closed` and `not_ready` (409).

### A site's overview
- `missing` and `extra` are worked out for each election by itself, and then added up (rule 1). So a
  booth that's 2 short for president and 2 over for senate has 2 of each, and not 0, even if its boxes
  are unsorted or an explanation would close both gaps.
- Both come from the latest revision's totals as entered, whether or not those are confirmed, recounted
  or closed. `handed_out` plays no part, so a `mismatch` can have 0 of each.

### Accounts and limits
- An observer is someone whom staff gave a token, and not the public, since a revision names its
  officials. Everyone who has a token may read every booth.
- Staff are trusted. They see the tokens that they hand out, so they could sign in officials' names,
  and nothing records who issued which token.
- Shutting out a member of staff doesn't end the tokens that they issued. Replacing those one by one
  isn't enough, since a spare staff account can issue new ones. To end them all, stop the servers, run
  `update account set token_hash = null`, and have the admin issue new tokens.
- Sites, booths and accounts can't be edited or deleted. To shut someone out, staff replace their
  token and don't hand out the new one. A write of theirs that's still arriving gets 401.
- Of a write with an `Idempotency-Key`, the database keeps the account, its role, the time, a hash of
  the key, a hash of the request and the encrypted outcome, and deletes them after a day. The key's
  hash isn't a record of a voter. But a guess could be tested against it, so a key should be random.
- Limits: a count is 0 to 999,999, and a name has up to 100 characters. A site has up to 100 booths,
  and a booth up to 20 elections. A page has up to 100 items. Nothing limits how often an account reads.
- A new booth's name has to differ from the others at its site by more than case, spaces at its ends,
  or how an accent is coded. It's kept as it was typed.
- Each official can enter up to 1,000 revisions. One who has can still confirm, and their colleagues
  can still enter.
- Each official can record up to 1,000 recounts, over all revisions. One who has can still enter,
  confirm and close, and their colleagues can still recount.
