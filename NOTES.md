# Notes

## Open questions about the spec
1. **Which box is "neighboring", if elections never offset each other?** Both kinds are tried: the
   same election's box at another booth of the same site, and another election's box at the same
   booth. The second is only suggested while the box with too many papers is *unsorted*, so that
   nobody yet knows which election its extra papers are for. Officials say `is_sorted` of each box,
   once they have taken out other elections' papers and counted those where they belong. A sorted
   box's surplus never explains another election's shortfall.
2. **The spec names blank, issued, spoiled and counted papers, and then totals received, handed
   out, canceled and found.** These are taken to be the same four. So `canceled` is every paper that
   nobody took to a box, whether unused or spoiled and handed back, and a spoiled paper isn't also
   in `handed_out`. A null vote that's in the box is `found`, like any other.
3. **May totals that don't balance be confirmed?** Yes. A paper may really be gone, and refusing the
   true count would push officials to invent one. The booth still shows as a mismatch.
4. **Who is an observer?** Someone whom staff gave a token, and not the public, since a revision
   names its officials. Everyone who has a token may read every booth.
5. **Should shutting out a member of staff end the tokens that they issued?** It doesn't, since that
   would lock out every official whom they set up. But they've seen those tokens, and may have added
   staff accounts, and the database doesn't record who issued which. Replacing tokens one by one
   isn't enough, since a spare staff account can issue new ones for those already done. So to shut out
   staff who can't be trusted, stop the servers, run `update account set token_hash = null`, and have
   the admin issue new tokens. The alternative is to let only the admin add staff or issue their tokens.
6. **May staff see officials' tokens?** They do, as they hand them out. So one member of staff can
   issue tokens for both of a booth's officials, and enter and confirm totals in their names. The
   revision looks like any other, and the log doesn't say whose token was replaced. The alternative
   is for officials to sign in with something that staff never see, and to show observers each reset.
7. **Is a hash of an `Idempotency-Key` a record of a voter?** It's taken not to be. But a key has the
   same hash in every database, so for a day, whoever reads ours could test whether a client used a
   voter's name as one. The library's `repeat_secret` doesn't change that hash. The alternative is to
   ignore the header on officials' writes, where a retry of a saved write would then get 409.
8. **Should papers that strayed into several boxes be explained?** They aren't. If president is 2
   short, and senate and deputies each have 1 too many, no single slip closes the gap, so officials
   only get recount advice. The alternative is to offer sets of slips, which fit by chance more often.

## Rules that must always hold
1. Our booth is called accounted for only if each election balances with its own papers. Papers for
   different elections never offset each other.
2. An explanation is offered only if it would close the gap exactly.
3. An explanation never changes a count. What we entered is what's shown and what's tested.
4. Only our booth's officials enter its totals, and only a second one of them confirms those, exactly
   as they were entered.
5. No revision or confirmation is ever changed or lost, and observers can read them all.
6. Nothing about a voter or a choice is recorded. Officials and observers can save no free text.
7. While something doesn't balance, we're told a pile to recount, of an election that doesn't
   balance at our own booth.
8. A token that has been replaced starts no more changes. Only `ADMIN_TOKEN` signs in as the admin.

## Other rules
- An explanation is one slip that would make its elections meet both balances. So an election with
  two separate slips gets recount advice, but no explanation until one is mended.
- Swapped digits needn't be adjacent, and a leading zero counts, as when 102 is written 012.
- Every explanation that fits is listed, even if they compete. Wrong boxes come first (the booth's
  own, then its neighbors'), then swapped totals, then swapped digits.
- Recounts follow the explanations, and then go from the widest gap down. For a wrong box, the box
  with too many papers is first. Recounting `received` means checking the delivery record and stubs,
  and `handed_out` the marks on the voter list.
- A report uses its neighbors' latest totals, confirmed or not, so its explanations can change when
  they enter theirs. Its status never depends on a neighbor. Explanations aren't kept with revisions.
- Booths at a site share an election if they give it the same code: 1 to 40 of a-z, 0-9 and `_`.
- A confirmed booth can still enter a new revision, which needs a confirmation of its own. A revision
  is confirmed once at most, and not after it's been replaced.
- Sites, booths and accounts can't be edited or deleted. To shut someone out, staff replace their
  token and don't hand out the new one. A write of theirs that's still arriving gets 401.
- A confirmation that carries totals is refused, even if they're the same as those entered.
- Of a write with an `Idempotency-Key`, the database keeps the account, its role, the time, a hash of
  the key, a hash of the request and the encrypted outcome, and deletes them after a day. A key should
  be random, and mean nothing (question 7).
- Limits: a count is 0 to 999,999, and a name has up to 100 characters. A site has up to 100 booths,
  and a booth up to 20 elections. A page has up to 100 items. Nothing limits how often an account reads.
- A new booth's name has to differ from the others at its site by more than case, spaces at its ends,
  or how an accent is coded. It's kept as it was typed.
- Each official can enter up to 1,000 revisions. One who has can still confirm, and their colleagues
  can still enter.
