# Notes

## Open questions about the spec
1. **Which box is "neighboring", if elections never offset each other?** Both kinds are tried: the
   same election's box at another booth of the same site, and another election's box at the same
   booth. The second is only suggested while the box with too many papers is *unsorted*, so that
   nobody yet knows which election its extra papers are for. Officials say `is_sorted` of each box,
   once they have taken out other elections' papers and counted those where they belong. A sorted
   box's surplus never explains another election's shortfall.
2. **The spec names blank, issued, spoiled and counted papers, and then totals received, handed
   out, canceled and found.** These are taken to be the same four. So `canceled` is every paper that
   nobody took to a box, whether unused or spoiled and handed back, and a spoiled paper isn't also
   in `handed_out`. A null vote that's in the box is `found`, like any other.
3. **May totals that don't balance be confirmed?** Yes. A paper may really be gone, and refusing the
   true count would push officials to invent one. The booth still shows as a mismatch.
4. **Who is an observer?** Someone whom staff gave a token, and not the public, since a revision
   names its officials. Everyone who has a token may read every booth.

## Rules that must always hold
1. Our booth is called accounted for only if each election balances with its own papers. Papers for
   different elections never offset each other.
2. An explanation is offered only if it would close the gap exactly.
3. An explanation never changes a count. What we entered is what's shown and what's tested.
4. Only our booth's officials enter its totals, and only a second one of them confirms those, exactly
   as they were entered.
5. No revision or confirmation is ever changed or lost, and observers can read them all.
6. Nothing about a voter or a choice is recorded.
7. While something doesn't balance, we're told a pile to recount, of an election that doesn't
   balance at our own booth.
