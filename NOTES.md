# Notes

## Open questions about the spec
- **Does age favor the older law or the newer?** The newer wins here, as in most real legal systems. Otherwise the first laws could never be amended.
- **What gives a law its rank?** Its support: five ayes make a charter, four an act, and fewer a bylaw.
- **What is narrowness?** The number of citizens that a law covers today, so it can change with the seats.
- **What if the laws promise more biscuits than there are?** They stay in force, and the decree hands out what there is and shows who went short. "The boat holds" is taken to mean the common tin: no law reaches into a pocket.
- **Must all five castaways be people?** No. Bots take the empty seats, so one person can play.

## Rules that must always hold
1. I am never given two duties that can't be done together, or a duty that a standing law forbids me.
2. Every law that covers me either stands, or is shown with the law that beat it. That one stands, contradicts it, and wins by rank, then narrowness, then age.
3. A law that changes how votes work never governs its own passage.
4. No decree hands out more biscuits than the boat holds, and no biscuit appears or vanishes unexplained.
5. I only change seats by a bargain that I made or accepted, on its stated terms, and nobody shares a seat.
6. Nobody else sees my ambition or my cards until the voyage is over.
7. A player who goes quiet or leaves can't hold up the rest of us.
