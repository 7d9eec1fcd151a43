# Notes

## Open questions about the spec
- **What does a ruling add when two laws disagree?** The spec doesn't say. Here it puts the chosen
  reason above each law on the losing side, so that the same clash never returns.
- **Does a goose queue again for a case that has been reheard since?** The spec says "every goose
  who ever lost by it", so yes, even if she has since won it or has left the flock.
- **Does the game go on after a bird is left behind?** Here it ends, and the score is the number of
  autumns on which everyone flew. You can still ask why.
- **Is a game saved?** The spec doesn't ask for it, so no.

## Rules that must always hold
1. The same facts under the same laws always give the same verdict. Chance changes only the
   circumstances.
2. A case comes to me only when no law fits or my laws disagree. The geese never decide one against
   a law of mine, unless I ranked it below the one that they used.
3. My ruling is law at once: on the same facts, the geese would pick the same winner for the same
   reason.
4. Asking why traces every verdict and every grudge to rulings that I made.
5. When I overturn a ruling, every goose who ever lost by it gets a rehearing, and no other case is
   reopened.
6. No bird flies behind a goose that it won't tolerate, and nobody is left behind if some V could
   take everyone.
