# Notes

## Open questions about the spec
None.

## Rules that must always hold
1. The same facts under the same laws always give the same verdict. Chance changes only the
   circumstances.
2. A case comes to me only when no law fits or my laws disagree. The geese never decide one against
   a law of mine, unless I ranked it below the one that they used.
3. My ruling is law at once: on the same facts, the geese would pick the same winner for the same
   reason.
4. Asking why traces every verdict, every grudge, and every marriage that a verdict made or ended, to
   rulings that I made. The record tells of no change of mate that didn't happen.
5. When I overturn a ruling, every goose who ever lost by it gets a rehearing, and no other case is
   reopened.
6. No bird flies behind a goose that it won't tolerate, and nobody is left behind if some V could
   take everyone.
7. No goose ever resents a verdict given for the reason that it believes in, however it came by its
   grudges.
8. A gosling who stays begins with exactly the grudges that its mother held just before it hatched, at
   the same weights, whether or not she retires to make room. Left out are those that rule 7 forbids it,
   and those against a bird who retires. The record says nothing untrue about them.
9. No bird is ever married to its parent, child, brother or sister, by a first hearing or a rehearing.
10. The refusals that `why v` traces are by themselves enough to rule out any larger V, and each is real.
11. Counsel, a dropped moot and a line with a question mark leave no trace: the pond, any moot that's
    still open and what chance will bring are as if I'd never asked. A line with a question mark never
    leaves the game.
12. What I adopt is exactly what the moot showed: the same rulings, verdicts, grudges and marriages.
13. If I follow a piece of counsel, in a moot, I get exactly the figures that it gave.
14. Naming a leader changes no verdict, grudge or marriage, and nothing that chance brings.
15. Every ranking that's shown unmarked in a standing ruling is one that the geese obey today.

## Other rules
These are the ones that neither SPEC.md nor README.md gives.

### Laws and rehearings
- A reason stays law while any standing ruling gives it.
- Ranks don't chain. Putting 'older' above 'first' and 'first' above 'eggs' leaves 'older' against
  'eggs' to the player.
- A ruling that breaks a circle reopens no case. The mark on the ranking that it reversed goes if that
  ranking holds again, by an overturning or another circle. An overturned ruling is never marked, and nor
  is a ranking whose lower reason has only ceased to be law.
- A goose loses "by" every ruling that the verdict cites. She queues if any of them is overturned, even
  if the case has been reheard since, or she has left the flock.
- Every hearing of a case uses the facts that it was filed with, even if rehearings have since changed
  who lost last time.
- Beside each ruling, `laws` counts the cases that overturning it would reopen, and the grudges that
  `why` traces to it today. A grudge from a rehearing rests only on the rulings cited there.
- The season's report counts a case once under a ruling, however often the geese settled it by that ruling
  that season. A hearing goes under the first ruling that it cites, so a case can count under two rulings
  only by different hearings. "Beryl lost 10 times" counts hearings.

### Seasons
- A season has four quarrels in year 1, five in years 2 and 3, six in years 4 and 5, and so on. A flood
  adds one and a sandwich two, and the first spring also has Maud v. Pickle. The court sits in winter
  too, in the south.
- The pond holds eight. When another bird arrives at a full pond, the eldest retires.
- Age counts in whole years and weight in whole pounds. Food that's won adds weight until spring.

### Families
- A mother keeps the grudges that she hands down. The news says that her gosling was taught them all
  unless it passed one over for its belief. One that only lapses, with a bird who retires as it hatches,
  doesn't count as passed over.
- A gosling's parents are its mother and the mate that she has when it hatches, if any, even if one of
  them retires to make room. One shared parent makes a brother or sister, retired or not. Founders and
  strangers have no parents on the pond. Kin reach no further: a bird may marry a grandparent, or a
  gander who was her mother's mate when the eggs were laid but not when they hatched.
- Where kinship rules out a case over a husband or a wife, the birds quarrel over something else, so the
  season has as many quarrels.
- A verdict that leaves a bird single who isn't a party says so, and who has left that bird. `why` with
  the case's number repeats it under that hearing. A loser who is left single isn't announced.
- `why` with the name of a bird on the pond gives the verdict that last changed its marriage, with the
  rulings cited at that hearing, even if the case has been reheard since. If the last change was its
  mate's retirement, it says that, and if there has been none, nothing. A verdict that gives a bird the
  mate that it already has is no change.
- A grudge from a case over a husband or a wife says that the loser lost the case, as in "lost the case
  over Pickle (a husband)", whoever holds it and whether or not a marriage ended.

### The flight
- The V has one leader and two arms that differ by at most one bird. If several Vs are equally large,
  then after the named leader, the places nearest the front go to the birds who have been in the flock
  longest. So a name can change who is left behind, but not how many.
- A named leader who can't take the front is displaced, and may even be left behind. He keeps the post.
  `lead`, `why v` and the flight each say that he can't lead.
- When a bird is left out, `why v` first gives each refusal by or of such a bird, with its cases and
  rulings. The others follow, in one entry for each bird who is refused, with the rulings behind each
  refusal. Like the report, it names any birds whom nobody will follow.
- `next` won't leave a bird behind, and `fly` doesn't ask again. The prompt that warns of it names each
  bird who would be left, and points to `counsel`, `overturn` and `why v`. It never splits a command
  across lines.

### Moots and counsel
- `moot` is refused where `overturn` is, and then opens none. In a moot, neither asks for a `yes`, and
  both can overturn a ruling that was made in it.
- A moot also holds any rehearing that was already waiting on the real pond. Every prompt in it says
  that it's a moot.
- However many overturnings a moot has, it's compared with the real pond. The comparison says who would
  be left both before and after, and says so where no refusal or mate would differ.
- `adopt` holds and announces no rehearing again, and `drop` frees the numbers of the moot's rulings.
- In a moot, counsel starts from the moot's pond. It's refused while a rehearing is waiting, in a moot or
  not, and once the game is over. It answers within two seconds with 1,000 cases and 100 standing rulings.
- To the clerk, a choice's resentment is the sum of the figures under it. The best ruling to overturn has
  the fewest birds left behind, then the fewest refusals, then the fewest rehearings, then the lowest
  number. A refusal is one bird that won't follow one other. If none helps, he says only that he found
  none by this method.

### Typing
- `y` is short for `yes`. `n` is short for `no` when the game has just asked for one, and otherwise for
  `next`. Any line but a yes withdraws a proposal to overturn, and is then read as a command, even one
  that's refused. `yes?` isn't a yes.
- A line with a question mark that would have changed nothing anyway gets the same answer as without it.
  So `fly?` in spring is refused as `fly` is, and `lead clive?` says so if Clive is already named.
- A bare `lead` always answers, and so does `why`, even once the game is over.
- The end of input leaves the game, as `quit` does.
