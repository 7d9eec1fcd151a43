# Notes

## Open questions about the spec
None.

## Rules that must always hold
1. The same facts under the same laws always give the same verdict. Chance changes only the
   circumstances.
2. A case comes to me only when no law fits or my laws disagree. The geese never decide one against
   a law of mine, unless I ranked it below the one that they used.
3. My ruling is law at once: on the same facts, the geese would pick the same winner for the same
   reason.
4. Asking why traces every verdict and every grudge to rulings that I made.
5. When I overturn a ruling, every goose who ever lost by it gets a rehearing, and no other case is
   reopened.
6. No bird flies behind a goose that it won't tolerate, and nobody is left behind if some V could
   take everyone.
7. No goose ever resents a verdict given for the reason that it believes in, however it came by its
   grudges.
8. A gosling who stays begins with exactly the grudges that its mother held just before it hatched, at
   the same weights, whether or not she retires to make room. Left out are those that rule 7 forbids it,
   and those against a bird who retires. The record says nothing untrue about them.
9. No bird is ever married to its parent, child, brother or sister, by a first hearing or a rehearing.
10. The refusals that `why v` traces are by themselves enough to rule out any larger V, and each is real.
11. Every marriage that a verdict made or ended can be traced by `why` to my rulings, and the record tells
    of none that didn't happen.
12. Counsel and a dropped moot leave no trace: the game goes on as if I'd never asked, chance included.
13. What I adopt is exactly what the moot showed: the same rulings, verdicts, grudges and marriages.
14. If I follow a piece of counsel, in a moot, I get exactly the figures that it gave.
15. Naming a leader changes no verdict, grudge or marriage, and nothing that chance brings.
16. With nobody named, the game plays exactly as it would if there were no `lead`.
17. A line with a question mark never changes the pond, a moot or what chance will bring, and never
    leaves the game.
18. Every ranking that's shown unmarked in a standing ruling is one that the geese obey today.

## Other rules
- A ruling on a clash puts its reason above each law on the losing side, so that the same clash never
  returns.
- Ranks don't chain. Putting 'older' above 'first' and 'first' above 'eggs' leaves 'older' against
  'eggs' to the player.
- A reason is barred in a case if a ruling put one of the other side's laws above it. If that would
  bar every reason, the rulings go round in a circle: any may be given, and the new ruling prevails
  over the old one on that pair, with no rehearings.
- The mark on a reversed ranking names the latest standing ruling on that pair. It goes if the ranking
  holds again, by an overturning or another circle. An overturned ruling is never marked, and nor is a
  ranking whose lower reason has only ceased to be law.
- If several laws would settle a case, the one with the earliest standing ruling is cited. A goose
  loses "by" that ruling, and by every standing one that ranked its reason above her laws. Where two
  standing rulings rank the same pair the same way, as circles can leave them, she loses by both, so
  overturning either reopens her case.
- A reason stays law while any standing ruling gives it.
- A goose queues for every case that she ever lost by an overturned ruling, even if it has been reheard
  since, or she has left the flock.
- Beside each ruling, `laws` counts the cases that overturning it would reopen, and the grudges that
  `why` traces to it today. A grudge from a rehearing rests only on the rulings cited there.
- The season's report counts a case once under a ruling, however often the geese settled it by that ruling
  that season. A hearing goes under the first ruling that it cites, so a case can count under two rulings
  only by different hearings. "Beryl lost 10 times" counts hearings.
- A case keeps the facts that it was filed with, even if it waits through an overturning whose rehearings
  change who lost last time.
- A rehearing uses the facts on the record and today's laws, and comes before any newer case. It
  replaces the case's grudges, and its loser resents it by 1 more. A husband or a wife changes hands if
  the verdict is reversed and neither newlywed has retired. Food isn't given back.
- A verdict that leaves a bird single who isn't a party says so, and who has left that bird. `why` with
  the case's number repeats it under that hearing. A loser who is left single isn't announced.
- `why` with the name of a bird on the pond gives the verdict that last changed its marriage, with the
  rulings cited at that hearing, even if the case has been reheard since. If the last change was its
  mate's retirement, it says that, and if there has been none, nothing. A verdict that gives a bird the
  mate that it already has is no change.
- A grudge from a case over a husband or a wife says that the loser lost the case, as in "lost the case
  over Pickle (a husband)", whoever holds it and whether or not a marriage ended.
- A grudge, inherited or not, lasts until its case is reheard or either bird retires. A mother keeps
  the grudges that she hands down. Nobody resents a retired bird who wins a rehearing.
- The news says that a gosling was taught all its mother's grudges unless it passed one over for its
  belief. One that only lapses, with a bird who retires as it hatches, doesn't count as passed over.
- No case is brought over a husband or a wife who is the parent, child, brother or sister of either
  party. Where none can be brought, the birds quarrel over something else, so the season has as many
  quarrels. Kin reach no further: a bird may marry a grandparent, or a gander who was her mother's mate
  when the eggs were laid but not when they hatched.
- A gosling's parents are its mother and the mate that she has when it hatches, if any, even if one of
  them retires to make room. One shared parent makes a brother or sister, retired or not. Founders and
  strangers have no parents on the pond.
- The pond holds eight. When another bird arrives at a full pond, the eldest retires.
- A season has four quarrels in year 1, five in years 2 and 3, six in years 4 and 5, and so on. A flood
  adds one and a sandwich two, and the first spring also has Maud v. Pickle. The court sits in winter
  too, in the south.
- Age counts in whole years and weight in whole pounds. Food that's won adds weight until spring.
- The V has one leader and two arms that differ by at most one bird. If several Vs are equally large,
  the named leader takes the front if any of them allows it. Then the places nearest the front go to the
  birds who have been in the flock longest. So a name can change who is left behind, but not how many.
- If every V with the named leader in front is smaller than the best, he is passed over: the V is the one
  that would form with nobody named, even if it leaves him behind. He keeps the post. `lead`, `why v` and
  the flight say so, and `why v` then traces every refusal, even if everyone can go.
- A leader stays named until I name another, type `lead nobody`, or he retires, when that season's news
  says that the post is vacant. A new game has nobody named, and a moot has the real pond's leader.
- `lead` refuses a bird who has retired, and a name that the pond has never had. In a moot or once the
  game is over, it refuses any name, and `nobody`. A bare `lead` always answers.
- When a bird is left out, `why v` first gives each refusal by or of such a bird, with its cases and
  rulings. The others follow, in one entry for each bird who is refused, with the rulings behind each
  refusal. Like the report, it names any birds whom nobody will follow.
- `y` is short for `yes`. `n` is short for `no` when the game has just asked for one, and otherwise for
  `next`. Any line but a yes withdraws a proposal to overturn, and is then read as a command. That
  goes for `moot`, `counsel` and `lead` too, even if they're refused. `yes?` isn't a yes.
- A line with a question mark that would have changed nothing anyway gets the same answer as without it.
  So `fly?` in spring is refused as `fly` is, and `lead clive?` says so if Clive is already named.
- `moot` takes what `overturn` takes, and is refused where that is. A refused `moot` opens none. In a
  moot, `moot` and `overturn` both add to it without asking, and can overturn a ruling made in it.
- A moot holds every waiting rehearing by the usual rules, including any that was already waiting on the
  real pond. It gives no case a first hearing and draws nothing from chance, so `next` and `fly` are
  refused. Every prompt in it says that it's a moot, and every question is answered for its pond.
- When no rehearing is waiting, a moot is compared with the real pond, however many overturnings it has:
  the refusals that would end and begin, the mates that would differ, and who would be left before and
  after. It says so where there are none.
- `adopt` is refused while a rehearing is waiting. It holds and announces none again, and the court
  carries on with the season. After one overturning, the game is as after `overturn`, `yes` and the same
  rulings.
- `drop` works at any point. It frees the numbers of the moot's rulings, and a bare `why` means the
  latest real verdict again.
- `counsel` tries each standing ruling alone, as a moot would, from the moot's pond if one is open. Where
  a rehearing would come to me, the clerk takes the choice with the fewest `!` marks, then the least
  resentment in all (the sum of the figures under it), then the lowest number.
- A ruling helps if overturning it leaves fewer birds behind than today, or as many with fewer refusals.
  A refusal is one bird that won't follow one other. Counsel gives the best three that help: fewest left
  behind, then fewest refusals, then fewest rehearings, then lowest number. If none helps, it says only
  that it found none by this method.
- `counsel` is refused while a rehearing is waiting, in a moot or not, and once the game is over. It
  answers within two seconds with 1,000 cases and 100 standing rulings.
- `next` won't leave a bird behind. Only `fly` will, and it doesn't ask again. When it would, the prompt
  at the end of autumn names each bird who would be left, says that flying ends the game, and points to
  `counsel`, `overturn` and `why v`. It never splits a command across lines.
- The game ends on the first autumn that leaves a bird behind. You can still ask why.
- The end of input leaves the game, as `quit` does. A game isn't saved.
