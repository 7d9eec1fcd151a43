# Goose Law

Settle quarrels on a pond where every ruling becomes a precedent, and keep the flock friendly enough
to fly south together. It's a terminal game that reads and prints whole lines.

    stet build
    tmp/main              # a new pond
    tmp/main --seed 11    # the same pond and the same commands give the same game

In pond 11, answer the first case with `maud eggs`:

    The court finds for Maud: she has 6 more eggs.
    RULING 1: the bird with more eggs prevails.

    Case 2: Pickle v. Maud, over some pondweed.
      Maud wins under ruling 1: she has 6 more eggs.

## Playing

A case comes to you when no law fits or your laws disagree. The reason that you give becomes law, and
outranks the laws on the losing side. Under each choice you see who would resent it.

A loser resents the winner by 1 or 2, according to the stakes, and the loser's mate does by 1. Each
goose believes in one reason. It never resents a verdict given for that reason, and resents by 1 more
whoever wins against it, even in someone else's case. At 2, a goose won't fly directly behind the one
that it resents. A gosling who stays takes on its mother's grudges, except those from verdicts for the
reason that it believes in. Your score is the number of autumns on which the V takes everyone.

| Type | To |
|-|-|
| `2`, `older` or `maud older` | rule on the case |
| `next` | go on to the next season |
| `fly` | go south at the end of autumn, even if that leaves someone behind |
| `why`, `why 12` | trace the latest verdict, or case 12, to your rulings |
| `why maud`, `why maud pickle` | trace a bird's grudges, or one feud |
| `why ruling 3`, `why older` | see where a law came from |
| `why v` | draw today's best V, and trace why anyone is left out |
| `overturn 3`, `overturn 3 5`, `overturn older` | see who would queue for a rehearing, and confirm with `yes` |
| `flock`, `grudges`, `laws`, `look`, `help`, `quit` | look around, or leave |

## What's proved

- The geese decide a case exactly when one of your laws favors a bird and outranks every law that
  favors the other, and that bird wins. Only the other cases come to you.
- Under the same laws, two cases whose facts point the same way have the same winner, whichever bird
  brings them. The code that decides is given nothing but the laws and the facts.
- Your ruling settles its own case, for the bird and the reason that you chose. However you've ruled
  before, a case with any fact in it leaves you a reason that you may give.
- Every verdict on the record cites at least one of your rulings, for a reason that favors its winner.
- Every grudge that counts belongs to the latest verdict in some case, and is against its winner. Each
  grudge of such a verdict counts, unless one of the two birds has retired.
- No goose ever holds a grudge from a verdict given for the reason that it believes in, whether its own
  or inherited.
- No case is over a husband or a wife who is kin to either party, and no bird is ever married to its
  kin, by a first hearing or a rehearing. Working out who is kin (a parent, child, brother or sister) is
  only tested.
- Overturning a ruling reopens every case that was ever lost by it, and no other. No case stays closed
  on an overturned ruling.
- No bird in the V flies behind one that it won't follow, and if any V could take everyone, nobody is
  left behind.

## What's only tested

Reading the facts off the birds, and giving each something to plead. Who resents a verdict, by how
much, and how that adds up to a refusal. Which grudges a gosling inherits, who its parents are, and
that birds who aren't kin still court. What the seasons bring, who gets the husband, the score and the
end of the game. Reading commands, and all that's printed, including that `why` names each ruling
behind a verdict or a grudge. Simulated judges check that the game is neither hopeless nor a walkover.

That you rule only on a case that the laws can't settle, and only for a reason that isn't barred, is
also checked on every ruling.
