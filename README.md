# Goose Law

Settle quarrels on a pond where every ruling becomes a precedent, and keep the flock friendly enough
to fly south together. It's a terminal game that reads and prints whole lines.

    stet build
    tmp/main              # a new pond
    tmp/main --seed 11    # the same pond and the same commands give the same game

In pond 11, answer the first case with `maud eggs`:

    The court finds for Maud: she has 6 more eggs.
    RULING 1: the bird with more eggs prevails.

    Case 2: Pickle v. Maud, over some pondweed.
      Maud wins under ruling 1: she has 6 more eggs.

## Playing

A case comes to you when no law fits or your laws disagree. The reason that you give becomes law, and
outranks the laws on the losing side. Under each choice you see who would resent it.

If your rulings go round in a circle, the one that breaks it reverses an earlier ranking: the latest
standing ruling on a pair prevails. Wherever the earlier one is shown, it's marked, as in
`[no longer holds against 'goslings', because of ruling 15]`.

A loser resents the winner by 1 or 2, according to the stakes, and the loser's mate does by 1. Each
goose believes in one reason. It never resents a verdict given for that reason, and resents by 1 more
whoever wins against it, even in someone else's case. At 2, a goose won't fly directly behind the one
that it resents. A gosling who stays takes on its mother's grudges, except those from verdicts for the
reason that it believes in. Your score is the number of autumns on which the V takes everyone.

| Type | To |
|-|-|
| `2`, `older` or `maud older` | rule on the case |
| `next` | go on to the next season |
| `fly` | go south at the end of autumn. The prompt warns if that would leave someone behind, which ends the game |
| `lead clive`, `lead nobody`, `lead` | name the bird who leads the V, clear the post, or ask who is named |
| `why`, `why 12` | trace the latest verdict, or case 12, to your rulings |
| `why maud`, `why maud pickle` | trace a bird's grudges and how it came to be married or single, or one feud |
| `why ruling 3`, `why older` | see where a law came from |
| `why v` | draw today's best V, and trace every refusal on the pond if anyone is left out or your leader can't lead |
| `overturn 3`, `overturn 3 5`, `overturn older` | see who would queue for a rehearing, and confirm with `yes` |
| `moot 3`, `moot 3 5`, `moot older` | try an overturning, and see what would come of it |
| `adopt`, `drop` | make the whole moot real, or abandon it |
| `counsel` | have the clerk find the best rulings to overturn |
| `flock`, `grudges`, `laws`, `look`, `help` | look around |
| `quit` or `q` | leave at once. You aren't asked to confirm, and the game isn't saved |

A line with a question mark is never an order. Where it would have changed something or left the game, as
`fly?`, `older?` or `yes?` might, the clerk does nothing and tells you so. Lines that only ask, such as
`why v?`, or `overturn 3?` outside a moot, are answered as usual.

The bird that you name with `lead` takes the front of the V, unless fewer birds could go with him there.
Then the V forms as if nobody were named, and the game tells you so. He keeps the post from year to
year, until you change it or he retires. You can change it in any season, even with a case at the bench,
but not in a moot or once the game is over.

Before an overturning, the clerk forecasts how many cases your other laws would reverse, uphold or send
back to you. Those figures hold only until you make a new ruling, which can change the rehearings that
follow it. `moot` shows the whole outcome.

A moot holds the rehearings, and you rule on those that come to you. Then it shows which refusals would
end or begin, whose mate would differ, and who would be left if the flock flew today. Until you `adopt`
or `drop` it, the season waits, your questions are answered for the moot's pond, and another `moot` or
`overturn` adds to it. You can drop it at any point, and adopt it when no rehearing is waiting.

For `counsel`, the clerk tries each standing ruling alone. At each rehearing that would come to you, he
takes the choice with the fewest `!` marks, then the least resentment, then the lowest number. He names
the best three that leave fewer birds behind than today, or as many with fewer refusals:

    Ruling 6: the bird who is more upset prevails.
      If overturned: 0 birds left behind, 26 refusals, 2 rehearings.
      The clerk chose 'witness' in case 31 and 'heavier' in case 37.

To follow that, type `moot 6`, `witness`, `heavier` and `adopt`. If he finds none, other choices or
several overturnings may still help.

## What's proved

These hold for every pond and every sequence of moves. They're about the game's record. That the game
acts on the choice, ruling or bird that you typed, and prints the record fully and truly, is only tested.
Nor do they say that the program never crashes, or that a move always ends.

**Verdicts**
- The geese decide a case exactly when one of your laws favors a bird and outranks every law that
  favors the other, and that bird wins. Only the other cases come to you.
- A ruling stands until you overturn it. If several laws would settle a case, the geese use the one with
  the earliest standing ruling. The verdict cites that ruling, each standing one that put its reason
  above a law of the loser's, and no other.
- Under the same laws, two cases whose facts point the same way have the same winner, the same reason
  and the same rulings cited, whichever bird brings them. The code that decides is given nothing but
  the laws and the facts.
- When a quarrel is drawn, each fact about the birds themselves, such as age, weight or a limp, favors
  the bird that it's true of, whatever chance brings. By how much is only tested.
- You may give any reason that favors a party, unless it's barred: you've ranked one of the other bird's
  laws above it. If that would bar them all, none is barred, so a case with any fact leaves you a choice.
- Your ruling settles its own case, for the bird and the reason that you chose, and ranks that reason
  above the loser's laws and nothing else.
- A ranking is found to be reversed just when its ruling stands and the geese don't obey it, and the
  ruling that's found to prevail is the latest standing one on that pair. Printing the mark is only tested.
- Every ruling was made in a case that's on the record. No verdict is ever rewritten, except to add a
  grudge.
- Food goes to the winner of the first hearing. A husband or a wife goes to each new winner, unless one
  of the two has retired, and that ends their old marriages and no others. Each hearing also records who
  lost last time. It changes nothing else about any bird, apart from grudges.

**Overturning**
- A ruling of the real pond falls only when you answer `yes` to a proposal, or adopt a moot. On a `yes`,
  every ruling in the proposal falls, and the others stand unchanged. That a proposal lasts for just one
  line is only tested.
- That reopens every case in which a verdict ever cited one of them, and no other. No case stays closed
  on an overturned ruling.
- Only the oldest waiting case is ever heard. So each reopened case is reheard before any newer one,
  once, and under the laws that stand by then.

**Moots and counsel**
- A moot's overturnings and rehearings follow the rules above. They draw nothing from chance, file no
  case and give none a first hearing.
- Counsel changes nothing. Nothing that you type in a moot, short of adopting it, changes the real pond,
  its latest verdict or what chance will bring, and `drop` always returns you to it.
- `adopt` works just when a moot is open and no rehearing is waiting. The laws are then the moot's, and
  so is every verdict that it had, with its grudges. So are the marriages, until the court carries on
  and a new case changes one.
- The comparison finds just the refusals that would end or begin, and the birds whose mate would differ.
- Counsel names three rulings that help, or all that do if there are fewer, best first. By the clerk's
  figures, none that's left out is better. That he tries every ruling, gets its figures right and names
  none twice is only tested.

**Grudges**
- Every verdict causes just the grudges that "Playing" describes, at those weights, and its loser
  resents a rehearing by 1 more. Nobody who has retired resents or is resented. The stakes of each thing
  come from a table, and are only proved to be 1 or 2.
- A gosling who stays begins with exactly the grudges that its mother held just before it hatched, at
  the same weights, even if she retires. Left out are those from verdicts for the reason that it
  believes in, and those against a bird who retires. No grudge comes about in any third way.
- No goose ever holds a grudge from a verdict given for the reason that it believes in, or two grudges
  from one verdict.
- The grudges that count are just those of each case's latest verdict, against its winner, while both
  birds live on the pond. Each counts once.

**The flight**
- A goose won't follow a bird exactly when those grudges against it add up to 2 or more. No bird in the
  V flies behind one that it won't follow, and if any V could take everyone, nobody is left behind.
- The list of refusals that `why v` works from has every real one and no other, and by itself rules out
  any V larger than the one that's drawn.
- Your score is the number of autumns on which everyone went south. The game ends when the flock
  leaves and no V can take everyone, and at no other time. Only `fly` can end it.

**The leader**
- All that's said of the flight holds whoever is named. The named bird is in front if any V as large as
  the best can have him there. Otherwise the V is the one that would form with nobody named.
- Naming a leader changes no verdict, grudge or marriage, and nothing that chance brings. It's proved
  that typing `lead` changes nothing but who is named. That the later cases and seasons then go just as
  they would have is only tested.
- `lead` takes any bird who lives on the pond, or `nobody`. With another name, in a moot or once the game
  is over, it leaves the post as it was.
- A new game has nobody named, and a moot has the real pond's leader. Only `lead` or the bird's
  retirement changes who is named. His retirement always leaves the post vacant, and is entered in the
  news.

**Asking**
- Only a ruling, `next`, `fly`, a `yes` to a proposal, changing the leader, or opening, adding to or
  ending a moot changes the pond that you see. Asking why, a bare `lead`, looking around and answering
  `no` leave it as it was, including what chance will bring.
- A line with a question mark never changes the pond, a moot or what chance will bring, and never leaves
  the game. At most it makes or withdraws a proposal to overturn. The clerk's answer is only tested.

**Marriages**
- Every married bird lives on the pond, and is its mate's mate. A new season marries nobody, and ends a
  marriage just if one of the two retires.
- Every change of mate is recorded once, with the hearing or the retirement that caused it, and none is
  recorded that didn't happen. A bird's latest change, which is the one that `why` tells of, gives the
  mate that it has today. A bird with none is married or single as it arrived.
- No case is over a husband or a wife who is kin to either party, and no bird is ever married to its
  kin, by a first hearing or a rehearing. Kin are parents, children, brothers and sisters, according to
  the flock's list of parents. That the list has just the right birds on it is only tested.

## What's only tested

- What the seasons bring and what that does to the birds, who retires, and how many quarrels there are.
- That each party has something to plead, and that birds who aren't kin still court.
- Which V is chosen if several are equally large, apart from the named leader's place. A test compares
  it with a list of every possible V.
- Reading commands, and all that's printed. In drawn games with rehearings, tests compare the record
  with what `why` says of each case, ruling and feud, and with each announcement, the queue for a
  rehearing, the table of grudges, the ill will beside each law and the warning under a choice. They
  also check the news of each hatching, and that the refusals printed by `why v` are real, cite the
  right rulings and rule out any larger V. A plain model of the marriages checks what the verdicts and
  `why` say of those.
- What each grudge says was lost, the marks on reversed rankings, the counts of cases in the season's
  report, and that a forecast holds until you rule. Tests read each off the screen in drawn games.
- That the autumn prompt warns just when flying would end the game, and names who would be left.
- That adopting a moot of one overturning gives the same game as `overturn`, `yes` and the same rulings.
- That following counsel gives its figures. In drawn games, a test does the clerk's work by typing each
  moot and reading the screen, and compares his answer with that.
- That counsel answers with 1,000 cases and 100 standing rulings. Its time, about a tenth of a second,
  was measured by hand.
- That the same pond and the same commands give the same game, and that no input crashes it.
- That the game is neither hopeless nor a walkover, by simulated judges.

## What's checked as you play

On every ruling, the game checks that the laws can't settle the case, and that the reason isn't barred.
It also checks that nothing is overturned once the game is over, that a season doesn't end with a case
waiting or a moot open, that there's no adoption or counsel while a rehearing is waiting, and that no
leader is named in a moot, after the end or in retirement. The commands refuse those moves first, so
only a bug could trip a check, which would stop the program.
