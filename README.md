# Goose Law

Goose Law is a terminal game in which you are the judge of a pond. You settle a quarrel by giving a
reason. That reason becomes law, and the geese apply it themselves to every later quarrel. Losers hold
grudges, and no bird will fly behind one that it resents too much. Each autumn the flock forms its V, and
your score is the number of years in which you get everyone south.

## An example

Build the game with `stet build`, and start it with `tmp/main`. Each game is on a new pond, unless you
choose one with `--seed`. The same pond and the same commands always give the same game.

This command plays pond 11. It types `eggs` at the first prompt, and `quit` at the second.

```
printf 'eggs\nquit\n' | tmp/main --seed 11
```

It prints this:

```
GOOSE LAW (pond 11)

You have been appointed to the bench, which is by the bins. Whatever reason you
give for a ruling becomes law, and the geese will apply it to everything.
Losers hold grudges. In autumn the flock forms its V, and no bird will fly
behind one that it can't abide. Get everyone south, for as many years as you
can.

== SPRING OF YEAR 1 ===========================================================
Eggs have been laid by Maud and Agnes.
A DOG has visited. Clive has a limp. The dog has a worse one.

CASE 1: Maud v. Pickle, over the sunny rock
Both claim it. Neither has blinked since Tuesday.
No law fits.

For Maud:
   1  older     she is older, by 3 years
                  -> Pickle +2!
   2  eggs      she has 6 more eggs
                  -> Pickle +2!

For Pickle:
   3  first     he was there first, by 2 seconds
                  -> Maud +2!, Hector +1, Clive +1

Each arrow shows who would resent the winner, and by how much. A ! marks a bird
who would reach 2, and refuse to fly behind the winner.

> Your ruling in case 1? Type a number, or help.

The court finds for Maud: she has 6 more eggs.
RULING 1: the bird with more eggs prevails.

Case 2: Pickle v. Maud, over some pondweed.
  Maud wins under ruling 1: she has 6 more eggs.

Case 3: Hector v. Agnes, over right of way on the bank.
  Agnes wins under ruling 1: she has 5 more eggs.

CASE 4: Beryl v. Clive, over some pondweed
Each party has one end of it.
No law fits.

For Beryl:
   1  witness   she has 6 witnesses, from among the moorhens
                  -> Agnes +1, Clive +1

For Clive:
   2  limp      he has a limp
                  -> Beryl +1
   3  please    he said please, 6 times
                  -> Beryl +1

> Your ruling in case 4? Type a number, or help.
The court rises.
```

## How to play

You type one command on each line. **Type a reason as its one word:** `eggs`, and not "she has eggs".
**Separate several rulings by spaces:** `overturn 1 2`, and not `overturn 1,2`.

| Type | To |
|-|-|
| `2`, `older` or `maud older` | rule on the case |
| `next` | go on to the next season |
| `fly` | go south at the end of autumn |
| `lead clive`, `lead nobody`, `lead` | name the bird who leads the V, clear the post, or ask who is named |
| `why`, `why 12` | trace the latest verdict, or case 12, to your rulings |
| `why maud`, `why maud pickle` | trace a bird's grudges and how it came to be married or single, or one feud |
| `why ruling 3`, `why older` | see where a law came from |
| `why v` | draw today's best V, and trace every refusal if anyone is left out or your leader can't lead |
| `overturn 3`, `overturn 3 5`, `overturn older` | see who would queue for a rehearing, and then confirm with `yes` |
| `moot 3`, `moot 3 5`, `moot older` | try an overturning, and see what would come of it |
| `adopt`, `drop` | make the whole moot real, or abandon it |
| `counsel` | have the clerk find the best rulings to overturn |
| `flock`, `grudges`, `laws`, `look`, `help` | look around |
| `quit` or `q` | leave at once, without being asked to confirm and without saving the game |

A line with a question mark is never an order. Where it would have changed something or left the game, as
`fly?` or `yes?` might, the clerk does nothing and tells you so. A line that only asks, such as `why v?`,
or `overturn 3?` outside a moot, is answered as usual.

### Ruling
A case comes to you when no law fits or your laws disagree. The reason that you give becomes law, and
outranks the laws on the losing side. If several laws would settle a case, the geese use the one with the
earliest standing ruling. They cite that ruling, and each standing one that put it above a law of the
loser's. Food goes to the winner, and so does a husband or a wife, which ends their old marriages.

A reason is barred if you have ranked one of the other bird's laws above it. If that would bar them all,
your rulings go round in a circle, and you may give any. Your new ruling then reverses an earlier ranking,
since the latest standing ruling on a pair prevails. Wherever the earlier one is shown, it is marked, as in
"[no longer holds against 'goslings', because of ruling 15]".

### Grudges and the flight
Under each choice you see who would resent it. The loser resents the winner by 1 or 2, according to the
stakes, and the loser's mate does by 1. Each goose believes in one reason. It never resents a verdict given
for that reason, and resents by 1 more whoever wins against it, even in someone else's case.

A grudge lasts until its case is reheard or either bird retires, and a retired bird neither resents nor is
resented. A gosling who stays takes on its mother's grudges, except those from verdicts for the reason
that it believes in.

When its grudges against one bird add up to 2, a goose won't fly directly behind that bird. The game ends
on the first autumn that leaves anyone behind, and the prompt warns you if flying would do that.

The bird that you name with `lead` takes the front of the V, unless fewer birds could go with him there.
Then the V forms as if nobody were named. A new game has nobody named. You can name any bird who lives on
the pond, in any season and even with a case at the bench, but not in a moot or once the game is over. He
keeps the post until you change it or he retires, when the news says that it is vacant.

### Changing your mind
When you overturn a ruling, every case that was ever lost by it is reheard under today's laws, before any
newer case. A rehearing replaces the case's grudges, and its loser resents it by 1 more. A husband or a
wife goes to a new winner, unless one of the two has retired, but food isn't given back.

Before you confirm, the clerk forecasts how many cases your other laws would reverse, uphold or send back
to you. Those figures hold only until you make a new ruling, which can change the rehearings after it.

A moot shows the whole outcome. It holds the rehearings, and you rule on those that come to you. Then it
shows which refusals would end or begin, whose mate would differ, and who would be left if the flock flew
today. While it is open, the season waits and no case gets a first hearing. You are answered for the moot's
pond, which has the real pond's leader, and another `moot` or `overturn` adds to it. You can `drop` it at
any point, which returns you to the real pond and its latest verdict. You can `adopt` it when no rehearing
is waiting, and the court then carries on with the season.

For `counsel`, the clerk tries overturning each standing ruling alone. At each rehearing that would come to
you, he takes the choice with the fewest `!` marks, then the least resentment, then the lowest number. He
names the best three rulings that leave fewer birds behind than today, or as many with fewer refusals. To
follow his advice, open a moot of that ruling, give the reasons that he chose, and adopt it. If he finds
none, other choices or several overturnings may still help.

## What is proved

`stet prove` proves these for every pond and every sequence of moves. They are about the record that the
game keeps once a move has finished, and not about what it prints.

- **Verdicts follow your laws.** The geese decide a case exactly when a law favors one bird and outranks
  every law that favors the other. They use and cite the rulings that "Ruling" describes. Under the same
  laws, two cases whose facts point the same way get the same verdict, whichever bird brings them.
- **Chance can't bend a fact.** When a quarrel is drawn, each fact about the birds themselves, such as age
  or a limp, favors the bird that it is true of.
- **Your ruling is law at once.** A case with any fact leaves you a choice, and your choices are just the
  reasons that aren't barred. The ruling settles its own case, and ranks its reason above the loser's laws
  and nothing else. A standing ranking is found to be reversed just when the geese don't obey it.
- **The record is kept.** Every ruling was made in a case that is on the record, and no verdict is
  rewritten, except to add a grudge. A verdict awards food and mates as described above, and notes who lost
  last time. Apart from grudges, it changes nothing else about any bird.
- **Overturning is fair.** A real ruling falls only on a `yes` to a proposal, or when you adopt a moot. That
  reopens just the cases in which a verdict ever cited it. Each is reheard once, before any newer case.
- **Grudges follow the customs.** A verdict causes just the grudges described above, at those weights. A
  gosling begins with exactly its mother's, even if she retires, less those that its belief forbids and
  those against a bird who retires. No grudge arises in any other way, and none counts twice or after it
  has ended. No goose ever resents a verdict given for the reason that it believes in.
- **The V is the best there is.** No bird flies behind one that it won't follow, and no V could be larger.
  The named leader is in front if any V as large can have him there, and otherwise it forms as if nobody
  were named. The list of refusals that `why v` works from has every real one and no other.
- **The score is right.** It counts the autumns on which everyone went south. Only `fly` can end the game,
  and it ends just when the flock leaves and no V can take everyone.
- **Asking changes nothing.** Asking why, looking around, counsel and any line with a question mark leave
  the pond as it was, along with what chance will bring. A line with a question mark never quits.
- **A moot leaves no trace until you adopt it.** It draws nothing from chance and holds no first hearing.
  Adopting it keeps its laws, verdicts and grudges, and its marriages until a new case changes one. The
  comparison finds just the refusals and mates that differ.
- **Counsel is well ranked.** By the clerk's own figures, each ruling that he names helps, the best comes
  first, and none that he tried and left out is better.
- **Typing `lead` changes only who is named.** Nothing else changes that, except the bird's retirement,
  which always leaves the post vacant.
- **Marriages are sound.** Every married bird lives on the pond and is its mate's mate. A new season
  marries nobody, and ends a marriage only by a retirement. Every change of mate is recorded once, with its
  cause, and none that didn't happen. By the flock's list of parents, no bird marries its parent, child,
  brother or sister, and no case is over a husband or a wife who is such kin to either party.

## What is only tested

`stet test --scripts` tries these on chosen examples, and many of them in games that are drawn at random.

- The game reads your commands rightly, and acts on the choice, ruling or bird that you typed. A proposal
  to overturn lasts for just one line.
- What it prints is true to the record. That covers `why`, the announcements, the news, the reports, the
  tables, the marks on reversed rankings, the forecast, the warnings and all the clerk's replies.
- The seasons bring what they should, the right bird retires, and there are the right number of quarrels.
  Each party has something to plead, and the margins of the facts are right.
- Whether the stakes of a thing are 1 or 2 comes from a table, of which the tests try a few entries.
- The list of parents has just the right birds on it, and birds who aren't kin still court.
- Among Vs that are equally large, seniority decides the places that a named leader doesn't take.
- Naming a leader changes nothing in the later cases and seasons.
- Adopting a moot of one overturning gives the same game as `overturn`, `yes` and the same rulings.
- The clerk tries every ruling and names none twice, and following his counsel gives his figures. He can
  answer with 1,000 cases and 100 standing rulings. His speed there was only measured by hand.
- The same pond and the same commands give the same game, every move ends, and no input crashes it.
- The game is neither hopeless nor a walkover for simulated judges.

## What is checked as you play

The game checks each move again as it makes it. It checks that a case that you rule on is one that the laws
can't settle, and that your reason isn't barred. It also checks that an overturning, an adoption, a drop,
counsel, a change of leader or the end of a season comes at a time when it is allowed. The clerk denies
such commands first, so only a bug could trip a check, which would stop the program.
