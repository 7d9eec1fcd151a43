// What the game tells a new player: its introduction, and the answer to `help`.
import ./grudges
import ./page { Page }

pub fn introduce(edit page: Page, pond: Int) {
  page.say("GOOSE LAW (pond {pond})")
  page.gap()
  page.say(introduction)
}

const introduction = """
  You have been appointed to the bench, which is by the bins. Whatever reason you give for a ruling becomes law, and the geese will apply it to everything. Losers hold grudges. In autumn the flock forms its V, and no bird will fly behind one that it can't abide. Get everyone south, for as many years as you can.
  """

pub fn show(edit page: Page) {
  for (command, meaning) in entries { page.item("  {command.pad_end(18)}", meaning) }
  page.gap()
  page.say(customs)
}

const entries: List<(Text, Text)> = [
  ("2", "Rule by choice 2. Its word works too, as in: maud older"),
  ("next", "Go on to the next season."),
  ("fly", "Go south at the end of autumn, with whoever can."),
  (
    "lead clive",
    "Name Clive to lead the V, from year to year. He takes the front unless that would leave more birds behind. To clear the post: lead nobody",
  ),
  ("lead", "Say who is named to lead."),
  ("why", "Trace the latest verdict back to your rulings."),
  ("why 12", "The same for case 12. Also: why ruling 3, or why older"),
  ("why maud", "Trace Maud's grudges. For just one feud: why maud pickle"),
  ("why v", "Draw today's best V, and trace why anyone is left out."),
  ("flock", "List the geese, and what each believes in."),
  ("grudges", "Show who resents whom, and how much."),
  ("laws", "List your rulings, and the ill will that rests on each."),
  (
    "overturn 3",
    "Strike out ruling 3, and rehear every case that was lost by it. You see the queue first. You can name several, or a whole reason, as in: overturn older",
  ),
  (
    "moot 3",
    "Try overturning ruling 3, and see what would come of it. It takes what overturn takes. Another moot adds to the one that's open.",
  ),
  ("adopt", "Make the whole moot real, once no rehearing is waiting."),
  ("drop", "Abandon the whole moot, at any point."),
  (
    "counsel",
    "Have the clerk try overturning each ruling alone, and name the best three that help.",
  ),
  ("look", "Show the case, the report or the moot's outcome again."),
  ("quit", "Leave. The game isn't saved."),
]

const customs = """
  A loser resents the winner by 1 or 2, according to the stakes, and the loser's mate resents the winner by 1. Each goose believes in one reason. It never resents a verdict given for that reason, and resents by 1 more whoever wins against it, even in someone else's case. At {grudges.breaking_point}, a goose won't fly directly behind the one that it resents. A grudge lasts until its case is reheard, or either bird retires.
  """
