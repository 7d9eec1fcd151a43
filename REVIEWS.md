# Reviews

## 2027-01-06, at 843eb53

**No bug found.**

### What I tried
- I read all the code, and played about 75 random games through the built program, the longest of 27
  years and 1,294 cases. They mixed rulings, overturnings, moots, counsel and `lead`, and had about
  200,000 rehearings and 1,600 circular cases.
- A separate model of the rules, which read only the screen, checked every verdict and what it cited.
  At random moments it checked the grudges, the marriages, the figures in `laws`, the V with and without
  a leader, and the refusals in `why v`. It also checked moots' comparisons, and that following counsel
  gave its figures. It found no difference. Counsel took 0.15 s at most.
- I tried extreme numbers and seeds, bytes that aren't UTF-8, NULs, tabs, CRLF, stray punctuation, a
  ruling named twice, `adopt`, `drop` and `yes` with nothing open, and input that's closed or a folder.

### For the owner to decide
Each follows NOTES.md, but could disappoint a player.

1. **The named leader doesn't always lead,** though the ticket says that he does. This is the open
   question in NOTES.md. Pond 5408: `eggs`, `bitten`, `next`, `louder`, `older`, `next`, `older`, `fly`,
   `next`, `next`, `upset`, `first`, `next`, `moot 3`, `adopt`, `lead maud`, `fly`. Pickle leads, since a
   bird would be left with Maud in front. If she was named earlier, the moot's comparison, the report and
   the autumn prompt don't mention it, so a player who doesn't ask first hears of it in the flight.
2. **`q` or the end of input loses the game at once.** Nothing is saved and nothing is asked, though a
   game can run to hundreds of moves. Pond 11: `older`, `q`. Neither `help` nor README.md mentions `q`.
3. **The record can say that a bird "lost" a husband whom she keeps.** An upheld verdict moves no spouse,
   even one who has since married the loser. Pond 658: `1`, `1`, `overturn 1 2`, `yes`, `3`, `1`. `why 3`
   says of the rehearing, "Pickle was married to Winifred, who lost Pickle (a husband)", while
   `why winifred` says, rightly, that they've been married since case 4. She lost only the case, but it
   reads like the end of a marriage that didn't end (rule 11).

### Claims that say less than README.md did
In a scratch copy, all 204 claims still held with both of these slips. A test caught each.
- A new season draws once more from chance if a leader is named. So rule 15 is proved of the command
  `lead`, and only tested of the play that follows.
- Counsel names its best ruling three times, in place of the best three.

## 2027-01-06, second review, at a9f4f7c

**One small bug,** in a figure of the season's report. It changes no verdict, grudge or score.

### The bug: the report credits a ruling with more cases than it settled
- **Input.** Pond 392: `older`, `louder`, `next`, `heavier`, `next`, `heavier`, `next`, `louder`,
  `overturn 2`, `yes`, `overturn 4`, `yes`, `heavier`, `overturn 6`, `yes`, `heavier`, `laws`.
- **The right answer.** Ruling 3 settled 3 cases that winter, in 7 hearings. `why 5`, `why 19` and `why 21`
  show them. Elsewhere a case is one numbered quarrel, however often it's heard.
- **What it did.** The report says, "Ruling 3 ('heavier') settled 7 cases". Straight after, `laws` gives
  that ruling 5 cases in the whole game.
- **One overturning is enough.** Pond 456: `eggs`, `louder`, `bitten`, `louder`, `overturn 1 4`, `yes`,
  `older`, `heavier`. The report says that ruling 2 "settled 3 cases". The geese settled two by it, cases
  5 and 7, and the line names just those two subjects. They heard case 7 twice.

### What I tried
- I read all the code, and played 600 random games with frequent overturnings through the built program,
  checking the screens that the first review's model didn't.
  - About 27,000 season reports, 15,000 queues for a rehearing, and birds' lists of cases won and lost,
    against `why` for every case and the table of grudges. About 3,000 of the reports had the bug above.
  - About 14,000 seasons' news and 9,000 cases' facts, against `flock`. There was no difference.
- I played 12 games that used moots to stay alive, reaching 35 years, 1,828 cases and over 1,400 rulings.
  Three went past the point where names come round again, as in Clive2. Nothing crashed, and counsel took
  0.31 s at most.
- I played on a pseudo-terminal, with backspace, an arrow key, pasted lines and Ctrl-D, and gave the game
  its own output as input.

### For the owner to decide
1. **The forecast before an overturning reads as a promise.** It leaves out the rulings that you'll make
   at the rehearings, and neither the screen, README.md nor NOTES.md says so. Pond 526: `eggs`, `louder`,
   `overturn 1` says that your other laws would "send 1 back to you". After `yes`, `older`, `witness` and
   `older`, three have come back. The number differed in 44% of about 12,000 overturnings, and was too low
   in 2%.
2. **A ranking that was reversed to break a circle still reads as law.** Pond 872: `first`, `upset`,
   `older`, `next`, `next`, `first`, `next`, `louder`, `next`, `eggs`, `turn`, `upset`, `turn`, `next`,
   `goslings`, `turn`, `upset`, `next`, `goslings`, `turn`, `next`, `goslings`. `laws` and `why goslings`
   now put 'upset' above 'goslings' by ruling 12, and 'goslings' above 'upset' by ruling 15. By NOTES.md
   the later one prevails, but neither screen says so, and `why ruling 12` gives only the old ranking.
3. **A question mark doesn't make a question.** Pond 11: `older?` makes ruling 1. At the autumn warning,
   `fly?` ends the game. A bare `?` gives help, so a player might try either to ask what the word means.
4. **Overturning several rulings is a little awkward.** Pond 11: `eggs`, `1`. `overturn 1 2` works, but
   the clerk doesn't follow `overturn 1,2`, or his own wording, `overturn rulings 1 and 2`. With a dozen
   rulings or so, the prompt wraps and loses its `> `, so its last line can be just "no."
