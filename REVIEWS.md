# Reviews

## 2027-01-06, at 843eb53

**No bug found.**

### What I tried
- I read all the code, and played about 75 random games through the built program, the longest of 27
  years and 1,294 cases. They mixed rulings, overturnings, moots, counsel and `lead`, and had about
  200,000 rehearings and 1,600 circular cases.
- A separate model of the rules, which read only the screen, checked every verdict and what it cited.
  At random moments it checked the grudges, the marriages, the figures in `laws`, the V with and without
  a leader, and the refusals in `why v`. It also checked moots' comparisons, and that following counsel
  gave its figures. It found no difference. Counsel took 0.15 s at most.
- I tried extreme numbers and seeds, bytes that aren't UTF-8, NULs, tabs, CRLF, stray punctuation, a
  ruling named twice, `adopt`, `drop` and `yes` with nothing open, and input that's closed or a folder.

### For the owner to decide
Each follows NOTES.md, but could disappoint a player.

1. **The named leader doesn't always lead,** though the ticket says that he does. This is the open
   question in NOTES.md. Pond 5408: `eggs`, `bitten`, `next`, `louder`, `older`, `next`, `older`, `fly`,
   `next`, `next`, `upset`, `first`, `next`, `moot 3`, `adopt`, `lead maud`, `fly`. Pickle leads, since a
   bird would be left with Maud in front. If she was named earlier, the moot's comparison, the report and
   the autumn prompt don't mention it, so a player who doesn't ask first hears of it in the flight.
2. **`q` or the end of input loses the game at once.** Nothing is saved and nothing is asked, though a
   game can run to hundreds of moves. Pond 11: `older`, `q`. Neither `help` nor README.md mentions `q`.
3. **The record can say that a bird "lost" a husband whom she keeps.** An upheld verdict moves no spouse,
   even one who has since married the loser. Pond 658: `1`, `1`, `overturn 1 2`, `yes`, `3`, `1`. `why 3`
   says of the rehearing, "Pickle was married to Winifred, who lost Pickle (a husband)", while
   `why winifred` says, rightly, that they've been married since case 4. She lost only the case, but it
   reads like the end of a marriage that didn't end (rule 11).

### Claims that say less than README.md did
In a scratch copy, all 204 claims still held with both of these slips. A test caught each.
- A new season draws once more from chance if a leader is named. So rule 15 is proved of the command
  `lead`, and only tested of the play that follows.
- Counsel names its best ruling three times, in place of the best three.
