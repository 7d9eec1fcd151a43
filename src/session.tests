import random { Rng }
import ./helpers

fn Session.reply(edit self, line: Str) -> Text { helpers.prose(@respond(line)) }

test "a ruling can be given by number or in words" {
  var by_number = Session(1), in_words = Session(1)
  reason = by_number.game.choices(0)[0].reason
  expect by_number.reply("1") == in_words.reply(reason.name)
  expect by_number.game.court.book.rulings[0].reason == reason
}

test "a ruling that doesn't fit the case is refused, and changes nothing" {
  var session = Session(1)
  for line in ["0", "-1", "99", "-9223372036854775808"] {
    expect session.reply(line).starts_with("No choice has that number.")
  }

  expect session.reply("goslings").starts_with("That reason favors neither party.")
  expect session.reply("pickle older").starts_with("That reason favors Maud.")
  expect session.reply("next").starts_with("The parties are still waiting.")
  expect session.game.court.book.rulings.is_empty() and session.game.case_at_bench() == 0
}

// Plays until there's a case at the bench in which a reason is barred.
fn session_with_a_bar() -> Session {
  var session = Session(1)
  loop {
    if session.game.case_at_bench() is some(id) {
      if session.game.choices(id).size < session.game.court.cases[id].quarrel.facts.by_reason.size {
        return session
      }

      _ = session.respond("1")
    } else {
      session.game.next_season()
    }
  }
}

test "each number gives the reason that's shown beside it, and a barred reason is refused" {
  var session = session_with_a_bar()
  id = session.game.case_at_bench() else panic("there's a case")
  shown = session.respond("look").lines.map(line => line.words().map(word => "{word}"))
  book = copy session.game.court.book
  for reason, fact in session.game.court.cases[id].quarrel.facts.by_reason {
    row = shown.first_where(words => words.get(1) == reason.name) else panic("it isn't shown")
    var in_words = copy session, by_number = copy session
    reply = in_words.reply(reason.name)
    if row[0] == "-" {
      expect reply.starts_with("That reason is barred here") and in_words.game.court.book == book
    } else {
      expect by_number.reply(row[0]) == reply
      decision = by_number.game.court.cases[id].verdicts.last()?.decision
      expect decision?.reason == reason and decision?.winner == fact.side
    }
  }
}

test "overturn strikes out every ruling that it names, by number or by reason, and no other" {
  (played, _) = play(1403, "1 1 1")
  expect played.game.court.book.rulings.map(ruling => ruling.reason) == [:older, :turn, :turn]

  outcomes: List<(Text, List<RulingId>)> = [
    ("overturn 2", [0, 2]),
    ("overturn 3 1", [1]),
    ("overturn 3 3", [0, 1]),
    ("overturn turn", [0]),
    ("overturn 1 4", [0, 1, 2]),
    ("overturn 0", [0, 1, 2]),
    ("overturn", [0, 1, 2]),
  ]

  for (line, left) in outcomes {
    var session = copy played
    _ = session.respond(line)
    _ = session.respond("yes")
    expect session.game.court.book.standing() == left
  }
}

test "the flock flies only in autumn, and the player is told the score" {
  var (session, _) = play(1403, "1 1 1")
  expect session.reply("fly").starts_with("The flock flies at the end of autumn.")

  var flights = 0
  while not session.game.is_over {
    helpers.rule_through_season(edit session.game)
    is_whole = session.game.flight().left_behind.is_empty()
    expect session.reply("look").contains("everyone could go") == is_whole

    is_autumn = session.game.date.season is :autumn
    reply = session.reply(if is_autumn { "fly" } else { "next" })
    if is_autumn and is_whole { flights += 1 }
    expect reply.contains("You have got everyone south for {flights} year")
      == (is_autumn and is_whole)
    expect reply.contains("THE END. You got everyone south for {flights} year")
      == (is_autumn and not is_whole)
  }

  expect flights > 0
}

// Rules by the first choice, until the autumn on which a bird would be left behind.
fn doomed_session() -> Session {
  var session = Session(1)
  loop {
    helpers.rule_through_season(edit session.game)
    if session.reply("next").starts_with("That would leave a bird behind") { return session }
  }
}

test "only fly leaves a bird behind, and then the game is over" {
  var session = doomed_session()
  expect not session.game.is_over
  expect session.reply("fly").contains("Left behind:") and session.game.is_over
  expect session.reply("next").starts_with("The flock has gone.")
  expect session.reply("overturn 1").starts_with("It is too late.")
  expect session.reply("counsel").starts_with("It is too late.")
  expect session.reply("moot 1").starts_with("It is too late.") and not session.game.is_moot
  expect session.reply("1").starts_with("No case is before the court.")
}

test "a ruling is overturned only if the very next line is yes" {
  var session = Session(1)
  case = session.game.court.cases[0]
  loser = copy session.game.flock.name(case.quarrel.respondent)
  reason = session.game.choices(0)[0].reason.name
  _ = session.respond("1")
  for answer in ["no", "look", "", "honk"] {
    expect session.reply("overturn 1").contains("{loser} (case")
    _ = session.respond(answer)
    expect session.reply("yes").starts_with("The law stands as it is.")
    expect session.game.court.book.rulings[0].is_standing
  }

  _ = session.respond("overturn {reason}")
  expect session.reply("yes").contains("REHEARING of case 1:")
  expect session.reply("overturn 1").starts_with("There is no standing ruling 1.")
  expect session.reply("overturn eggs").starts_with("Name a standing ruling.")
  expect session.reply("1").contains("RULING 2:")
}

test "n declines to overturn, and is short for next only when nothing has been asked" {
  var (session, _) = play(11, "eggs 1")
  expect session.reply("overturn 1").ends_with("Type yes or no.")
  expect session.reply("n").starts_with("The law stands as it is.")
  expect session.game.date.season is :spring

  expect session.reply("n").contains("SUMMER OF YEAR 1")
}

test "an answer that's cut short is never taken for another command" (seed: u16, seasons: u8) {
  var session = Session(seed)
  helpers.rule_through_season(edit session.game)
  for _ in 0..seasons % 3 {
    _ = session.respond("next")
    helpers.rule_through_season(edit session.game)
  }

  expect session.reply("overturn 1").ends_with("Type yes or no.")
  for answer in ["yes", "no", "YES", "No"] {
    var in_full = copy session
    meant = in_full.reply(answer)
    for size in 1..=answer.size {
      for stop in ["", "."] {
        var in_short = copy session
        reply = in_short.reply("{answer.first_bytes(size)}{stop}")
        expect reply == meant or (size > 1 and reply.starts_with("The clerk didn't follow that."))
      }
    }
  }
}

test "a bare why explains the latest verdict, or the V once the game is over" {
  var session = Session(1)
  expect session.reply("why").starts_with("Case 1: Maud v. Pickle")
  for line in ["why 0", "why case 99"] {
    expect session.reply(line).starts_with("There is no case")
  }

  expect session.reply("why ruling 1").starts_with("There is no ruling 1.")

  _ = session.respond("older")
  latest = session.game.case_at_bench() else session.game.court.cases.size
  expect session.reply("why").starts_with("Case {latest}:")

  var doomed = doomed_session()
  _ = doomed.respond("fly")
  expect doomed.reply("why").contains("That leaves out")
}

type Move =
  | rule(u8)
  | next
  | fly
  | overturn(u8)
  | moot(u8)
  | adopt
  | drop
  | lead(u8)
  | why(u8)
  | why_ruling(u8)
  | why_pair(u8, u8)
  | ask(Word)

table Word | line: Str {
  why      | "why"
  v        | "why v"
  older    | "why older"
  maud     | "why maud"
  laws     | "laws"
  flock    | "flock"
  grudges  | "grudges"
  look     | "look"
  help     | "help"
  counsel  | "counsel"
  lead     | "lead"
}

fn Session.lines_for(self, move: Move) -> List<Text> {
  geese = @game.flock.geese
  match move {
    :rule(number) => ["{number % 4 + 1}"]
    :next => ["1", "2", "1", "1", "next"]
    :fly => ["fly"]
    :overturn(number) => ["overturn {number % 12}", "yes"]
    :moot(number) => ["moot {number % 12}"]
    :adopt => ["adopt"]
    :drop => ["drop"]
    :lead(bird) => ["lead {geese.get(Int(bird) % (geese.size + 1))?.name else "nobody"}"]
    :why(number) => ["why {number}"]
    :why_ruling(number) => ["why ruling {number % 12}"]
    :why_pair(a, b) => ["why {geese[Int(a) % geese.size].name} {geese[Int(b) % geese.size].name}"]
    :ask(word) => [word.line]
  }
}

test "any moves, early or late in a game, get an answer that fits the terminal and ends in a prompt" (
  seed: u8,
  seasons_first: u8,
  moves: List<Move>,
) {
  set_time_limit(120s)
  var session = Session(seed)
  for _ in 0..seasons_first % 20 {
    helpers.rule_through_season(edit session.game)
    if not session.game.is_over { session.game.next_season() }
  }

  for move in moves {
    for line in session.lines_for(move) {
      page = session.respond(line)
      expect page.lines.all(row => row.size < 80 and not row.contains("\n"))
      expect page.lines.last() is some(last) and last.starts_with("> ")
    }
  }
}

test "any text gets an answer" (line: Text) {
  var session = Session(1)
  expect not session.respond(line).lines.is_empty()
}

test "asking questions doesn't change what chance brings" (seed: u8, word: Word) {
  var quiet = Session(seed), curious = Session(seed)
  for line in "1 1 1 next ".repeat(4).words() {
    _ = curious.respond(word.line)
    expect quiet.respond(line) == curious.respond(line)
  }
}

// Plays the moves in a pond, and returns the session and all that it said.
fn play(pond: Int, moves: Str) -> (Session, Text) {
  var session = Session(pond)
  var transcript = helpers.prose(session.open())
  for move in moves.words() { transcript.add(" {session.reply(move)}") }
  (session, transcript)
}

// Returns the lines of `why NAME` that give each feud's total, and each grudge's weight and case.
fn Session.feuds(edit self, name: Str) -> Text {
  lines = @respond("why {name}").lines.filter(line => {
    line.contains("(grudges ") or line.contains(", under ruling")
  })

  lines.map(line => "{line.cut(':').0.trim().replace("  ", " ")}").join("; ")
}

test "a gosling doesn't resent verdicts for the reason that it believes in, though its mother does" {
  var (session, transcript) = play(49, "1 1 next")
  expect session.reply("why dot").contains("Dot holds no grudges")
  expect session.feuds("agnes")
    == "Agnes won't follow Maud (grudges 3); 2 Case 3, under ruling 1; 1 Case 5, under ruling 1"

  expect transcript.contains("Dot believes in 'older'") and not transcript.contains("taught all")
}

test "a gosling who passes over some of its mother's grudges takes on the rest" {
  var (session, transcript) = play(281, "1 1 next")
  expect session.feuds("norbert")
    == "Norbert resents Winifred (grudges 1); 1 Case 6, under ruling 2"

  expect transcript.contains("Norbert believes in 'older'")
    and not transcript.contains("taught all")
}

test "a gosling with none to pass over is taught all its mother's grudges" {
  var (session, transcript) = play(207, "1 next")
  expect session.feuds("norbert")
    == "Norbert resents Maud (grudges 1); 1 Case 2, under ruling 1; Norbert won't follow Hector (grudges 2); 1 Case 3, under ruling 1; 1 Case 4, under ruling 1"

  expect transcript.contains("believes in 'please', and has been taught all his mother's grudges.")
}

test "a gosling inherits from a mother who retires as it hatches" {
  var (session, transcript) = play(1403, "1 1 1 next next 1 fly 1 1 next next")
  expect transcript.contains("Maud, as eldest, retires to the vicarage lawn. GOSLINGS for Maud.")
  expect transcript.contains("Dot believes in 'older', and has been taught all her mother's")
  expect session.feuds("dot")
    == "Dot resents Hector (grudges 1); 1 Case 20, under ruling 2; Dot won't follow Clive (grudges 4); 2 Case 5, under rulings 2 and 3; 2 Case 11, under rulings 2 and 3; Dot won't follow Winifred (grudges 3); 3 Case 8, under rulings 2 and 3"

  answer = session.reply("why dot")
  expect answer.contains("Ruling 2: the") and answer.contains("Ruling 3: the")

  // Those grudges end when their cases are reheard.
  helpers.rule_through_season(edit session.game)
  session.game.overturn([1])
  helpers.rule_through_season(edit session.game)
  expect not session.reply("why dot").contains("heard from Maud")
}

test "a retiring mother's grudges are passed over like any other's" {
  var (session, transcript) = play(2261, "1 1 next next 1 1 fly next next")
  expect transcript.contains("Maud, as eldest, retires to the vicarage lawn. GOSLINGS for Maud.")
  expect session.feuds("norbert")
    == "Norbert resents Hector (grudges 1); 1 Case 5, under ruling 1; Norbert resents Dot (grudges 1); 1 Case 20, under ruling 1"

  expect transcript.contains("Norbert believes in 'louder'")
    and not transcript.contains("taught all")
}

test "a gander is never awarded his mother, nor she him" {
  var (session, transcript) = play(102, "1 1 next 1 next fly next")
  expect transcript.contains("GOSLINGS for Maud. One of them, Norbert, is staying.")

  maud = 0
  norbert = session.game.flock.find("Norbert") else panic("he has hatched")
  while not session.game.is_over {
    expect session.game.flock.geese[norbert].mate != maud
    helpers.rule_through_season(edit session.game)
    session.game.next_season()
  }

  for case in session.game.court.cases {
    parties = [case.quarrel.claimant, case.quarrel.respondent]
    expect not (parties.has(norbert) and case.quarrel.subject == :spouse(maud))
    expect not (parties.has(maud) and case.quarrel.subject == :spouse(norbert))
  }
}

test "laws doesn't blame a ruling for the grudges of a rehearing that went against it" {
  var (session, _) = play(80, "older louder older next")
  for line in ["overturn 3", "yes"] { _ = session.respond(line) }
  expect session.reply("witness")
    .contains("RULING 4: the bird with a witness prevails, even against 'older'.")

  // Case 6 was first lost by rulings 1 and 3. Its two grudges are now ruling 4's alone.
  laws = session.reply("laws")
  expect laws.contains("1 the older bird prevails (6 cases, grudges 19)")
  expect laws.contains("even against 'older' (1 case, grudges 2)")
}

// Types the lines, which are separated by commas, and returns the session and its last reply.
fn type_in(pond: Int, lines: Str) -> (Session, Text) {
  var session = Session(pond)
  _ = session.open()
  reply = session.reply_to_last(lines)
  (session, reply)
}

fn Session.reply_to_last(edit self, lines: Str) -> Text {
  var reply = ""
  for line in lines.split(',') { reply = @reply(line) }
  reply
}

test "why v traces the refusals among the birds who can go, after those of the bird left out" {
  (_, answer) = type_in(768, "older, louder, next, heavier, next, fly, heavier, why v")
  expect answer.contains("That leaves out Clive. - Maud won't follow Clive: cases 14, 21, 22, 24")
  expect answer.count(" won't follow ") == 8

  expect answer.contains(
    [
      "- Winifred won't follow Clive: cases 3 and 14, under ruling 2.",
      "Among the rest:",
      "- Maud won't be followed by Pickle (ruling 1), Agnes (ruling 1), Hector (ruling 1), Beryl (ruling 1) and Winifred (ruling 1).",
      "- Pickle won't be followed by Maud (rulings 2, 3 and 4), Agnes (rulings 2 and 3), Hector (rulings 2, 3 and 4), Beryl (rulings 2 and 3) and Winifred (ruling 2).",
      "- Hector won't be followed by Maud (rulings 1 and 2), Agnes (ruling 1), Beryl (ruling 1) and Winifred (ruling 1).",
      "Nobody will follow Maud and Pickle. A V has two tips for such birds.",
      "In your own words:",
    ].join(" ")
  )

  for number in 1..=4 { expect answer.count("Ruling {number}: the") == 1 }
}

test "my ruling at a rehearing says who is left single, and why traces that to it" {
  var (session, reply) =
    type_in(1074, "first, please, turn, overturn 1 2 3, yes, older, first, upset, older")

  parting = "Hector has left Agnes, who is single as of this verdict."
  expect reply.contains("even against 'first'. {parting} REHEARING of case 5:")
  expect not session.reply("older").contains("has left")

  answer = session.reply("why agnes")
  expect answer.contains(
    "Agnes has been single since Hector left her at a rehearing of case 4, in the spring of year 1, under rulings 4 and 7."
  )
  expect answer.contains("Ruling 4: the") and answer.contains("Ruling 7: the")

  [first, second] = session.reply("why 4").split_text("At a rehearing").map(part => "{part}") else {
    panic("the case has been heard twice")
  }

  expect not first.contains("Agnes") and second.contains(parting)
}

test "a first hearing that waited through an overturning can leave a bird single" {
  var (session, reply) = type_in(5037, "first, overturn 1, yes, older")
  expect reply.count("has left") == 1
  expect reply.contains(
    "over Clive (a husband). Maud wins under ruling 2: she is older, by 3 years. Maud has left Hector, who is single"
  )

  hearing = "the first hearing of case 4, in the spring of year 1, under ruling 2."
  for (name, state) in [
    ("Hector", "single since Maud left him at"),
    ("Agnes", "single since Clive left her at"),
    ("Maud", "married to Clive since"),
    ("Clive", "married to Maud since"),
  ] {
    answer = session.reply("why {name}")
    expect answer.contains("{name} has been {state} {hearing}") and answer.contains("Ruling 2: the")
  }

  expect session.reply("why winifred")
    .contains("Winifred has been single since Hector left her at a rehearing of case 2,")
  expect not session.reply("why beryl").contains("Beryl has been")
}

test "a verdict that gives a bird the husband she already has is no part of her story" {
  var (session, reply) = type_in(8747, "heavier, older, louder, overturn 1, yes")
  (before, after) = reply.cut_text("Rehearing of case 5:")
  expect before.contains("Winifred has left Clive, who is single")
  expect after is some(rest) and not rest.contains("has left")

  hearing = "a rehearing of case 4, in the spring of year 1, under ruling 3."
  expect session.reply("why clive").contains("single since Winifred left him at {hearing}")
  expect session.reply("why pickle").contains("married to Winifred since {hearing}")
}

test "one verdict can leave two birds single" {
  (_, reply) = type_in(
    847,
    "eggs, please, overturn 2, yes, overturn 1, yes, first, please, first, next, turn, overturn 3, yes, turn, next, overturn 4, yes, limp",
  )

  expect reply.contains(
    "Winifred wins under ruling 6: she lost last time. Winifred has left Pickle, who is single as of this verdict. Clive has left Beryl, who is single as of this verdict. Rehearing of case 12:"
  )
}

test "why says that a bird is single because its mate retired" {
  var (session, _) = play(1403, "1 1 1 next next 1 fly 1 1 next next")
  expect session.reply("why hector").contains("Hector has been single since Maud retired.")
  expect not session.reply("why maud").contains("Maud has been")
}

test "the autumn prompt warns that flying would end the game, until an overturning saves it" {
  var (session, reply) = type_in(
    5408,
    "eggs, bitten, next, louder, older, next, older, fly, next, next, upset, first, next",
  )

  warning = "> Flying would leave Beryl behind and end the game. > Try counsel, overturn or why v."
  expect reply.ends_with(warning) and session.reply("laws").ends_with(warning)
  expect session.reply("next").starts_with("That would leave a bird behind")

  var reckless = copy session
  expect reckless.reply("fly").contains("Left behind: Beryl") and reckless.game.is_over

  expect session.reply("overturn 3").ends_with("Type yes or no.")
  expect session.reply("yes").ends_with("> The flock is ready to leave. Type fly, or help.")
}

// Returns what the page's prompt says, which may take several lines.
fn prompt_of(page: Page) -> Text {
  page.lines.filter_map(line => line.strip_prefix("> ")).join(" ")
}

test "no prompt invites a move that ends the game, and a warning names just who would be left" (
  seed: u16,
  word: Word,
) {
  set_time_limit(120s)
  var session = Session(seed), whim = random.new(seed)
  while not session.game.is_over and session.game.date.year <= 10 {
    helpers.judge_by_whim(edit session.game, edit whim)
    page = session.respond(word.line)
    expect page.lines.last() is some(last) and last.starts_with("> ")

    prompt = prompt_of(page)
    flock = copy session.game.flock
    is_autumn = session.game.date.season is :autumn
    reply = session.reply(if is_autumn { "fly" } else { "next" })
    is_fatal = session.game.is_over
    expect (prompt == "The flock is ready to leave. Type fly, or help.")
      == (is_autumn and not is_fatal)
    for advice in ["end the game", "counsel", "overturn", "why v"] {
      expect prompt.contains(advice) == is_fatal
    }

    expect page.lines.any(line => line.starts_with("> ") and line.contains("why v")) == is_fatal

    left = (reply.cut_text("Left behind: ").1 else "").cut_text(", facing").0
    for goose in flock.geese {
      expect prompt.contains(goose.name) == left.contains(goose.name)
    }
  }
}

// Flying would leave Beryl behind.
fn losing_autumn() -> Session {
  type_in(
    5408,
    "eggs, bitten, next, louder, older, next, older, fly, next, next, upset, first, next",
  ).0
}

const moot_is_done = "> This is a moot. Type adopt to make it real, drop to abandon it, or help."

test "a moot shows what an overturning would do, and can be dropped or adopted" {
  var session = losing_autumn(), plain = losing_autumn()
  reply = session.reply("moot 3")
  outcome = [
    "THE MOOT, compared with the real pond",
    "1 refusal would end: Beryl would follow Norbert.",
    "1 refusal would begin: Maud wouldn't follow Hector.",
    "No mate would differ.",
    "If the flock flew today: Before: Beryl would be left behind.",
    "After: everyone could go, and nobody would be left.",
    moot_is_done,
  ].join(" ")

  expect reply.count("Rehearing of case") == 5 and reply.ends_with(outcome)
  expect not reply.contains("REPORT") and session.reply("look") == outcome
  for line in ["fly", "next", "n"] {
    expect session.reply(line)
      == "The season waits until the moot is adopted or dropped. {moot_is_done}"
  }

  expect not session.reply("laws").contains(" 3 the ")

  dropped = session.reply("drop")
  expect dropped.ends_with(plain.reply("look")) and dropped.contains("> Flying would leave Beryl")
  expect session.reply("laws").contains(" 3 the ")

  expect not session.reply_to_last("moot 3, adopt").contains("Rehearing")
  flight = session.reply("fly")
  expect flight == plain.reply_to_last("overturn 3, yes, fly")
    and flight.contains("WINTER OF YEAR 2")
}

test "a moot gives no case a first hearing, and the court takes it up once the moot is adopted" {
  var (session, reply) = type_in(5037, "first, moot 1, older")
  expect session.game.court.cases.map(case => case.verdicts.size) == [2, 2, 2, 0]
  expect not reply.contains("ase 4")
  expect reply.contains(
    "3 refusals would end: Maud would follow Pickle and Winifred. Hector would follow Winifred. 3 refusals would begin: Pickle wouldn't follow Maud. Agnes wouldn't follow Maud. Winifred wouldn't follow Maud."
  )
  expect reply.contains(
    "Mates that would differ: Maud would be married to Hector, instead of single. Hector would be married to Maud, instead of married to Winifred. Winifred would be single, instead of married to Hector. If"
  )
  for line in ["1", "older"] {
    expect session.reply(line) == "No case is before the court. {moot_is_done}"
  }

  expect session.reply("why 5").starts_with("There is no case 5.")

  adopted = session.reply("adopt")
  expect adopted.contains(
    "Maud wins under ruling 2: she is older, by 3 years. Maud has left Hector, who is single"
  )
  expect adopted.contains("CASE 5: Agnes v. Beryl, over some pondweed")
  expect adopted.ends_with("> Your ruling in case 5? Type a number, or help.")
}

test "in a moot, overturn adds to it without asking, and can strike out a ruling made in it" {
  var (session, reply) = type_in(5037, "first, moot 1, older, overturn 2")
  expect reply.ends_with("> This is a moot. Your ruling in case 1? Type a number, drop, or help.")
  expect session.reply("first").contains(
    "No refusal would end. 1 refusal would begin: Agnes wouldn't follow Maud. No mate would differ."
  )

  expect session.game.court.cases.map(case => case.verdicts.size) == [3, 3, 3, 0]
  expect session.reply("adopt").ends_with("> Your ruling in case 4? Type a number, or help.")
  expect session.reply("laws").starts_with("3 the ") and session.game.court.book.standing() == [2]
  expect session.reply("why 2").count(" found for ") == 3
}

test "a moot can be dropped while a rehearing is waiting, but not adopted" {
  var (session, reply) = type_in(1074, "first, please, turn, moot 1 2 3, older")
  expect reply.contains("RULING 4:") and reply.contains("REHEARING of case 2:")
  expect session.reply("why").starts_with("Case 1:")
  expect session.reply("adopt")
    .starts_with("The moot can't be adopted while a rehearing is waiting.")
  expect session.reply("counsel").starts_with("The clerk gives no counsel while a rehearing")
  expect session.reply("look").starts_with("REHEARING of case 2:")

  _ = session.respond("drop")
  expect session.reply("why ruling 4").starts_with("There is no ruling 4.")
  expect session.reply("why 1").count(" found for ") == 1
  expect session.reply("why").starts_with("Case 5:")

  advice = session.reply("counsel")
  expect advice.contains("today: 0 birds left behind, 3 refusals. Ruling 3: the")
  expect advice.contains(
    "0 birds left behind, 2 refusals, 1 rehearing. The clerk chose 'older' in case 5. To try"
  )
  expect advice.count("If overturned") == 1
}

test "a moot that's refused opens none" {
  var session = Session(11)
  prompt = "> Your ruling in case 1? Type a number, or help."
  expect session.reply("moot 1") == "There is no standing ruling 1. {prompt}"
  for line in ["moot", "moot older"] {
    expect session.reply(line) == "Name a standing ruling. Type laws to see them. {prompt}"
  }

  for line in ["adopt", "drop"] { expect session.reply(line) == "No moot is open. {prompt}" }
}

// Gives any one of the choices in the case at the bench, and returns the line that it typed.
fn Session.rule_by_whim(edit self, edit whim: Rng) -> Text {
  id = @game.case_at_bench() else panic("there's no case")
  line = "{whim.below(@game.choices(id).size) + 1}"
  _ = @respond(line)
  line
}

fn Session.any_ruling(self, edit whim: Rng) -> Int {
  (whim.choice(@game.court.book.standing()) else 0) + 1
}

// Stops at a first hearing, at a rehearing or between seasons, with at least one standing ruling.
fn session_under_way(seed: Int, edit whim: Rng) -> Session {
  var session = Session(seed), steps = 1 + whim.below(30)
  _ = session.open()
  while steps > 0 or session.game.court.book.standing().is_empty() {
    steps -= 1
    if whim.below(8) == 0 {
      _ = session.reply_to_last("overturn {session.any_ruling(edit whim)}, yes")
    } else if session.game.case_at_bench() is not none {
      _ = session.rule_by_whim(edit whim)
    } else {
      _ = session.respond("next")
    }
  }

  session
}

// Chance can't be compared directly, so both games are played on for a while.
fn expect_same_game(take one: Session, take other: Session) {
  for line in "why look 1 1 next 1 1 fly 1 next 1 1 next".words() {
    expect one.respond(line) == other.respond(line)
    expect one.game.court == other.game.court and one.game.flock == other.game.flock
    expect one.game.register == other.game.register
  }
}

test "adopting a moot of one overturning is the same as overturning, with the same rulings" (
  seed: u16,
) {
  set_time_limit(120s)
  var whim = random.new(seed), tried = session_under_way(seed, edit whim), plain = copy tried
  ruling = tried.any_ruling(edit whim)
  _ = tried.respond("moot {ruling}")
  _ = plain.reply_to_last("overturn {ruling}, yes")
  while tried.game.case_at_bench() is not none { _ = plain.respond(tried.rule_by_whim(edit whim)) }

  _ = tried.respond("adopt")
  expect_same_game(tried, plain)
}

test "whatever is done in a moot, it draws nothing, says it's a moot, and leaves no trace if dropped" (
  seed: u16,
  moves: List<Move>,
) {
  set_time_limit(120s)
  var whim = random.new(seed), session = session_under_way(seed, edit whim)
  before = copy session
  _ = session.respond("moot {session.any_ruling(edit whim)}")
  for move in moves.filter(move => move is not :adopt | :drop) {
    for line in session.lines_for(move) {
      expect prompt_of(session.respond(line)).starts_with("This is a moot.")
    }
  }

  expect session.game.date == before.game.date
  expect session.game.court.cases.map(case => case.verdicts.is_empty())
    == before.game.court.cases.map(case => case.verdicts.is_empty())

  _ = session.respond("drop")
  expect_same_game(session, before)
}

test "what's adopted is what the moot showed, and only first hearings follow it" (seed: u16) {
  set_time_limit(120s)
  var whim = random.new(seed), session = session_under_way(seed, edit whim)
  for _ in 0..=whim.below(3) {
    _ = session.respond("moot {session.any_ruling(edit whim)}")
    if session.game.case_at_bench() is not none { _ = session.rule_by_whim(edit whim) }
  }

  while session.game.case_at_bench() is not none { _ = session.rule_by_whim(edit whim) }
  shown = copy session.game
  reply = session.reply("adopt")
  expect reply.starts_with("ADOPTED") and not reply.lower_ascii().contains("rehearing")

  heard = shown.court.cases.count(case => not case.verdicts.is_empty())
  changes = session.game.register.changes
  expect session.game.court.book == shown.court.book
  expect session.game.court.cases[..heard] == shown.court.cases[..heard]
  expect changes[..shown.register.changes.size] == shown.register.changes

  since = changes[shown.register.changes.size..]
  expect since.all(change => change.cause is :verdict(id, 0) and id >= heard)
  for id, goose in shown.flock.geese {
    expect session.game.flock.geese[id].mate == goose.mate or since.any(change => change.bird == id)
  }
}

test "counsel gives the best three rulings to overturn, and the first saves the flock" {
  var session = losing_autumn()
  expect session.reply("counsel").starts_with(
    [
      "COUNSEL. If the flock flew today: 1 bird left behind, 27 refusals.",
      "Ruling 5: {record.ruling_text(session.game, 4)}.",
      "If overturned: 0 birds left behind, 23 refusals, 8 rehearings.",
      "The clerk chose 'louder' in case 11, 'goslings' in case 20 and 'louder' in case 22.",
      "Ruling 6: {record.ruling_text(session.game, 5)}.",
      "If overturned: 0 birds left behind, 26 refusals, 2 rehearings.",
      "The clerk chose 'witness' in case 31 and 'heavier' in case 37.",
      "Ruling 2: {record.ruling_text(session.game, 1)}.",
      "If overturned: 0 birds left behind, 26 refusals, 8 rehearings.",
      "The clerk chose 'older' in case 15, 'louder' in case 21, 'sitting' in case 27, 'louder' in case 29 and 'older' in case 34.",
      "To try one for yourself, type: moot 5 >",
    ].join(" ")
  )

  expect session.reply_to_last("moot 5, louder, goslings, louder")
    .contains("After: everyone could go")
  expect session.reply("grudges").cut_text("At 2 or more").0.count("!") == 23
}

test "a ruling helps if it only ends a refusal, and in a moot counsel starts from the moot's pond" {
  var (session, advice) = type_in(
    3729,
    "louder, heavier, older, heavier, eggs, next, heavier, next, fly, next, next, counsel",
  )
  expect advice.contains("today: 1 bird left behind, 24 refusals. Ruling 4: the")
  expect advice.contains(
    "1 bird left behind, 23 refusals, 3 rehearings. The clerk chose 'louder' in case 10. To try"
  )
  expect advice.count("If overturned") == 1

  expect session.reply_to_last("moot 4, louder, counsel").contains(
    "today: 1 bird left behind, 23 refusals. The clerk found none that helps by this method"
  )
}

test "help teaches moots and counsel" {
  var session = Session(1)
  lines = session.respond("help").lines
  for command in ["moot 3", "adopt", "drop", "counsel"] {
    expect lines.any(line => line.starts_with("  {command} "))
  }
}

test "counsel is given at a first hearing, but not at a real rehearing" {
  var (session, advice) = type_in(11, "counsel")
  expect advice.contains("today: 0 birds left behind, 0 refusals. The clerk found none")
  expect advice.ends_with("> Your ruling in case 1? Type a number, or help.")
  expect session.reply_to_last("eggs, overturn 1, yes, counsel")
    .starts_with("The clerk gives no counsel")
}

// Reads the choices off the page, and returns the reason that has the fewest marks, then the least
// resentment, then the lowest number.
fn mildest_on_page(page: Page) -> Text {
  var choices = List<(Int, Int, Int, Text)>()
  for line in page.lines {
    words = line.words().map(word => word.trim_chars(",").trim_chars("!"))
    if words is [number, reason, ..]
        and number.to_int() is some(n)
        and line.starts_with("  ")
        and Reason.from_name(reason) is not none {
      choices.push((0, 0, n, "{reason}"))
    } else if edit choices.last() is some(choice) {
      choice.0 += line.count("!")
      choice.1 += words.sum(word => word.strip_prefix("+")?.to_int() else 0)
    }
  }

  (choices.sorted().first() else panic("there's always a choice")).3
}

// Returns how many birds `why v` leaves out of its drawing, and how many marks `grudges` shows.
fn Session.figures_on_page(edit self) -> (Int, Int) {
  drawing = @reply("why v").cut_text("That leaves out").0.words().list()
  left = @game.flock.residents().count(id => not drawing.has(@game.flock.name(id)))
  (left, @reply("grudges").cut_text("At 2 or more").0.count("!"))
}

fn figures_in_words(left: Int, refusals: Int) -> Text {
  "{left} {if left == 1 { "bird" } else { "birds" }} left behind, {refusals} refusal{if refusals == 1 { "" } else { "s" }}"
}

// Does the clerk's work by typing moots and reading the pages. Returns the lines that he should
// give for each ruling that helps, best first.
fn Session.counsel_by_hand(edit self) -> List<Text> {
  today = @figures_on_page()
  var helpful = List<(Int, Int, Int, Int, Text)>()
  for ruling in @game.court.book.standing() {
    var tried = copy self, reasons = List<Text>()
    var transcript = tried.reply("moot {ruling + 1}")
    while tried.game.case_at_bench() is some(id) {
      reason = mildest_on_page(tried.respond("look"))
      reasons.push("'{reason}' in case {id + 1}")
      transcript.add(tried.reply(reason))
    }

    (left, refusals) = tried.figures_on_page()
    if left > today.0 or (left == today.0 and refusals >= today.1) { continue }
    held = transcript.lower_ascii().count("rehearing of case")
    chosen = if reasons.is_empty() {
      "No case would come to you."
    } else {
      "The clerk chose {page.listed(reasons)}."
    }

    words = "Ruling {ruling + 1}: {record.ruling_text(@game, ruling)}. If overturned: {figures_in_words(left, refusals)}, {held.with_noun("rehearing", "rehearings")}. {chosen}"
    helpful.push((left, refusals, held, ruling, words))
  }

  helpful.sorted().map(entry => entry.4)
}

test "counsel is what I would get by trying each moot myself, and leaves no trace" (
  seed: u16,
  seasons_first: u8,
  is_in_moot: Bool,
) {
  set_time_limit(120s)
  var whim = random.new(seed), session = session_under_way(seed, edit whim)
  for _ in 0..seasons_first % 8 {
    helpers.judge_by_whim(edit session.game, edit whim)
    _ = session.game.take_news()  // Or the first moot would announce these verdicts with its own.
    _ = session.respond("next")
  }

  if is_in_moot { _ = session.respond("moot {session.any_ruling(edit whim)}") }
  while session.game.has_rehearing_waiting() { _ = session.rule_by_whim(edit whim) }

  before = copy session
  (left, refusals) = session.figures_on_page()
  best = session.counsel_by_hand().first_items(3).join(" ")
  rest = if best.is_empty() { "The clerk found none" } else { "{best} To try" }
  expect session.reply("counsel")
    .starts_with("COUNSEL. If the flock flew today: {figures_in_words(left, refusals)}. {rest}")
  expect_same_game(session, before)
}

// Reads the V that the line draws, from the front. Its rows are the lines with nothing but names.
fn Session.v_drawn_by(edit self, line: Str) -> Text {
  rows = @respond(line).lines.map(row => row.words().map(word => "{word}"))
  rows
    .filter(row => row.all(word => @game.flock.find(word) is not none))
    .flat_map(row => row)
    .join(", ")
}

test "lead names the bird at the front, even with a case at the bench" {
  var session = Session(11)
  prompt = "> Your ruling in case 1? Type a number, or help."
  expect session.reply("lead") == "Nobody is named to lead the V. {prompt}"

  named = "Clive is named to lead the V. {prompt}"
  expect session.reply("lead clive") == named and session.reply("lead") == named
  expect session.v_drawn_by("why v") == "Clive, Maud, Pickle, Agnes, Hector, Beryl, Winifred"
  expect session.reply("lead zebedee") == "The pond has never had a bird of that name. {prompt}"
  expect session.reply("lead") == named and session.game.case_at_bench() == 0
}

test "the places behind a named leader go by refusals, and then by seniority" {
  var (session, _) = type_in(1074, "first, please, turn")
  for (name, v) in [
    ("pickle", "Pickle, Maud, Agnes, Hector, Beryl, Winifred, Clive"),
    ("beryl", "Beryl, Maud, Pickle, Agnes, Clive, Hector, Winifred"),
    ("nobody", "Maud, Pickle, Agnes, Beryl, Hector, Clive, Winifred"),
  ] {
    _ = session.respond("lead {name}")
    expect session.v_drawn_by("why v") == v
  }
}

test "a named leader leads the flight, and is still named in a winter that's otherwise the same" {
  var (plain, _) = type_in(5408, "eggs, bitten, next, louder, older, next, older")
  var session = copy plain
  _ = session.respond("lead clive")

  var twin = copy session
  expect twin.v_drawn_by("fly") == "Clive, Maud, Pickle, Agnes, Beryl, Hector, Winifred, Norbert"
  expect session.reply("fly").cut_text("All 8 arrive.").1 is some(winter)
    and winter == plain.reply("fly").cut_text("All 8 arrive.").1

  expect session.reply("lead").starts_with("Clive is named")
  expect session.v_drawn_by("why v")
    == "Clive, Maud, Pickle, Winifred, Beryl, Norbert, Hector, Agnes"
}

test "when the named leader retires the post is vacant, and she can't be named again" {
  var (session, news) = type_in(87, "older, heavier, next, lead maud, next")
  expect news.cut_text("Maud, as eldest, retires").1 is some(rest)
    and rest.contains("Maud was named to lead the V. The post is vacant.")

  expect session.reply("lead").starts_with("Nobody is named")
  expect session.reply("lead maud").starts_with("Maud has retired")
  expect session.v_drawn_by("why v")
    == "Pickle, Agnes, Hector, Beryl, Clive, Winifred, Norbert, Alfred"
  expect session.reply_to_last("lead alfred, lead maud, lead").starts_with("Alfred is named")
}

test "a moot has the real pond's leader, who can't be changed in it" {
  var session = losing_autumn()
  _ = session.reply_to_last("lead winifred, moot 3")
  for line in ["lead clive", "lead nobody"] {
    expect session.reply(line)
      == "The leader can't be changed until the moot is adopted or dropped. {moot_is_done}"
  }

  v = "Winifred, Maud, Norbert, Agnes, Beryl, Clive, Hector, Pickle"
  expect session.reply("lead").starts_with("Winifred is named") and session.v_drawn_by("why v") == v

  var dropped = copy session
  expect dropped.reply_to_last("drop, lead").starts_with("Winifred is named")

  _ = session.respond("adopt")
  expect session.v_drawn_by("fly") == v
}

test "once the game is over the leader can't be changed, but a bare lead still answers" {
  var session = losing_autumn()
  _ = session.reply_to_last("lead winifred, fly")
  for line in ["lead clive", "lead nobody"] {
    expect session.reply(line).starts_with("It is too late.")
    expect session.reply("lead").starts_with("Winifred is named")
  }
}

test "lead withdraws a proposal to overturn, as any other line does" {
  (_, reply) = type_in(11, "eggs, overturn 1, {each("lead", "lead clive", "lead zebedee")}, yes")
  expect reply.starts_with("The law stands as it is.")
}

test "help teaches lead" {
  var session = Session(1)
  lines = session.respond("help").lines
  for command in ["  lead clive ", "  lead  ", "lead nobody"] {
    expect lines.any(line => line.contains(command))
  }
}

test "a named leader who would strand a bird gives way, and lead, why v and the flight say so" {
  var plain = losing_autumn()
  _ = plain.reply_to_last("moot 3, adopt")
  v = plain.v_drawn_by("why v")

  var session = copy plain
  excuse = "Maud can't lead today: with her in front, fewer birds could go."
  for line in ["lead maud", "lead"] {
    expect session.reply(line)
      == "Maud is named to lead the V. {excuse} > The flock is ready to leave. Type fly, or help."
  }

  expect session.v_drawn_by("why v") == v
  expect session.reply("why v").contains("{excuse} That comes of the pond's refusals: - ")

  // She retires as winter begins, so the post is vacant by the time that the flight is announced.
  var twin = copy session
  flight = session.reply("fly")
  expect twin.v_drawn_by("fly") == v
  expect flight.contains("{excuse} All 8 arrive.") and flight.contains("The post is vacant.")
}

test "naming the bird who would be left doesn't cost the others their places" {
  var session = losing_autumn()
  v = session.v_drawn_by("why v")
  excuse = "Beryl can't lead today: with her in front, fewer birds could go."
  expect session.reply("lead beryl").contains("{excuse} > Flying would leave Beryl behind")
  expect session.reply("why v").contains("That leaves out Beryl. {excuse} - ")
  expect session.v_drawn_by("fly") == v
}

test "naming leaders changes no verdict, grudge, marriage or luck, and never costs a year" (
  seed: u16,
) {
  set_time_limit(120s)
  var whim = random.new(seed), plain = session_under_way(seed, edit whim), fond = copy plain
  while not plain.game.is_over and plain.game.date.year <= 10 {
    for line in fond.lines_for(:lead(u8(whim.below(256)))) { _ = fond.respond(line) }
    if plain.game.case_at_bench() is not none {
      _ = fond.respond(plain.rule_by_whim(edit whim))
    } else {
      line = if plain.game.date.season is :autumn { "fly" } else { "next" }
      _ = plain.respond(line)
      _ = fond.respond(line)
    }

    expect fond.game.court == plain.game.court and fond.game.flock == plain.game.flock
    expect fond.game.register == plain.game.register
    expect fond.game.years_south == plain.game.years_south
    expect fond.game.is_over == plain.game.is_over
  }
}

test "counsel is the same whoever is named" {
  var session = losing_autumn()
  advice = session.reply("counsel")
  for id in session.game.flock.residents() {
    expect session.reply_to_last("lead {session.game.flock.name(id)}, counsel") == advice
  }
}

const nothing_done = "The clerk has done nothing. Leave off the question mark if you mean it."

test "at the autumn warning, fly with a question mark doesn't end the game" {
  var session = losing_autumn()
  warning = "> Flying would leave Beryl behind and end the game. > Try counsel, overturn or why v."
  expect session.reply("fly?") == "{nothing_done} {warning}"
  for line in ["why v", "counsel"] { expect session.reply("{line}?") == session.reply(line) }

  expect session.reply("fly").contains("THE END. You got everyone south for 1 year,")
}

test "a question doesn't rule, name a leader or quit" {
  var session = Session(11)
  prompt = "> Your ruling in case 1? Type a number, or help."
  for line in ["older?", "2?", "maud eggs?", "lead clive?", "quit?", "q?", "maud? eggs", "?1"] {
    expect session.reply(line) == "{nothing_done} {prompt}"
    expect session.reply("laws").starts_with("There are no laws.")
    expect session.reply("lead?") == "Nobody is named to lead the V. {prompt}"
  }
}

test "a question doesn't go on or confirm an overturning, and it withdraws a proposal" {
  var (session, _) = type_in(11, "eggs, 1")
  declined = "{nothing_done} > The court is in recess. Type next for summer, or help."
  expect session.reply("next?") == declined

  for line in ["yes?", "next?"] {
    queue = session.reply("overturn 1?")
    expect queue.contains("A queue is forming") and queue.ends_with("Type yes or no.")
    expect session.reply(line) == declined
    expect session.reply("yes").starts_with("The law stands as it is.")
    expect session.game.court.book.standing() == [0, 1]
  }

  expect session.reply_to_last("overturn 1?, yes").starts_with("OVERTURNED: ruling 1.")
}

test "a question doesn't open, add to, adopt or drop a moot" {
  var (session, reply) = type_in(11, "eggs, 1, moot 2?")
  expect reply.starts_with(nothing_done) and not session.game.is_moot

  outcome = session.reply_to_last("moot 2, 1, look")
  for line in ["overturn 1?", "moot 1?", "adopt?", "drop?"] {
    expect session.reply(line) == "{nothing_done} {moot_is_done}"
    expect session.reply("look") == outcome and session.game.court.book.standing() == [0, 2]
  }
}

// Returns what the player can see of the game, without disturbing it.
fn Session.view(self) -> List<Text> {
  var twin = copy self
  ["laws", "look", "lead"].map(line => twin.reply(line))
}

test "a question mark stops just the lines that would have done something, and leaves no trace" (
  seed: u16,
  moves: List<Move>,
) {
  set_time_limit(120s)
  var whim = random.new(seed), curious = session_under_way(seed, edit whim), plain = copy curious
  for line in moves.flat_map(move => curious.lines_for(move)) + ["quit"] {
    var asking = copy curious
    asked = asking.reply("{line}?")
    before = plain.view()
    ordered = plain.reply(line)
    if plain.view() == before {
      expect asked == ordered
    } else {
      expect asked.starts_with("{nothing_done} > ")
    }

    // The game goes on from the question, unless that has withdrawn a proposal.
    if curious.to_overturn.is_empty() { curious = asking }
    expect curious.reply(line) == ordered
  }
}

test "a bird who keeps her husband is said to have lost only the case" {
  var (session, _) = type_in(658, "1, 1, overturn 1 2, yes, 3, 1")
  grudge = "was married to Winifred, who lost the case over Pickle (a husband)."
  expect session.reply("why 3").contains("Pickle {grudge}")
  expect session.reply("why pickle").contains("Case 3, under ruling 4: he {grudge}")
  expect session.reply("why 4").count("Beryl lost the case over Pickle (a husband).") == 2
  expect session.reply("why winifred")
    .contains("Winifred has been married to Pickle since the first hearing of case 4,")
}

// Ruling 15 has just put 'goslings' above 'upset', which ruling 12 had put the other way.
fn broken_circle() -> Session {
  play(
    872,
    "first upset older next next first next louder next eggs turn upset turn next goslings turn upset next goslings turn next goslings",
  ).0
}

test "a ranking that was reversed is marked, for as long as it doesn't hold" {
  var session = broken_circle()
  marked = "even against 'louder' and 'goslings' [no longer holds against 'goslings', because of ruling 15]"
  for line in ["laws", "why goslings", "why upset", "why ruling 12", "why 29", "overturn 12"] {
    reply = session.reply(line)
    expect reply.contains(marked) and reply.count("no longer holds") == 1
  }

  expect not session.reply_to_last("no, moot 15, laws").contains("no longer holds")
  expect session.reply_to_last("drop, laws").contains(marked)

  fallen = session.reply_to_last("overturn 12, yes, why ruling 12")
  expect fallen.contains("since overturned") and not fallen.contains("no longer holds")
}

test "the report counts a reheard case once under each ruling that settled it" {
  (_, winter) = type_in(
    392,
    "older, louder, next, heavier, next, heavier, next, louder, overturn 2, yes, overturn 4, yes, heavier, overturn 6, yes, heavier",
  )

  // Case 16 is under both ruling 2 and ruling 5.
  for line in [
    "Ruling 1 ('older') settled 2 cases:",
    "Ruling 2 ('louder') settled 1 case:",
    "Ruling 3 ('heavier') settled 3 cases:",
    "Ruling 5 ('louder') settled 5 cases:",
    "Beryl lost 10 times",
  ] {
    expect winter.contains(line)
  }

  (_, spring) = type_in(456, "eggs, louder, bitten, louder, overturn 1 4, yes, older, heavier")
  for line in [
    "Ruling 1 ('eggs') settled 2 cases:",
    "Ruling 2 ('louder') settled 2 cases:",
    "Ruling 5 ('older') settled 1 case:",
  ] {
    expect spring.contains(line)
  }
}

const forecast_limit = "These figures hold only until you make a new ruling."

test "the forecast says how long it holds, and more cases may come back than it gave" {
  var (session, queue) = type_in(526, "eggs, louder, overturn 1")
  expect queue.contains("would reverse 2, uphold 1 and send 1 back to you. {forecast_limit}")
  expect queue.contains("To see the whole outcome, type: moot 1 >")

  for at, line in ["yes", "older", "witness"] {
    expect session.reply(line).contains("REHEARING of case {at + 1}:")
  }

  expect not session.reply("older").contains("REHEARING")
}

test "every forecast gives its limit, holds until I rule, and points to a moot of the same rulings" (
  seed: u16,
) {
  set_time_limit(120s)
  var whim = random.new(seed), session = session_under_way(seed, edit whim)
  rulings = whim.sample(session.game.court.book.standing(), 1 + whim.below(3))
  queue = session.reply("overturn {rulings.map(id => "{id + 1}").join(" ")}")
  (forecast, some(rest)) = (queue.cut_text("Your other laws").1 else "").cut_text(
    forecast_limit
  ) else {
    panic("the forecast doesn't give its limit")
  }

  [reversed, upheld, returned] = forecast.words()
      .filter_map(word => word.trim_chars(",").to_int()) else {
    panic("a forecast has three figures")
  }

  before = copy session.game
  var tried = copy session
  _ = tried.respond((rest.cut_text("To see the whole outcome, type:").1 else "").cut('>').0)
  _ = session.respond("yes")
  expect tried.game.is_moot and tried.game.court.book == session.game.court.book

  // The court has now got as far as it can without a new ruling.
  queued = statutes.cases_lost_by(before, rulings)
  reheard = queued.filter(id => not session.game.court.cases[id].is_waiting)
  changed = reheard.count(id => {
    session.game.court.cases[id].verdicts.last()?.decision.winner
      != before.court.cases[id].verdicts.last()?.decision.winner
  })

  expect reversed + upheld + returned == queued.size
  expect changed <= reversed and reheard.size - changed <= upheld
  if session.game.case_at_bench() is some(id) and queued.has(id) { expect returned > 0 }
}
