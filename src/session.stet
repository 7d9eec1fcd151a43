// The conversation with the player: a line comes in, and a page goes out.
import ./almanac
import ./bench
import ./commands { Command, Nominee, Target }
import ./comparison
import ./counsel
import ./court { CaseId, RulingId }
import ./evidence { Reason }
import ./flock { GooseId }
import ./game { Game }
import ./help
import ./law
import ./page { Page }
import ./prompts
import ./record
import ./reports
import ./roster
import ./statutes
import ./why

// All that a moot can change, as it was when the moot opened.
data RealPond { game: Game, latest_case: CaseId }

pub type Session {
  game: Game,              // The pond that the player sees, which is the moot's while one is open.
  real: RealPond? = none,  // This is set aside while a moot is open.
  seed: Int,
  latest_case: CaseId = 0,           // The case whose verdict was announced last.
  to_overturn: List<RulingId> = [],  // These fall if the very next line is yes.
  pub readonly has_quit: Bool = false,
}
  claim @game.is_moot == (@real is not none)
  claim if @real is some(real) {
    not real.game.is_moot and not real.game.is_over and @to_overturn.is_empty()
  }
  claim if @real is some(real) { @game.leader == real.game.leader }

pub fn Session.new(seed: Int) -> Session { Session { game: Game(seed), seed } }

pub fn Session.open(edit self) -> Page {
  var page = Page {}
  help.introduce(edit page, @seed)
  @tell_news(edit page)
  prompts.show(edit page, @game, @to_overturn)
  page
}

fn Session.parse(self, line: Str) -> Command? {
  commands.parse(line, @game.flock, is_answer: not @to_overturn.is_empty())
}

// A line with a question mark orders nothing.
spec fn Session.order(self, line: Str) -> Command? {
  if line.has('?') { none } else { @parse(line) }
}

spec fn Session.real_pond(self) -> RealPond {
  @real else RealPond { game: @game, latest_case: @latest_case }
}

// A move is a ruling, `next`, `fly`, a yes to a proposal, naming a leader, or a line that opens,
// adds to or ends a moot.
spec fn Session.is_move(self, line: Str) -> Bool {
  match @order(line) {
    some(:pick(_) | :give(_, _) | :moot(_)) => true
    some(:next | :fly | :lead(_)) => not @game.is_moot
    some(:overturn(_) | :adopt | :drop) => @game.is_moot
    some(:yes) => not @to_overturn.is_empty()
    else => false
  }
}

spec fn Session.is_adoption(self, line: Str) -> Bool {
  @order(line) == :adopt and @game.is_moot and not @game.has_rehearing_waiting()
}

// Returns who should be named after `lead`, which is the same bird if it's refused.
spec fn leader_after(game: Game, nominee: Nominee) -> GooseId? {
  if game.is_over or game.is_moot { return game.leader }
  match nominee {
    :goose(id) if game.flock.lives_here(id) => id
    :goose(_) | :unknown => game.leader
    :nobody => none
  }
}

pub fn Session.respond(edit self, line: Str) -> Page {
  // No other line changes the game, or what chance will bring.
  claim (old self).is_move(line) or identical(@game, old @game)

  // Whatever its words, a line with a question mark can at most make or withdraw a proposal.
  claim if line.has('?') {
    identical(self, Session { ..old self, to_overturn: @to_overturn })
  }

  // Counsel leaves no trace, and nor does anything in a moot until it's adopted.
  claim if (old @game).is_moot or (old self).order(line) is some(:moot(_) | :counsel) {
    (old self).is_adoption(line) or identical(@real_pond(), (old self).real_pond())
  }

  // A moot lasts until it's adopted or dropped, and only `moot` opens one.
  claim if (old @game).is_moot {
    @game.is_moot != ((old self).is_adoption(line) or (old self).order(line) == :drop)
  } else {
    not @game.is_moot or (old self).order(line) is some(:moot(_))
  }

  // On a yes, just the rulings that are waiting to be confirmed fall. What's adopted is what the
  // moot had. No real ruling falls in any other way.
  claim if not (old @to_overturn).is_empty() and (old self).order(line) == :yes {
    law.has_struck_out((old @game).court.book, @game.court.book, old @to_overturn)
      and court.works_through_queue((old @game).court, @game.court, old @to_overturn)
  } else if (old self).is_adoption(line) {
    game.holds_only_first_hearings(old @game, @game)
  } else {
    (old self).real_pond().game.court.book.rulings
      .is_prefix_of(@real_pond().game.court.book.rulings)
  }

  // `lead` changes nothing in the game but who is named. After any other line, the name stands
  // unless its bird has retired.
  claim if (old self).order(line) is some(:lead(nominee)) {
    game.differs_only_in_leader(old @game, @game)
      and @game.leader == leader_after(old @game, nominee)
  } else if (old @game).leader is some(named) and @game.flock.lives_here(named) {
    @game.leader == named
  } else {
    @game.leader is none
  }

  // Only `fly` can end the game.
  claim if @game.is_over and not (old @game).is_over { (old self).order(line) == :fly }

  var page = Page {}
  parsed = @parse(line)
  is_question = line.has('?')
  proposed = replace(edit @to_overturn, [])
  if not proposed.is_empty() and parsed == :yes {
    if is_question { decline(edit page) } else { @overturn(edit page, proposed) }
  } else if parsed is some(command) {
    @obey(edit page, command, is_question)
  } else if not line.is_blank() {
    page.say("The clerk didn't follow that. Type help for the commands.")
  }

  if not @has_quit { prompts.show(edit page, @game, @to_overturn) }
  page
}

fn decline(edit page: Page) {
  page.say("The clerk has done nothing. Leave off the question mark if you mean it.")
}

// A question is declined only at the point where it would take effect, so that the clerk never
// invites an order that he would refuse.
fn Session.obey(edit self, edit page: Page, command: Command, is_question: Bool) {
  proved require @to_overturn.is_empty()

  match command {
    :why(topic) => why.explain(edit page, @game, topic, @latest_case)
    :pick(number) => @pick(edit page, number, is_question)
    :give(reason, winner) => @give(edit page, reason, winner, is_question)
    :overturn(target) if not @game.is_moot => @propose(edit page, target)
    :overturn(target) | :moot(target) => @moot(edit page, target, is_question)
    :adopt => @adopt(edit page, is_question)
    :drop => @drop_moot(edit page, is_question)
    :counsel => @advise(edit page)
    :lead(nominee) => @name_leader(edit page, nominee, is_question)
    :who_leads => reports.show_leader(edit page, @game)
    :yes | :no => page.say("The law stands as it is.")
    :flock => roster.show_flock(edit page, @game)
    :grudges => roster.show_grudges(edit page, @game)
    :laws => statutes.show_laws(edit page, @game)
    :next => @go_on(edit page, is_question, is_flight: false)
    :fly => @go_on(edit page, is_question, is_flight: true)
    :look => @look(edit page)
    :help => help.show(edit page)
    :quit if is_question => decline(edit page)
    :quit => {
      page.say("The court rises.")
      @has_quit = true
    }
  }
}

fn Session.pick(edit self, edit page: Page, number: Int, is_question: Bool) {
  id = @game.case_at_bench() else return page.say("No case is before the court.")
  choices = @game.choices(id)
  if not 1 <= number <= choices.size { return page.say("No choice has that number.") }
  if is_question { return decline(edit page) }

  @game.rule(choices[number - 1])
  @tell_news(edit page)
}

fn Session.give(edit self, edit page: Page, reason: Reason, named: GooseId?, is_question: Bool) {
  id = @game.case_at_bench() else return page.say("No case is before the court.")
  quarrel = @game.court.cases[id].quarrel
  fact =
    quarrel.facts.by_reason.get(reason) else return page.say("That reason favors neither party.")
  favored = quarrel.party(fact.side)
  if named is some(winner) and winner != favored {
    return page.say("That reason favors {@game.flock.name(favored)}.")
  }

  if @game.court.book.bar(quarrel.facts, fact.side, reason) is some(bar) {
    return page.say("That reason is barred here by {record.cite([bar])}.")
  }

  if is_question { return decline(edit page) }

  @game.rule(game.Choice { winner: fact.side, reason })
  @tell_news(edit page)
}

// If the target can't be overturned, says why and returns none.
fn Session.rulings_named(self, edit page: Page, target: Target) -> List<RulingId>? {
  rulings = match target {
    :reason(reason) => @game.court.book.standing_for(reason)
    :numbers(numbers) => {
      standing = @game.court.book.standing()
      if numbers.find_where(number => not standing.any(id => id + 1 == number)) is some(at) {
        page.say("There is no standing ruling {numbers[at]}.")
        return none
      }

      standing.filter(id => numbers.has(id + 1))
    }
  }

  if @game.is_over {
    page.say("It is too late. The flock has gone.")
  } else if rulings.is_empty() {
    page.say("Name a standing ruling. Type laws to see them.")
  } else {
    return rulings
  }

  none
}

fn Session.propose(edit self, edit page: Page, target: Target) {
  proved require not @game.is_moot

  rulings = @rulings_named(edit page, target) else return
  statutes.show_queue(edit page, @game, rulings)
  @to_overturn = rulings
}

fn Session.overturn(edit self, edit page: Page, rulings: [RulingId]) {
  page.say("OVERTURNED: {record.cite(rulings)}. The queue shuffles forward.")
  @game.overturn(rulings)
  @tell_news(edit page)
}

// Opens a moot, or adds to the one that's open.
fn Session.moot(edit self, edit page: Page, target: Target, is_question: Bool) {
  proved require @to_overturn.is_empty()

  rulings = @rulings_named(edit page, target) else return
  if is_question { return decline(edit page) }

  if @real is none {
    @real = RealPond { game: @game, latest_case: @latest_case }
    @game.open_moot()
  }

  page.say("MOOT: {record.cite(rulings)} overturned, for the sake of argument.")
  @game.overturn(rulings)
  @tell_news(edit page)
}

fn Session.adopt(edit self, edit page: Page, is_question: Bool) {
  if not @game.is_moot { return page.say("No moot is open.") }
  if @game.has_rehearing_waiting() {
    return page.say("The moot can't be adopted while a rehearing is waiting.")
  }

  if is_question { return decline(edit page) }

  page.say("ADOPTED: the moot is real, and the geese knew it all along.")
  @real = none
  @game.adopt()
  @tell_news(edit page)
}

fn Session.drop_moot(edit self, edit page: Page, is_question: Bool) {
  if is_question and @game.is_moot { return decline(edit page) }

  RealPond { game, latest_case } = @real.take() else return page.say("No moot is open.")
  @game = game
  @latest_case = latest_case
  page.say("DROPPED: the moot is abandoned, and none of it happened.")
  @look(edit page)
}

fn Session.advise(self, edit page: Page) {
  if @game.is_over { return page.say("It is too late. The flock has gone.") }
  if @game.has_rehearing_waiting() {
    return page.say("The clerk gives no counsel while a rehearing is waiting.")
  }

  counsel.show(edit page, @game)
}

fn Session.name_leader(edit self, edit page: Page, nominee: Nominee, is_question: Bool) {
  if @game.is_over { return page.say("It is too late. The flock has gone.") }
  if @game.is_moot {
    return page.say("The leader can't be changed until the moot is adopted or dropped.")
  }

  leader: GooseId? = match nominee {
    :unknown => return page.say("The pond has never had a bird of that name.")
    :goose(id) if @game.flock.geese[id].is_retired =>
      return page.say("{@game.flock.name(id)} has retired, and is above such things.")
    :goose(id) => id
    :nobody => none
  }

  if is_question and leader != @game.leader { return decline(edit page) }

  @game.name_leader(leader)
  reports.show_leader(edit page, @game)
}

// Only `fly` will leave a bird behind, so that a hasty `next` can't end the game.
fn Session.go_on(edit self, edit page: Page, is_question: Bool, is_flight: Bool) {
  if @game.is_over { return page.say("The flock has gone.") }
  if @game.is_moot {
    return page.say("The season waits until the moot is adopted or dropped.")
  }

  if @game.case_at_bench() is not none { return page.say("The parties are still waiting.") }

  is_autumn = @game.date.season is :autumn
  if is_flight and not is_autumn { return page.say("The flock flies at the end of autumn.") }
  if is_autumn and not is_flight and not @game.flight().left_behind.is_empty() {
    return page.say("That would leave a bird behind and end the game. Type fly if you mean it.")
  }

  if is_question { return decline(edit page) }

  @game.next_season()
  @tell_news(edit page)
}

fn Session.tell_news(edit self, edit page: Page) {
  for news in @game.take_news() {
    match news {
      :flight(flight) => reports.announce_flight(edit page, @game, flight)
      :season_began(date, happenings, passed_over) =>
        almanac.announce_season(edit page, @game.flock, date, happenings, passed_over)
      :leader_retired(id) => reports.announce_vacancy(edit page, @game.flock, id)
      :verdict(id, hearing) => {
        record.announce_verdict(edit page, @game, id, hearing)
        @latest_case = id
      }
    }
  }

  @look(edit page)
}

fn Session.look(self, edit page: Page) {
  if @game.case_at_bench() is some(id) {
    bench.show_case(edit page, @game, id)
  } else if @real is some(real) {
    comparison.show(edit page, real.game, @game)
  } else if @game.is_over {
    reports.show_ending(edit page, @game)
  } else {
    reports.show_season(edit page, @game)
  }
}
