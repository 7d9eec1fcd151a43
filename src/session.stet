// The conversation with the player: a line comes in, and a page goes out. `commands` reads the
// line, `orders` works out what it would come to, and this module alone acts on that.
import ./almanac
import ./bench
import ./commands { Command, Inquiry, Nominee }
import ./comparison
import ./counsel
import ./court { CaseId, RulingId }
import ./flock { GooseId }
import ./game { Game }
import ./help
import ./law
import ./orders { Order }
import ./page { Page }
import ./prompts
import ./record
import ./replies
import ./reports
import ./roster
import ./statutes
import ./why

// All that a moot can change, as it was when the moot opened.
data RealPond { game: Game, latest_case: CaseId }

pub type Session {
  game: Game,              // The pond that the player sees, which is the moot's while one is open.
  real: RealPond? = none,  // This is set aside while a moot is open.
  seed: Int,
  latest_case: CaseId = 0,           // The case whose verdict was announced last.
  to_overturn: List<RulingId> = [],  // These fall if the very next line is yes.
  pub readonly has_quit: Bool = false,
}
  claim @game.is_moot == (@real is not none)
  claim if @real is some(real) {
    not real.game.is_moot and not real.game.is_over and @to_overturn.is_empty()
  }
  claim if @real is some(real) { @game.leader == real.game.leader }

pub fn Session.new(seed: Int) -> Session { Session { game: Game(seed), seed } }

pub fn Session.open(edit self) -> Page {
  var page = Page {}
  help.introduce(edit page, @seed)
  @tell_news(edit page)
  prompts.show(edit page, @game, @to_overturn)
  page
}

fn Session.parse(self, line: Str) -> Command? {
  commands.parse(line, @game.flock, is_answer: not @to_overturn.is_empty())
}

// Returns the command that the line gives. A line with a question mark gives none.
spec fn Session.given(self, line: Str) -> Command? {
  if line.has('?') { none } else { @parse(line) }
}

spec fn Session.real_pond(self) -> RealPond {
  @real else RealPond { game: @game, latest_case: @latest_case }
}

// A move is a ruling, `next`, `fly`, a yes to a proposal, naming a leader, or a line that opens,
// adds to or ends a moot.
spec fn Session.is_move(self, line: Str) -> Bool {
  match @given(line) {
    some(:pick(_) | :give(_, _) | :moot(_)) => true
    some(:next | :fly | :lead(_)) => not @game.is_moot
    some(:overturn(_) | :adopt | :drop) => @game.is_moot
    some(:yes) => not @to_overturn.is_empty()
    else => false
  }
}

spec fn Session.is_adoption(self, line: Str) -> Bool {
  @given(line) == :adopt and @game.is_moot and not @game.has_rehearing_waiting()
}

// Returns who should be named after `lead`, which is the same bird if it's refused.
spec fn leader_after(game: Game, nominee: Nominee) -> GooseId? {
  if game.is_over or game.is_moot { return game.leader }
  match nominee {
    :goose(id) if game.flock.lives_here(id) => id
    :goose(_) | :unknown => game.leader
    :nobody => none
  }
}

pub fn Session.respond(edit self, line: Str) -> Page {
  // No other line changes the game, or what chance will bring.
  claim (old self).is_move(line) or identical(@game, old @game)

  // Whatever its words, a line with a question mark can at most make or withdraw a proposal.
  claim if line.has('?') {
    identical(self, Session { ..old self, to_overturn: @to_overturn })
  }

  // Counsel leaves no trace, and nor does anything in a moot until it's adopted.
  claim if (old @game).is_moot or (old self).given(line) is some(:moot(_) | :ask(:counsel)) {
    (old self).is_adoption(line) or identical(@real_pond(), (old self).real_pond())
  }

  // A moot lasts until it's adopted or dropped, and only `moot` opens one.
  claim if (old @game).is_moot {
    @game.is_moot != ((old self).is_adoption(line) or (old self).given(line) == :drop)
  } else {
    not @game.is_moot or (old self).given(line) is some(:moot(_))
  }

  // On a yes, just the rulings that are waiting to be confirmed fall. What's adopted is what the
  // moot had. No real ruling falls in any other way.
  claim if not (old @to_overturn).is_empty() and (old self).given(line) == :yes {
    law.has_struck_out((old @game).court.book, @game.court.book, old @to_overturn)
      and court.works_through_queue((old @game).court, @game.court, old @to_overturn)
  } else if (old self).is_adoption(line) {
    game.holds_only_first_hearings(old @game, @game)
  } else {
    (old self).real_pond().game.court.book.rulings
      .is_prefix_of(@real_pond().game.court.book.rulings)
  }

  // `lead` changes nothing in the game but who is named. After any other line, the name stands
  // unless its bird has retired.
  claim if (old self).given(line) is some(:lead(nominee)) {
    game.differs_only_in_leader(old @game, @game)
      and @game.leader == leader_after(old @game, nominee)
  } else if (old @game).leader is some(named) and @game.flock.lives_here(named) {
    @game.leader == named
  } else {
    @game.leader is none
  }

  // Only `fly` can end the game.
  claim if @game.is_over and not (old @game).is_over { (old self).given(line) == :fly }

  var page = Page {}
  @heed(edit page, line)
  if not @has_quit { prompts.show(edit page, @game, @to_overturn) }
  page
}

fn Session.heed(edit self, edit page: Page, line: Str) {
  parsed = @parse(line)
  proposed = replace(edit @to_overturn, [])
  command = parsed else {
    if not line.is_blank() { page.say(replies.not_understood) }
    return
  }

  meaning = orders.interpret(command, @game, proposed) catch denial {
    return page.say(replies.denied(denial, @game.flock))
  }

  // A line with a question mark is never an order. It's declined only once it has passed every
  // check, so that the clerk never invites an order that he would deny.
  match meaning {
    :inquiry(inquiry) => @answer(edit page, inquiry)
    :proposal(rulings) => @propose(edit page, rulings)
    :order(_) if line.has('?') => page.say(replies.nothing_done)
    :order(order) => @carry_out(edit page, order)
  }
}

fn Session.answer(self, edit page: Page, inquiry: Inquiry) {
  match inquiry {
    :why(topic) => why.explain(edit page, @game, topic, @latest_case)
    :counsel => counsel.show(edit page, @game)
    :who_leads => reports.show_leader(edit page, @game)
    :laws => statutes.show_laws(edit page, @game)
    :flock => roster.show_flock(edit page, @game)
    :grudges => roster.show_grudges(edit page, @game)
    :look => @look(edit page)
    :help => help.show(edit page)
  }
}

fn Session.propose(edit self, edit page: Page, take rulings: List<RulingId>) {
  proved require not @game.is_moot

  statutes.show_queue(edit page, @game, rulings)
  @to_overturn = rulings
}

fn Session.carry_out(edit self, edit page: Page, order: Order) {
  proved require @to_overturn.is_empty()

  match order {
    :rule(choice) => @game.rule(choice)
    :overturn(rulings) => {
      page.say(replies.overturned(rulings))
      @game.overturn(rulings)
    }
    :moot(rulings) => {
      if @real is none { @open_moot() }
      page.say(replies.mooted(rulings))
      @game.overturn(rulings)
    }
    :adopt => {
      page.say(replies.adopted)
      @real = none
      @game.adopt()
    }
    :drop => {
      page.say(replies.dropped)
      @drop_moot()
      return @look(edit page)
    }
    :lead(leader) => {
      @game.name_leader(leader)
      return reports.show_leader(edit page, @game)
    }
    :end_season => @game.next_season()
    :quit => {
      @has_quit = true
      return page.say(replies.farewell)
    }
  }

  @tell_news(edit page)
}

fn Session.open_moot(edit self) {
  proved require @real is none and @to_overturn.is_empty()

  @real = RealPond { game: @game, latest_case: @latest_case }
  @game.open_moot()
}

fn Session.drop_moot(edit self) {
  RealPond { game, latest_case } = @real.take() else panic("only an open moot is dropped")
  @game = game
  @latest_case = latest_case
}

fn Session.tell_news(edit self, edit page: Page) {
  for news in @game.take_news() {
    match news {
      :flight(flight) => reports.announce_flight(edit page, @game, flight)
      :season_began(date, happenings) =>
        almanac.announce_season(edit page, @game.flock, date, happenings)
      :leader_retired(id) => reports.announce_vacancy(edit page, @game.flock, id)
      :verdict(id, hearing) => {
        record.announce_verdict(edit page, @game, id, hearing)
        @latest_case = id
      }
    }
  }

  @look(edit page)
}

fn Session.look(self, edit page: Page) {
  if @game.case_at_bench() is some(id) {
    bench.show_case(edit page, @game, id)
  } else if @real is some(real) {
    comparison.show(edit page, real.game, @game)
  } else if @game.is_over {
    reports.show_ending(edit page, @game)
  } else {
    reports.show_season(edit page, @game)
  }
}
