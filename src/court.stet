// Settles which of the laws that cover a citizen stand, and which are overruled.
import ./crew { Crew, Id, differ_only_in_choices }
import ./phrase { Duty, Phrase, Power, Ration }

pub table Rank | level: Int {
  bylaw        | 1
  act          | 2
  charter      | 3
}

// Laws are numbered in the order that they passed. The founding laws have no author.
pub data Law { number: Size, rank: Rank, phrase: Phrase, author: Id? = none }

// A law as it applies today, when it covers `reach` citizens.
pub data Case { law: Law, reach: Size }

pub data Overruling { loser: Case, winner: Case }

// The laws that cover one citizen. Those that stand are listed strongest first.
pub type Judgment { pub readonly standing: List<Case>, pub readonly overruled: List<Overruling> }
  // No two laws that stand contradict each other.
  claim every a in @standing {
    every b in @standing { not conflict(a, b) }
  }
  claim every each in @overruled { is_justified(each, @standing) }

// An overruled law names a winner that stands, contradicts it, and is at least as strong.
spec fn is_justified(ruling: Overruling, standing: [Case]) -> Bool {
  standing.has(ruling.winner)
    and conflict(ruling.winner, ruling.loser)
    and not prevails(ruling.loser, ruling.winner)
}

fn conflict(a: Case, b: Case) -> Bool { a.law.phrase.what.contradicts(b.law.phrase.what) }

spec fn prevails(a: Case, b: Case) -> Bool {
  if a.law.rank != b.law.rank { return a.law.rank is :charter or b.law.rank is :bylaw }
  if a.reach != b.reach { return a.reach < b.reach }
  a.law.number > b.law.number
}

// Sorting by this puts the strongest case first.
pub fn Case.precedence(self) -> (Int, Int, Int) { (-@law.rank.level, @reach, -@law.number) }

pub type Ground = rank | narrowness | age

pub fn Overruling.ground(self) -> Ground {
  if @winner.law.rank != @loser.law.rank { return :rank }
  if @winner.reach != @loser.reach { :narrowness } else { :age }
}

pub fn judge(laws: [Law], crew: Crew, id: Id) -> Judgment {
  // Every law that covers the citizen is accounted for, and no other law is.
  claim every law in laws {
    if law.phrase.covers(crew, id) { result.mentions(Case { law, reach: law.phrase.reach(crew) }) }
  }

  claim every case in result.standing { applies(case, laws, crew, id) }
  claim every each in result.overruled { applies(each.loser, laws, crew, id) }

  covering = laws.filter(law => law.phrase.covers(crew, id))
  settle(covering.map(law => Case { law, reach: law.phrase.reach(crew) }))
}

pub proof fn no_law_looks_at_choices(laws: [Law], crew: Crew, other: Crew, id: Id) {
  require differ_only_in_choices(crew, other)
  claim identical(judge(laws, crew, id), judge(laws, other, id))

  prove every phrase: Phrase {
    every each: Id { phrase.covers(crew, each) == phrase.covers(other, each) }
  }

  prove every phrase: Phrase { phrase.reach(crew) == phrase.reach(other) }
  prove identical(
    laws.filter(law => law.phrase.covers(crew, id)),
    laws.filter(law => law.phrase.covers(other, id)),
  )
}

spec fn applies(case: Case, laws: [Law], crew: Crew, id: Id) -> Bool {
  laws.has(case.law)
    and case.law.phrase.covers(crew, id)
    and case.reach == case.law.phrase.reach(crew)
}

spec fn Judgment.mentions(self, case: Case) -> Bool {
  @standing.has(case) or @overruled.any(each => each.loser == case)
}

// A law can only be beaten by one that stands, so an overruled law has no effect at all.
fn settle(cases: [Case]) -> Judgment {
  claim every case in cases { result.mentions(case) }
  claim every case in result.standing { cases.has(case) }
  claim every each in result.overruled { cases.has(each.loser) }

  ordered = cases.sorted_by(case => case.precedence())
  var standing = List<Case>(), overruled = List<Overruling>()
  for at, case in ordered {
    invariant every each in standing { ordered[..at].has(each) }
    invariant every done in ordered[..at] {
      standing.has(done) or overruled.any(each => each.loser == done)
    }

    // This is why any standing law that conflicts is a rightful winner.
    prove every stronger in ordered[..at] { not prevails(case, stronger) }
    if standing.first_where(stronger => conflict(stronger, case)) is some(winner) {
      overruled.push(Overruling { loser: case, winner })
    } else {
      standing.push(case)
    }
  }

  Judgment { standing, overruled }
}

pub fn Judgment.requires(self, duty: Duty) -> Bool {
  @standing.any(case => case.law.phrase.what == :must(duty))
}

// Returns true if the citizen could do this, and still obey every law that stands.
pub fn Judgment.allows(self, duty: Duty) -> Bool {
  not @standing.any(case => case.law.phrase.what.contradicts(:must(duty)))
}

// Returns the lowest-numbered standing law that forbids this, or gives a duty that rules it out.
pub fn Judgment.law_against(self, duty: Duty) -> Law? {
  claim (result is none) == @allows(duty)
  claim if result is some(law) {
    @standing.any(case => case.law == law) and law.phrase.what.contradicts(:must(duty))
  }

  claim every case in @standing {
    if case.law.phrase.what.contradicts(:must(duty)) {
      result is some(law) and law.number <= case.law.number
    }
  }

  against = @standing.filter(case => case.law.phrase.what.contradicts(:must(duty)))
  against.min_by(case => case.law.number)?.law
}

pub spec fn Judgment.forbids(self, duty: Duty) -> Bool {
  any case in @standing { case.law.phrase.what == :must_not(duty) }
}

pub fn Judgment.has_power(self, power: Power) -> Bool {
  @standing.any(case => case.law.phrase.what == :power(power))
}

// Returns the strongest law that sets this citizen's ration.
pub fn Judgment.ration_case(self) -> Case? {
  @standing.first_where(case => case.law.phrase.what is :ration(_))
}

pub fn Judgment.ration(self) -> Ration {
  // It's what every standing law about rations says, or nothing if there's no such law.
  claim every case in @standing {
    if case.law.phrase.what is :ration(count) { result == count }
  }

  claim result == 0 or @standing.any(case => case.law.phrase.what == :ration(result))

  if @ration_case()?.law.phrase.what is some(:ration(count)) { count } else { 0 }
}
