// The law book, which only a vote can change.
import ./court { Judgment, Law, Rank, judge }
import ./crew { Crew, Id, crew_size, everyone, for_each_citizen }
import ./phrase { Phrase, Power }

pub type Motion = enact(Phrase) | repeal(Law)
pub type Ballot = aye | nay | abstain
pub type Ballots = [Ballot; crew_size]

// `outranked` is a repeal that had the votes, but too few hands for a law of that rank.
pub type Verdict = carried(Rank) | defeated | vetoed(by: Id) | outranked

// `judgments` has the laws that governed the vote.
pub data Tally {
  ballots: Ballots,
  judgments: [Judgment; crew_size],
  ayes: Size,
  nays: Size,
  verdict: Verdict,
}

pub type Book { pub readonly laws: List<Law>, pub readonly next_number: Size }
  // A later law has a higher number, so age can settle any tie.
  claim every i in 0..@laws.size {
    every j in 0..i { @laws[j].number < @laws[i].number }
  }
  claim every law in @laws { law.number < @next_number }

pub fn Book.new() -> Book {
  Book {
    laws: [
      Law { number: 1, rank: :bylaw, phrase: Phrase { who: :everyone, what: :ration(1) } },
      Law { number: 2, rank: :bylaw, phrase: Phrase { who: :back_three, what: :must(:row) } },
      Law { number: 3, rank: :bylaw, phrase: Phrase { who: :stern, what: :must(:bail) } },
    ],
    next_number: 4,
  }
}

pub fn Book.put_to_vote(
  edit self,
  motion: Motion,
  author: Id,
  crew: Crew,
  ballots: Ballots,
) -> Tally {
  // The count is made under the laws as they were.
  claim result == count(old @laws, motion, crew, ballots)
  claim if result.verdict is not :carried(_) { @laws == old @laws }
  claim if result.verdict is :carried(rank) and motion is :enact(phrase) {
    @laws == old @laws + [Law { number: old @next_number, rank, phrase, author }]
  }

  // A repeal strikes out the law with that number, and leaves every other as it was.
  claim if result.verdict is :carried(_) and motion is :repeal(repealed) {
    @laws == (old @laws).filter(law => law.number != repealed.number)
  }

  // Whatever is moved, no law is lost unless the motion names it.
  claim every law in old @laws {
    @laws.has(law) or (motion is :repeal(repealed) and repealed.number == law.number)
  }

  tally = count(@laws, motion, crew, ballots)
  :carried(rank) = tally.verdict else return tally
  @laws = @laws_if_carried(motion, rank, author)
  if motion is :enact(_) { @next_number += 1 }
  tally
}

// Returns what the laws would be if the motion were carried.
pub fn Book.laws_if_carried(self, motion: Motion, rank: Rank, author: Id) -> List<Law> {
  match motion {
    :enact(phrase) => @laws + [Law { number: @next_number, rank, phrase, author }]
    :repeal(repealed) => @laws.filter(law => law.number != repealed.number)
  }
}

pub fn count(laws: [Law], motion: Motion, crew: Crew, ballots: Ballots) -> Tally {
  claim every id: Id { result.judgments[id] == judge(laws, crew, id) }
  claim result.ballots == ballots
  claim result.ayes == weight_of(:aye, result) and result.nays == weight_of(:nay, result)

  spec hands = ballots.count(ballot => ballot is :aye)
  spec wins = result.ayes > result.nays
    or (result.ayes == result.nays and hands > ballots.count(ballot => ballot is :nay))
  spec is_vetoed = everyone.any(id => casts_veto(result, id))
  spec has_hands =
    motion is not :repeal(_) or (motion is :repeal(law) and hands >= hands_for_rank(law.rank))
  claim match result.verdict {
    :defeated => not wins
    :vetoed(id) => wins and casts_veto(result, id)
    :outranked => wins and not is_vetoed and not has_hands
    :carried(rank) => wins and not is_vetoed and has_hands and every other: Rank {
      (hands >= hands_for_rank(other)) == (rank.level >= other.level)
    }
  }

  judgments = for_each_citizen(id => judge(laws, crew, id))
  ayes = everyone.sum(id => if ballots[id] is :aye { votes(judgments[id]) } else { 0 })
  nays = everyone.sum(id => if ballots[id] is :nay { votes(judgments[id]) } else { 0 })
  hands_for = ballots.count(ballot => ballot is :aye)
  hands_against = ballots.count(ballot => ballot is :nay)
  rank = rank_for(hands_for)

  // Hands break a tie, so the republic goes on even if its laws leave nobody a vote.
  has_majority = ayes > nays or (ayes == nays and hands_for > hands_against)
  vetoer = everyone.first_where(id => ballots[id] is :nay and judgments[id].has_power(:veto))
  verdict: Verdict = if not has_majority {
    :defeated
  } else if vetoer is some(id) {
    :vetoed(id)
  } else if motion is :repeal(law) and rank.level < law.rank.level {
    :outranked
  } else {
    :carried(rank)
  }

  Tally { ballots, judgments, ayes, nays, verdict }
}

spec fn weight_of(ballot: Ballot, tally: Tally) -> Int {
  everyone.sum(id => if tally.ballots[id] == ballot { votes(tally.judgments[id]) } else { 0 })
}

spec fn casts_veto(tally: Tally, id: Id) -> Bool {
  tally.ballots[id] is :nay and holds(tally.judgments[id], :veto)
}

spec fn holds(judgment: Judgment, power: Power) -> Bool {
  judgment.standing.any(case => case.law.phrase.what == :power(power))
}

spec fn hands_for_rank(rank: Rank) -> Int {
  match rank {
    :bylaw => 0
    :act => 4
    :charter => 5
  }
}

pub fn votes(judgment: Judgment) -> Size {
  claim result <= 2
  claim (result == 0) == holds(judgment, :no_vote)
  claim (result == 2) == holds(judgment, :double_vote)

  if judgment.has_power(:no_vote) { return 0 }
  if judgment.has_power(:double_vote) { 2 } else { 1 }
}

table rank_for(hands: Int) -> Rank {
  5    => :charter
  4    => :act
  else => :bylaw
}

// What a bill says has no bearing on its own count: the same ballots would do the same for any
// other.
pub proof fn no_bill_governs_its_passage(
  laws: [Law],
  crew: Crew,
  ballots: Ballots,
  a: Phrase,
  b: Phrase,
) {
  claim count(laws, :enact(a), crew, ballots) == count(laws, :enact(b), crew, ballots)
}

// Whatever the laws say, the whole crew together can carry anything.
pub proof fn five_ayes_always_carry(laws: [Law], motion: Motion, crew: Crew) {
  claim count(laws, motion, crew, [:aye; crew_size]).verdict == :carried(:charter)
}
