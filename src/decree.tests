import ./court { Rank }
import ./helpers { in_order, law }
import ./phrase { Ration, What, Who }

test "everyone gets their ration while the tin lasts" {
  laws = [law(1, :bylaw, :everyone, :ration(1)), law(2, :bylaw, :stern, :ration(3))]
  expect Decree(laws, in_order, 99).served == [1, 1, 1, 1, 3]
  expect Decree(laws, in_order, 7).served == [1, 1, 1, 1, 3]
  expect Decree(laws, in_order, 0).served == [0, 0, 0, 0, 0]
}

test "a short tin serves the strongest law, then the hungriest, then the bow" {
  laws = [law(1, :bylaw, :everyone, :ration(2)), law(2, :act, :stern, :ration(3))]
  var crew = in_order
  crew[2].hunger = 1
  expect Decree(laws, crew, 2).served == [0, 0, 0, 0, 2]
  expect Decree(laws, crew, 6).served == [1, 0, 2, 0, 3]
}

type Few = Int where 0 <= it <= 2

// Returns what decides a citizen's turn at the tin, as `rules` gives it. The greatest goes first.
fn priority(judgment: Judgment, crew: Crew, id: Id) -> List<Int> {
  rations = judgment.standing.filter(case => case.law.phrase.what is :ration(_))
  strengths: List<List<Int>> =
    rations.map(case => [case.law.rank.level, -case.reach, case.law.number])
  (strengths.sorted().last() else [0, 0, 0]) + [crew[id].hunger, -crew[id].seat]
}

test "nobody is served while someone who comes before them is short" (
  drafts: List<(Rank, Who, Ration)>,
  hungers: [Few; crew_size],
  turn: Id,
) {
  var laws: List<Law> = [law(1, :bylaw, :everyone, :ration(2))], crew = in_order
  for (rank, who, count) in drafts { laws.push(law(laws.size + 1, rank, who, :ration(count))) }
  for id in everyone {
    crew[id].seat = (id + turn) % crew_size + 1
    crew[id].hunger = hungers[id]
  }

  for tin in 0..15 {
    made = Decree(laws, crew, tin)
    for short in everyone.filter(id => made.served[id] < made.judgments[id].ration()) {
      for fed in everyone.filter(id => made.served[id] > 0) {
        expect priority(made.judgments[fed], crew, fed)
          >= priority(made.judgments[short], crew, short)
      }
    }
  }
}

test "with no law, there's no ration" {
  expect Decree([law(1, :act, :bow, :ration(2))], in_order, 99).served == [2, 0, 0, 0, 0]
}

test "a volunteer's choice gives way to a law that forbids it, or that it can't be done with" {
  (choice, what, duties, is_extra): (Chore, What, List<Duty>, Bool) = each(
    (Duty.row, What.must_not(:bail), [Duty.row], true),
    (Duty.row, What.must_not(:row), List<Duty>(), false),
    (Duty.row, What.must(:bail), [Duty.bail], false),
    (Duty.row, What.must(:row), [Duty.row], false),
    (Duty.bail, What.must(:nap), [Duty.nap], false),
    (Duty.bail, What.must(:sing), [Duty.bail, Duty.sing], true),
    (Duty.fish, What.must(:sing), [Duty.sing], false),
  )
  var crew = in_order
  crew[0].volunteers_to = choice
  made = Decree([law(1, :bylaw, :bow, what)], crew, 0)
  expect Duty.all.filter(duty => made.is_doing(0, duty)) == duties
  expect (made.extra_work[0] is not none) == is_extra
}

test "an overruled law doesn't keep a volunteer from working" {
  var crew = in_order
  crew[0].volunteers_to = :bail
  laws = [law(1, :bylaw, :bow, :must(:row)), law(2, :act, :bow, :must_not(:row))]
  expect Decree(laws, crew, 0).is_doing(0, :bail)
}
