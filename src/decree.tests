import ./court { Rank }
import ./helpers { in_order, law }
import ./phrase { Ration, Who }

test "everyone gets their ration while the tin lasts" {
  laws = [law(1, :bylaw, :everyone, :ration(1)), law(2, :bylaw, :stern, :ration(3))]
  expect Decree(laws, in_order, 99).served == [1, 1, 1, 1, 3]
  expect Decree(laws, in_order, 7).served == [1, 1, 1, 1, 3]
  expect Decree(laws, in_order, 0).served == [0, 0, 0, 0, 0]
}

test "a short tin serves the strongest law, then the hungriest, then the bow" {
  laws = [law(1, :bylaw, :everyone, :ration(2)), law(2, :act, :stern, :ration(3))]
  var crew = in_order
  crew[2].hunger = 1
  expect Decree(laws, crew, 2).served == [0, 0, 0, 0, 2]
  expect Decree(laws, crew, 6).served == [1, 0, 2, 0, 3]
}

type Few = Int where 0 <= it <= 2

// Returns what decides a citizen's turn at the tin, as `rules` gives it. The greatest goes first.
fn priority(judgment: Judgment, crew: Crew, id: Id) -> List<Int> {
  rations = judgment.standing.filter(case => case.law.phrase.what is :ration(_))
  strengths: List<List<Int>> =
    rations.map(case => [case.law.rank.level, -case.reach, case.law.number])
  (strengths.sorted().last() else [0, 0, 0]) + [crew[id].hunger, -crew[id].seat]
}

test "nobody is served while someone who comes before them is short" (
  drafts: List<(Rank, Who, Ration)>,
  hungers: [Few; crew_size],
  turn: Id,
) {
  var laws: List<Law> = [law(1, :bylaw, :everyone, :ration(2))], crew = in_order
  for (rank, who, count) in drafts { laws.push(law(laws.size + 1, rank, who, :ration(count))) }
  for id in everyone {
    crew[id].seat = (id + turn) % crew_size + 1
    crew[id].hunger = hungers[id]
  }

  for tin in 0..15 {
    made = Decree(laws, crew, tin)
    for short in everyone.filter(id => made.served[id] < made.judgments[id].ration()) {
      for fed in everyone.filter(id => made.served[id] > 0) {
        expect priority(made.judgments[fed], crew, fed)
          >= priority(made.judgments[short], crew, short)
      }
    }
  }
}

test "with no law, there's no ration" {
  expect Decree([law(1, :act, :bow, :ration(2))], in_order, 99).served == [2, 0, 0, 0, 0]
}
