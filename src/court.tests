import ./helpers { in_order, law }

fn verdicts(laws: [Law], id: Id) -> List<Text> {
  judgment = judge(laws, in_order, id)
  judgment.standing.map(case => "{case.law.number} stands") + judgment.overruled.map(each => {
    "{each.winner.law.number} beats {each.loser.law.number} by {each.ground().name}"
  })
}

test "rank beats narrowness and age" {
  laws = [law(1, :act, :everyone, :must(:row)), law(2, :bylaw, :bow, :must(:bail))]
  expect verdicts(laws, 0) == ["1 stands", "1 beats 2 by rank"]
}

test "narrowness beats age, only for those whom both laws cover" {
  laws = [law(1, :act, :bow, :must(:row)), law(2, :act, :everyone, :must(:bail))]
  expect verdicts(laws, 0) == ["1 stands", "1 beats 2 by narrowness"]
  expect verdicts(laws, 1) == ["2 stands"]
}

test "between equals the newer wins, in whatever order they're listed" {
  laws = [law(1, :act, :odd, :ration(3)), law(2, :act, :back_three, :ration(0))]
  expect verdicts(laws, 4) == ["2 stands", "2 beats 1 by age"]
  expect verdicts(laws.reversed(), 4) == verdicts(laws, 4)
  expect judge(laws, in_order, 0).ration() == 3
  expect judge(laws, in_order, 4).ration() == 0
}

test "a law that's overruled beats nothing" {
  laws = [
    law(1, :charter, :everyone, :must_not(:row)),
    law(2, :act, :everyone, :must(:row)),
    law(3, :bylaw, :everyone, :must(:bail)),
  ]
  expect verdicts(laws, 2) == ["1 stands", "3 stands", "1 beats 2 by rank"]
}

test "laws that agree or can both be obeyed all stand" {
  laws = [
    law(1, :act, :everyone, :must(:row)),
    law(2, :act, :everyone, :must(:row)),
    law(3, :act, :everyone, :must(:sing)),
  ]
  expect verdicts(laws, 2) == ["3 stands", "2 stands", "1 stands"]
}

expect verdicts([], 0) == []
