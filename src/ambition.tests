import ./helpers { in_order, law }
import ./phrase { Chore }

test "each ambition pays what its wish says" {
  laws = [
    law(1, :bylaw, :everyone, :must(:row)),
    law(2, :act, :bow, :must(:bail)),
    law(3, :act, :middle, :must(:fish)),
    law(4, :act, :stern, :must(:nap)),
    law(5, :bylaw, :odd, :must(:sing)),
    law(6, :bylaw, :front_two, :ration(3)),
    law(7, :bylaw, :bow, :power(:double_vote)),
    law(8, :bylaw, :stern, :power(:no_vote)),
  ]
  ambition = each(Ambition.all)
  expected: List<Int> = match ambition {
    :athlete => [0, 2, 0, 2, 0]
    :martyr => [2, 0, 0, 0, 0]
    :angler => [0, 0, 3, 0, 0]
    :tenor => [3, 0, 0, 0, 0]
    :dreamer => [0, 0, 0, 0, 4]
    :glutton => [2, 0, 0, 0, 0]  // The tin runs out.
    :barrister => [1, 0, 2, 0, 2]
    :tyrant => [3, 3, 3, 3, 0]
  }

  decree = Decree(laws, in_order, 4)
  expect List.filled_by(5, id => Int(ambition.glory(decree, id))) == expected
}

test "volunteered work earns no glory" (ambition: Ambition, chore: Chore) {
  var crew = in_order
  crew[0].volunteers_to = chore
  decree = Decree([], crew, 4)
  expect decree.is_doing(0, chore) and ambition.glory(decree, 0) == 0
}

expect score(10, Citizen { seat: 1, hunger: 3, pocket: 1 }) == 8
