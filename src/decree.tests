import ./helpers { in_order, law }

test "everyone gets their ration while the tin lasts" {
  laws = [law(1, :bylaw, :everyone, :ration(1)), law(2, :bylaw, :stern, :ration(3))]
  expect Decree(laws, in_order, 99).served == [1, 1, 1, 1, 3]
  expect Decree(laws, in_order, 7).served == [1, 1, 1, 1, 3]
  expect Decree(laws, in_order, 0).served == [0, 0, 0, 0, 0]
}

test "a short tin serves the strongest law, then the hungriest, then the bow" {
  laws = [law(1, :bylaw, :everyone, :ration(2)), law(2, :act, :stern, :ration(3))]
  var crew = in_order
  crew[2].hunger = 1
  expect Decree(laws, crew, 2).served == [0, 0, 0, 0, 2]
  expect Decree(laws, crew, 6).served == [1, 0, 2, 0, 3]
}

test "with no law, there's no ration" {
  expect Decree([law(1, :act, :bow, :ration(2))], in_order, 99).served == [2, 0, 0, 0, 0]
}
