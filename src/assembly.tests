import ./helpers { in_order }
import ./phrase { Power, Who }

const any_bill: Motion = :enact(Phrase { who: :everyone, what: :must(:sing) })

fn grant(who: Who, power: Power) -> Motion { :enact(Phrase { who, what: :power(power) }) }

// `marks` has a y, an n or a - for each seat from the bow.
fn Book.vote(edit self, motion: Motion, marks: Str) -> Verdict {
  ballots: Ballots = for_each_citizen(id => match marks[id] {
    'y' => Ballot.aye
    'n' => Ballot.nay
    else => Ballot.abstain
  })

  @put_to_vote(motion, 0, in_order, ballots).verdict
}

test "support sets the rank, and a tie fails" {
  var book = Book()
  expect book.vote(any_bill, "yyyyy") == :carried(:charter)
  expect book.vote(any_bill, "yyyyn") == :carried(:act)
  expect book.vote(any_bill, "yyynn") == :carried(:bylaw)
  expect book.vote(any_bill, "yy-nn") == :defeated
  expect book.vote(any_bill, "yyn--") == :carried(:bylaw)
  expect book.laws.map(law => law.number) == [1, 2, 3, 4, 5, 6, 7]
}

test "a double vote can't carry itself, but counts from the next vote" {
  var book = Book()
  expect book.vote(grant(:front_two, :double_vote), "yynnn") == :defeated
  expect book.vote(grant(:front_two, :double_vote), "yyynn") == :carried(:bylaw)
  expect book.vote(any_bill, "yynnn") == :carried(:bylaw)
}

test "those whom a bill would silence still vote on it" {
  var book = Book()
  expect book.vote(grant(:back_three, :no_vote), "yynnn") == :defeated
  expect book.vote(grant(:back_three, :no_vote), "yyynn") == :carried(:bylaw)
  expect book.vote(any_bill, "nnyyy") == :defeated
}

test "a veto can't block its own passage, but can block its repeal" {
  var book = Book()
  expect book.vote(grant(:stern, :veto), "yyyyn") == :carried(:act)
  expect book.vote(:repeal(book.laws[3]), "yyyyn") == :vetoed(4)
  expect book.vote(:repeal(book.laws[3]), "yyyy-") == :carried(:act)
  expect book.vote(any_bill, "yyyyn") == :carried(:act)
}

test "hands decide when nobody has a vote" {
  var book = Book()
  _ = book.vote(grant(:everyone, :no_vote), "yyyyy")
  expect book.vote(any_bill, "yynnn") == :defeated
  expect book.vote(any_bill, "yyynn") == :carried(:bylaw)
}

test "a repeal needs the law's own rank, and its number isn't used again" {
  var book = Book()
  _ = book.vote(any_bill, "yyyyn")
  expect book.vote(:repeal(book.laws[3]), "yyynn") == :outranked
  expect book.vote(:repeal(book.laws[3]), "yyyyn") == :carried(:act)
  _ = book.vote(any_bill, "yyynn")
  expect book.laws.map(law => law.number) == [1, 2, 3, 5]
}

test "a repeal leaves other laws that give the same order, even in the same words" {
  var book = Book()
  _ = book.vote(:enact(Phrase { who: :bow, what: :must(:row) }), "yyynn")
  _ = book.vote(:enact(book.laws[1].phrase), "yyynn")
  expect book.vote(:repeal(book.laws[1]), "yyynn") == :carried(:bylaw)
  expect book.laws.map(law => law.number) == [1, 3, 4, 5]
}
