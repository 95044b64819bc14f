// A day's decree: the laws that stand for each citizen, the work that volunteers add, and the
// biscuits that each is served.
import ./court { Judgment, Law, judge }
import ./crew { Crew, Id, crew_size, everyone, for_each_citizen }
import ./phrase { Chore, Duty }

// `tin` is how many biscuits the boat held when the decree was made.
pub type Decree {
  pub readonly judgments: [Judgment; crew_size],
  pub readonly volunteered: [Chore?; crew_size],  // Glory comes from the judgments, and not this.
  pub readonly served: [Size; crew_size],
  pub readonly tin: Size,
}
  claim @served.sum() <= @tin

pub fn Decree.new(laws: [Law], crew: Crew, tin: Size) -> Decree {
  claim result.tin == tin
  claim every id: Id { result.judgments[id] == judge(laws, crew, id) }
  claim every id: Id { result.served[id] <= result.judgments[id].ration() }

  // Nobody goes short while there's a biscuit left.
  claim result.served.sum() == tin
    or every id: Id { result.served[id] == result.judgments[id].ration() }

  judgments = for_each_citizen(id => judge(laws, crew, id))
  volunteered = for_each_citizen(id => extra_work(judgments[id], crew[id].volunteers_to))
  owed = for_each_citizen(id => Size(judgments[id].ration()))

  // The strongest law is served first. Under one law, the hungriest are, and then the bow.
  queue = everyone.sorted_by(id => {
    (judgments[id].ration_case()?.precedence() else (0, 0, 0), -crew[id].hunger, crew[id].seat)
  })

  Decree { judgments, volunteered, served: serve(owed, queue, tin), tin }
}

// A swap or a snack may have brought a volunteer under other laws, and those come first.
fn extra_work(judgment: Judgment, choice: Chore?) -> Chore? {
  chore = try choice
  if judgment.allows(chore) and not judgment.has_duty(chore) { chore } else { none }
}

// Returns true if the citizen does this tonight, by law or as a volunteer.
pub fn Decree.has_duty(self, id: Id, duty: Duty) -> Bool {
  @judgments[id].has_duty(duty) or (@volunteered[id] is some(chore) and chore == duty)
}

fn serve(owed: [Size; crew_size], queue: [Id], tin: Size) -> [Size; crew_size] {
  claim result.sum() <= tin
  claim every id: Id { result[id] <= owed[id] }
  claim result.sum() == tin or every id in queue { result[id] == owed[id] }

  var served: [Size; crew_size] = [0; crew_size], left = tin
  for id in queue {
    invariant served.sum() + left == tin

    portion = min(owed[id] - served[id], left)
    served[id] += portion
    left -= portion
  }

  served
}
