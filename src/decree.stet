// A day's decree: the laws that stand for each citizen, the work that volunteers add, and the
// biscuits that each is served.
import ./court { Judgment, Law, judge, no_law_looks_at_choices }
import ./crew { Crew, Id, crew_size, differ_only_in_choices, everyone, for_each_citizen }
import ./phrase { Chore, Duty }

// `tin` is how many biscuits the boat held when the decree was made.
pub type Decree {
  pub readonly judgments: [Judgment; crew_size],
  pub readonly volunteered: [Chore?; crew_size],  // Glory comes from the judgments, and not this.
  pub readonly served: [Size; crew_size],
  pub readonly tin: Size,
}
  claim @served.sum() <= @tin
  claim every id: Id {
    if @volunteered[id] is some(chore) { has_room_for(@judgments[id], chore) }
  }

// No law forbids the chore, and the only duty by law is one to sing at the oars or the bucket.
spec fn has_room_for(judgment: Judgment, chore: Duty) -> Bool {
  not judgment.forbids(chore) and every duty: Duty {
    if judgment.has_duty(duty) { duty is :sing and chore is :row | :bail }
  }
}

pub fn Decree.new(laws: [Law], crew: Crew, tin: Size) -> Decree {
  claim result.tin == tin
  claim every id: Id { result.judgments[id] == judge(laws, crew, id) }
  claim every id: Id { result.served[id] <= result.judgments[id].ration() }

  // A citizen's duties are those of the laws, and their own choice if there's room for it.
  claim every id: Id {
    every duty: Duty {
      result.has_duty(id, duty)
        == (result.judgments[id].has_duty(duty)
          or (crew[id].volunteers_to is some(chore)
            and chore == duty
            and has_room_for(result.judgments[id], duty)))
    }
  }

  // Nobody goes short while there's a biscuit left.
  claim result.served.sum() == tin
    or every id: Id { result.served[id] == result.judgments[id].ration() }

  judgments = for_each_citizen(id => judge(laws, crew, id))
  volunteered = for_each_citizen(id => extra_work(judgments[id], crew[id].volunteers_to))
  owed = for_each_citizen(id => Size(judgments[id].ration()))

  // The strongest law is served first. Under one law, the hungriest are, and then the bow.
  turns = for_each_citizen(id => {
    (judgments[id].ration_case()?.precedence() else (0, 0, 0), -crew[id].hunger, crew[id].seat)
  })

  queue = everyone.sorted_by(id => turns[id])
  Decree { judgments, volunteered, served: serve(owed, queue, tin), tin }
}

// A swap or a snack may have brought a volunteer under other laws, and those come first.
fn extra_work(judgment: Judgment, choice: Chore?) -> Chore? {
  chore = try choice
  if judgment.allows(chore) and not judgment.has_duty(chore) { chore } else { none }
}

// Returns true if the citizen does this tonight, by law or as a volunteer.
pub fn Decree.has_duty(self, id: Id, duty: Duty) -> Bool {
  @judgments[id].has_duty(duty) or (@volunteered[id] is some(chore) and chore == duty)
}

// This says what mustn't happen to a citizen, whether their duties come from laws or from a choice.
pub proof fn no_decree_asks_the_impossible(decree: Decree, id: Id, a: Duty, b: Duty) {
  claim if a != b and decree.has_duty(id, a) and decree.has_duty(id, b) {
    (a is :sing or b is :sing) and a is not :fish | :nap and b is not :fish | :nap
  }

  claim if decree.has_duty(id, a) { not decree.judgments[id].forbids(a) }
}

// A law is found against a choice exactly when the work goes undone.
pub proof fn a_choice_is_done_or_has_a_law_against_it(laws: [Law], crew: Crew, tin: Size, id: Id) {
  spec decree = Decree(laws, crew, tin)
  claim if crew[id].volunteers_to is some(chore) {
    decree.has_duty(id, chore) == (decree.judgments[id].law_against(chore) is none)
  }
}

pub proof fn choices_change_no_ruling_or_ration(laws: [Law], crew: Crew, other: Crew, tin: Size) {
  require differ_only_in_choices(crew, other)

  spec first = Decree(laws, crew, tin)
  spec second = Decree(laws, other, tin)
  claim identical(first.judgments, second.judgments) and first.served == second.served

  prove every id: Id { identical(judge(laws, crew, id), judge(laws, other, id)) } by {
    no_law_looks_at_choices(laws, crew, other, id)
  }

  prove identical(first.judgments, second.judgments)
  prove every id: Id {
    crew[id].hunger == other[id].hunger and crew[id].seat == other[id].seat
  }
}

fn serve(owed: [Size; crew_size], queue: [Id], tin: Size) -> [Size; crew_size] {
  claim result.sum() <= tin
  claim every id: Id { result[id] <= owed[id] }
  claim result.sum() == tin or every id in queue { result[id] == owed[id] }

  var served: [Size; crew_size] = [0; crew_size], left = tin
  for id in queue {
    invariant served.sum() + left == tin

    portion = min(owed[id] - served[id], left)
    served[id] += portion
    left -= portion
  }

  served
}
