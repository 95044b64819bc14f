// A day's decree: the laws that stand for each citizen, the work that volunteers add, and the
// biscuits that each is served.
import ./court { Judgment, Law, judge, no_law_looks_at_choices }
import ./crew { Crew, Id, crew_size, differ_only_in_choices, everyone, for_each_citizen }
import ./phrase { Chore, Duty }

// `tin` is how many biscuits the boat held when the decree was made.
pub type Decree {
  pub readonly judgments: [Judgment; crew_size],
  pub readonly extra_work: [Chore?; crew_size],  // what volunteers get done beyond the laws
  pub readonly served: [Size; crew_size],
  pub readonly tin: Size,
}
  claim @served.sum() <= @tin
  claim every id: Id {
    if @extra_work[id] is some(chore) { has_room_for(@judgments[id], chore) }
  }

// No law forbids the chore, and the only duty by law is one to sing at the oars or the bucket.
spec fn has_room_for(judgment: Judgment, chore: Duty) -> Bool {
  not judgment.forbids(chore) and every duty: Duty {
    if judgment.requires(duty) { duty is :sing and chore is :row | :bail }
  }
}

pub fn Decree.new(laws: [Law], crew: Crew, tin: Size) -> Decree {
  claim result.tin == tin
  claim every id: Id { result.judgments[id] == judge(laws, crew, id) }
  claim every id: Id { result.served[id] <= result.judgments[id].ration() }

  // A citizen's duties are those of the laws, and their own choice if there's room for it.
  claim every id: Id {
    every duty: Duty {
      result.is_doing(id, duty)
        == (result.judgments[id].requires(duty)
          or (crew[id].volunteers_to is some(chore)
            and chore == duty
            and has_room_for(result.judgments[id], duty)))
    }
  }

  // Nobody goes short while there's a biscuit left.
  claim result.served.sum() == tin
    or every id: Id { result.served[id] == result.judgments[id].ration() }

  judgments = for_each_citizen(id => judge(laws, crew, id))
  extra_work = for_each_citizen(id => work_added_by(judgments[id], crew[id].volunteers_to))
  owed = for_each_citizen(id => Size(judgments[id].ration()))

  // The strongest law is served first. Under one law, the hungriest are, and then the bow.
  turns = for_each_citizen(id => {
    (judgments[id].ration_case()?.precedence() else (0, 0, 0), -crew[id].hunger, crew[id].seat)
  })

  queue = everyone.sorted_by(id => turns[id])
  Decree { judgments, extra_work, served: serve(owed, queue, tin), tin }
}

// A swap or a snack may have brought a volunteer under other laws, and those come first.
fn work_added_by(judgment: Judgment, choice: Chore?) -> Chore? {
  chore = try choice
  if judgment.allows(chore) and not judgment.requires(chore) { chore } else { none }
}

// Returns true if the citizen does this tonight, by law or as a volunteer. Volunteers earn no
// glory, so that goes by `Judgment.requires`.
pub fn Decree.is_doing(self, id: Id, duty: Duty) -> Bool {
  @judgments[id].requires(duty) or (@extra_work[id] is some(chore) and chore == duty)
}

// This says what mustn't happen to a citizen, whether their duties come from laws or from a choice.
// It doesn't rely on the rule for contradictions.
pub proof fn no_decree_asks_the_impossible(decree: Decree, id: Id, a: Duty, b: Duty) {
  claim if a != b and decree.is_doing(id, a) and decree.is_doing(id, b) {
    (a is :sing or b is :sing) and a is not :fish | :nap and b is not :fish | :nap
  }

  claim if decree.is_doing(id, a) { not decree.judgments[id].forbids(a) }
}

// A law is found against a choice exactly when the work goes undone.
pub proof fn a_choice_is_done_or_has_a_law_against_it(laws: [Law], crew: Crew, tin: Size, id: Id) {
  spec decree = Decree(laws, crew, tin)
  claim if crew[id].volunteers_to is some(chore) {
    decree.is_doing(id, chore) == (decree.judgments[id].law_against(chore) is none)
  }
}

pub proof fn choices_change_no_ruling_or_ration(laws: [Law], crew: Crew, other: Crew, tin: Size) {
  require differ_only_in_choices(crew, other)

  spec first = Decree(laws, crew, tin)
  spec second = Decree(laws, other, tin)
  claim identical(first.judgments, second.judgments) and first.served == second.served

  prove every id: Id { identical(judge(laws, crew, id), judge(laws, other, id)) } by {
    no_law_looks_at_choices(laws, crew, other, id)
  }

  prove identical(first.judgments, second.judgments)
  prove every id: Id {
    crew[id].hunger == other[id].hunger and crew[id].seat == other[id].seat
  }
}

fn serve(owed: [Size; crew_size], queue: [Id], tin: Size) -> [Size; crew_size] {
  claim result.sum() <= tin
  claim every id: Id { result[id] <= owed[id] }
  claim result.sum() == tin or every id in queue { result[id] == owed[id] }

  var served: [Size; crew_size] = [0; crew_size], left = tin
  for id in queue {
    invariant served.sum() + left == tin

    portion = min(owed[id] - served[id], left)
    served[id] += portion
    left -= portion
  }

  served
}
