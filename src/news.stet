// Words each event for the whole boat. Nothing here is ever given a player's secrets.
import ./assembly { Ballot, Motion, Tally }
import ./court { Rank }
import ./crew { Id, bow_to_stern }
import ./game { Event }
import ./gazette
import ./market { Offer }
import ./phrase { biscuits }
import ./republic { Amendment, Republic }

// `republic` is as the event left it.
pub fn report(republic: Republic, event: Event) -> Text {
  names = republic.names
  match event {
    :proposed(motion) => {
      "\n{names[republic.speaker()]} moves {wording(motion)}.\n{preview(republic, motion, republic.speaker())}"
    }
    :passed => "{names[republic.speaker()]} proposes nothing today.\n"
    :voted(id) => "{names[id]} has voted.\n"
    :counted(motion, tally) => "\n{division(republic, tally)}{verdict(republic, motion, tally)}\n"
    :amendment_moved(amendment) => "\nAmendment {amendment.number}: {names[amendment.mover]} would {rewording(republic, amendment)}"
    :amendment_counted(amendment, tally) =>
      "\n{division(republic, tally)}{back_to_bill(republic, amendment, tally)}"
    :offered(offer) => "{terms(republic, offer)}\n"
    :swapped(offer) => {
      "{names[offer.to]} accepts offer {offer.number}, and moves to seat {offer.from_seat}."
        + " {names[offer.from]} moves to seat {offer.to_seat}.\n"
    }
    :canceled(by, offer) => {
      "{names[by]} {if by == offer.from { "withdraws" } else { "declines" }} offer {offer.number}.\n"
    }
    :ate(id) => "{names[id]} eats a biscuit from a pocket.\n"
    :volunteered(id, chore) | :changed_mind(id, some(chore)) =>
      "{names[id]} volunteers to {chore.name}.\n"
    :changed_mind(id, none) => "{names[id]} no longer volunteers.\n"
    :readied(id) => "{names[id]} is ready.\n"
    :lived(day) => "\n{gazette.decree(names, republic.boat.day - 1, day)}"
  }
}

// Shows what's being voted on, to someone who may have missed it.
pub fn business(republic: Republic) -> Text {
  match republic.phase {
    :voting(motion) => standing_motion(republic, motion)
    :amending(amendment) => standing_motion(republic, :enact(amendment.bill))
      + report(republic, :amendment_moved(amendment))
    :proposing | :bargaining | :over(_) => ""
  }
}

fn standing_motion(republic: Republic, motion: Motion) -> Text {
  if republic.amenders.is_empty() { return report(republic, :proposed(motion)) }
  speaker = republic.speaker()
  credit = gazette.amended_by(republic, republic.amenders)
  "\n{republic.names[speaker]}'s bill{credit}, is {wording(motion)}.\n{preview(republic, motion, speaker)}"
}

pub fn wording(motion: Motion) -> Text {
  match motion {
    :enact(phrase) => "that {phrase.words()}"
    :repeal(law) => "to repeal {gazette.cite(law)}"
  }
}

pub fn rewording(republic: Republic, amendment: Amendment) -> Text {
  "make it: {amendment.wording.words()}.\n"
    + preview(republic, :enact(amendment.wording), republic.speaker())
}

fn terms(republic: Republic, offer: Offer) -> Text {
  sweetener = if offer.price == 0 { "" } else { " and {biscuits(offer.price)}" }
  "Offer {offer.number}: {republic.names[offer.from]} offers seat {offer.from_seat}{sweetener}"
    + " for {republic.names[offer.to]}'s seat {offer.to_seat}."
}

// Shows what the motion would do to tonight's decree, at each rank where that differs.
pub fn preview(republic: Republic, motion: Motion, author: Id) -> Text {
  outcomes = Rank.all.map(rank => changes(republic, motion, rank, author))
  var text = ""
  for at, rank in Rank.all {
    if at > 0 and outcomes[at] == outcomes[at - 1] { continue }
    is_only = outcomes.all(outcome => outcome == outcomes[0])
    text.add("  {if is_only { "If it's carried" } else { condition(rank) }}, {outcomes[at]}")
  }

  if motion is :enact(phrase) and phrase.what is :power(_) {
    text.add("  It would govern later votes, but not this one.\n")
  }

  if motion is :repeal(law) and law.rank is not :bylaw { text.add("  {hands_needed(law.rank)}\n") }
  text
}

table condition(rank: Rank) -> Str {
  :bylaw   => "As a bylaw"
  :act     => "As an act (4 hands)"
  :charter => "As a charter (5 hands)"
}

table hands_needed(rank: Rank) -> Str {
  :bylaw   => "Repealing a bylaw takes a majority."
  :act     => "Repealing an act takes 4 hands."
  :charter => "Repealing a charter takes all 5 hands."
}

fn changes(republic: Republic, motion: Motion, rank: Rank, author: Id) -> Text {
  (_, before) = republic.boat.foresee(republic.book.laws)
  (_, after) = republic.boat.foresee(republic.book.laws_if_carried(motion, rank, author))
  var text = ""
  for id in bow_to_stern(before.crew) {
    (was, would_be) = (gazette.lot(before.decree, id), gazette.lot(after.decree, id))
    if was != would_be { text.add("    {republic.names[id]}: {was} -> {would_be}\n") }
  }

  if text.is_empty() { return "tonight's duties and rations stay the same.\n" }
  "tonight makes {gazette.totals(after)}:\n{text}"
}

// Lists the ballots, and the voting laws that they were counted under.
fn division(republic: Republic, tally: Tally) -> Text {
  var text = ""
  seated = bow_to_stern(republic.boat.crew)
  for ballot in Ballot.all {
    voters = seated.filter(id => tally.ballots[id] == ballot).map(id => republic.names[id])
    if not voters.is_empty() {
      text.add("{ballot.name.upper_ascii()}: {voters.join(", ")}\n")
    }
  }

  for id in seated {
    judgment = tally.judgments[id]
    for case in judgment.standing.filter(each => each.law.phrase.what is :power(_)) {
      text.add(gazette.entry(republic.names[id], gazette.cite(case.law)))
    }

    for ruling in judgment.overruled.filter(each => each.loser.law.phrase.what is :power(_)) {
      text.add(gazette.overruling(ruling))
    }
  }

  text
}

fn back_to_bill(republic: Republic, amendment: Amendment, tally: Tally) -> Text {
  :voting(motion) = republic.phase else panic("an amendment's count returns to the bill")
  sequel = if tally.verdict is :carried(_) {
    "CARRIED, {margin(tally)}.\nEveryone votes afresh. The bill is now"
  } else {
    "{verdict(republic, motion, tally)}\nAny ballots on the bill stand. The bill is still"
  }

  "Amendment {amendment.number} is {sequel} {wording(motion)}.\n"
    + preview(republic, motion, republic.speaker())
}

fn margin(tally: Tally) -> Text {
  "{tally.ayes} to {tally.nays}{if tally.ayes == tally.nays { ", on a show of hands" } else { "" }}"
}

fn verdict(republic: Republic, motion: Motion, tally: Tally) -> Text {
  count = margin(tally)
  match (tally.verdict, motion) {
    (:carried(rank), :enact(_)) =>
      "CARRIED, {count}. It becomes {rank.name} #{republic.book.next_number - 1}."
    (:carried(_), :repeal(law)) => "CARRIED, {count}. Law #{law.number} goes overboard."
    (:defeated, _) => "DEFEATED, {count}."
    (:vetoed(by), _) => "VETOED by {republic.names[by]}, though the vote was {count}."
    (:outranked, :repeal(law)) => "FAILED, though the vote was {count}. {hands_needed(law.rank)}"
    (:outranked, :enact(_)) => panic("only a repeal can be outranked")
  }
}
