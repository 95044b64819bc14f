// Prints what the whole boat may know. Nothing here is ever given a player's secrets.
import unicode
import ./boat { Day, faint_at, last_day, sinks_at }
import ./court { Judgment, Law, Overruling }
import ./crew { Id, bow_to_stern }
import ./decree { Decree }
import ./phrase { Duty, What, biscuits }
import ./republic { Republic }

const label_width = 14

pub fn cite(law: Law) -> Text { "#{law.number} {law.rank.name}: {law.phrase.words()}" }

pub fn columns(rows: [List<Text>]) -> Text {
  unicode.format_table(rows, []).lines().map(line => "  {line}\n").join("")
}

pub fn situation(republic: Republic) -> Text {
  boat = republic.boat
  seats = bow_to_stern(boat.crew).map(id => "{boat.crew[id].seat} {republic.names[id]}").join(" | ")
  flooded = min(seats.size * boat.water / sinks_at, seats.size)  // It can't look more than full.
  """
    === DAY {boat.day} OF {last_day} === {boat.weather.words}
       bow \\ {seats} | stern
      ~~~~~~\\{"~".repeat(flooded)}{"_".repeat(seats.size - flooded)}_/~~~~~~
    Land is {boat.miles_left.with_noun("mile", "miles")} off. The tin holds {biscuits(boat.tin)}.
    The boat holds {boat.water} of the {sinks_at} buckets that would sink it. Today's leak is {boat.leak()}.

    """
}

// Shows the crew, with what tonight's decree would be if nothing changed.
pub fn forecast(republic: Republic) -> Text {
  (_, day) = republic.boat.foresee(republic.book.laws)
  var rows: List<List<Text>> = [["seat", "citizen", "hunger", "pocket", "as the laws stand"]]
  for id in bow_to_stern(day.crew) {
    citizen = day.crew[id]
    hunger = "{citizen.hunger}{if citizen.hunger >= faint_at { " faint" } else { "" }}"
    rows.push([
      "{citizen.seat}",
      republic.names[id],
      hunger,
      "{citizen.pocket}",
      lot(day.decree, id),
    ])
  }

  columns(rows) + outlook(republic)
}

pub fn outlook(republic: Republic) -> Text {
  (later, day) = republic.boat.foresee(republic.book.laws)
  warning = if later.fate() is :sunk { "  AS THINGS STAND, THE BOAT SINKS TONIGHT.\n" } else { "" }
  "  That makes {totals(day)}.\n{warning}"
}

// Sums up a citizen's day, as in "row and sing, 2 biscuits".
pub fn lot(decree: Decree, id: Id) -> Text {
  duties = Duty.all.filter(duty => decree.is_doing(id, duty)).map(duty => Text(duty.name))
  "{if duties.is_empty() { "no duty" } else { duties.join(" and ") }}, {biscuits(decree.served[id])}"
}

pub fn totals(day: Day) -> Text {
  change = day.leaked - day.bailed
  water = if change == 0 { "level" } else if change > 0 { "up {change}" } else { "down {-change}" }
  "{day.miles.with_noun("mile", "miles")}, water {water}, {day.decree.served.sum()} served, {day.caught} netted"
}

pub fn law_book(republic: Republic) -> Text {
  if republic.book.laws.is_empty() { return "There are no laws at all.\n" }
  crew = republic.boat.crew
  var text = "THE LAWS\n"
  for law in republic.book.laws {
    covered =
      bow_to_stern(crew).filter(id => law.phrase.covers(crew, id)).map(id => republic.names[id])
    author = if law.author is some(id) { "by {republic.names[id]}" } else { "a founding law" }
    amenders =
      republic.credits.filter(each => each.law_number == law.number).map(each => each.amender)
    text.add("  {cite(law)}\n")
    text.add(
      "       {author}{amended_by(republic, amenders)}; covers {if covered.is_empty() { "nobody" } else { covered.join(", ") }}\n"
    )
  }

  text
}

pub fn amended_by(republic: Republic, amenders: [Id]) -> Text {
  if amenders.is_empty() { return "" }
  ", amended by {amenders.map(id => republic.names[id]).join(", ")}"
}

pub fn decree(names: [Text], number: Int, day: Day) -> Text {
  var text = "--- DECREE OF DAY {number} ---\n"
  for id in bow_to_stern(day.crew) {
    text.add("{names[id]}, in seat {day.crew[id].seat}\n")
    text.add(orders(day.decree, id))
    text.add(choice_set_aside(day, id))
  }

  "{text}In all: {totals(day)}.\n"
}

fn orders(decree: Decree, id: Id) -> Text {
  (judgment, served) = (decree.judgments[id], decree.served[id])
  var text = ""
  if not Duty.all.any(duty => decree.is_doing(id, duty)) { text.add(entry("no duty", "")) }
  if decree.extra_work[id] is some(chore) {
    text.add(entry(label(:must(chore), served), "volunteered"))
  }

  text.add(standing_laws(judgment, served, what => what is :must(_) | :must_not(_)))
  if judgment.ration_case() is none { text.add(entry("no biscuits", "no law provides any")) }
  text.add(standing_laws(judgment, served, what => what is :ration(_) | :power(_)))
  for ruling in judgment.overruled { text.add(overruling(ruling)) }
  text
}

fn choice_set_aside(day: Day, id: Id) -> Text {
  chore = day.crew[id].volunteers_to else return ""
  law = day.decree.judgments[id].law_against(chore) else return ""
  entry("set aside", "volunteered to {chore.name}, but #{law.number} is in the way")
}

// Laws that say the same thing share a line, which cites the strongest.
fn standing_laws(judgment: Judgment, served: Size, is_wanted: fn(What) -> Bool) -> Text {
  var text = ""
  for case in judgment.standing.filter(each => is_wanted(each.law.phrase.what)) {
    what = case.law.phrase.what
    alike = judgment.standing.filter(each => each.law.phrase.what == what)
    if alike[0] != case { continue }

    others = alike[1..].map(each => " (and #{each.law.number})").join("")
    text.add(entry(label(what, served), "{cite(case.law)}{others}"))
    if what is :ration(owed) and served < owed { text.add(entry("", "cut short: the tin ran out")) }
  }

  text
}

fn label(what: What, served: Size) -> Text {
  match what {
    :must(duty) => duty.name.upper_ascii()
    :must_not(duty) => "may not {duty.name}"
    :ration(_) => biscuits(served)
    :power(power) => power.words
  }
}

pub fn overruling(ruling: Overruling) -> Text {
  reason = match ruling.ground() {
    :rank => "which has the higher rank"
    :narrowness => "which is narrower: it covers {ruling.winner.reach}, not {ruling.loser.reach}"
    :age => "which is newer"
  }

  entry("overruled", cite(ruling.loser.law))
    + entry("", "beaten by #{ruling.winner.law.number}, {reason}")
}

pub fn entry(label_text: Str, detail: Str) -> Text {
  "{"  {label_text.pad_end(label_width)}{detail}".trim_end()}\n"
}
