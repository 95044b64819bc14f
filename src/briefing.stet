// Prints what's for one player's eyes, and the finale, in which every secret comes out.
import ./ambition { score }
import ./boat { Boat, Fate }
import ./court { judge }
import ./crew { Id, bow_to_stern, everyone }
import ./game { Game, Secret }
import ./gazette
import ./hand { Card, Hand }
import ./phrase { Chore, Duty, biscuits }
import ./republic { Republic }

pub fn ambition(secret: Secret) -> Text {
  "You are secretly the {secret.ambition.title}: {secret.ambition.wish}. You have {secret.glory}.\n"
}

pub fn hand(secret: Secret) -> Text {
  var rows = List<List<Text>>(), last_kind: Str = ""
  for at, held in secret.hand.cards {
    card = held else continue
    is_first_of_kind = replace(edit last_kind, card.kind()) != card.kind()
    rows.push([
      if is_first_of_kind { card.kind() } else { "" },
      "{at + 1}".pad_start(2),
      words(card),
    ])
  }

  "YOUR CARDS\n{gazette.columns(rows)}"
}

fn words(card: Card) -> Text {
  match card {
    :place(place) => "{place.words} ..."
    :who(who) => who.words
    :what(what) => what.words()
  }
}

// Tells a player what they can do now, in lines that begin with "> ".
pub fn prompt(republic: Republic, secret: Secret, id: Id) -> Text {
  speaker = republic.speaker()
  match republic.phase {
    :proposing if id == speaker => "\n{ambition(secret)}{hand(secret)}{how_to_propose(secret.hand)}"
    :proposing => "> {republic.names[speaker]} is drafting a law.\n"
    :voting(_) if id == speaker and republic.amenders.is_empty() =>
      "> The others are voting on your motion.\n"
    :voting(_) => "> Vote \"aye\", \"nay\" or \"abstain\".\n{how_to_amend(republic, id)}"
    :amending(amendment) => {
      number = amendment.number
      lead = if id == amendment.mover { "The mover starts as aye, but may vote" } else { "Vote" }
      "> {lead} \"aye {number}\", \"nay {number}\" or \"abstain {number}\" on the amendment.\n"
    }
    :bargaining => {
      "\n{seat_choices(republic, secret, id)}{gazette.outlook(republic)}{open_offers(republic, secret, id)}"
        + own_offer(republic, id)
        + own_choice(republic, id)
        + how_to_volunteer(republic, id)
        + "> Bargain with \"offer NAME [BISCUITS]\", \"eat\" from your pocket, or say \"ready\".\n"
    }
    :over(_) => ""
  }
}

// The examples use only cards that are still in the hand.
fn how_to_propose(held: Hand) -> Text {
  examples = held.sentences().first_items(2).map(cards => cards.map(card => "{card}").join(" "))
  has_place = held.cards.any(card => card is some(:place(_)))
  with_place = if has_place { " or \"propose {examples[1]}\"" } else { "" }
  "> Your turn: \"propose {examples[0]}\" (WHO WHAT){with_place}, \"repeal LAW\" or \"pass\".\n"
    + "> To see what some cards would do first: \"try {examples[0]}\".\n"
}

fn how_to_amend(republic: Republic, id: Id) -> Text {
  _ = republic.bill_to_amend(id) catch _ { return "" }
  "> You can spend a card from your \"hand\" to \"amend CARD\". To see it first: \"try amend CARD\".\n"
}

fn seat_choices(republic: Republic, secret: Secret, id: Id) -> Text {
  rows: List<List<Text>> = bow_to_stern(republic.boat.crew).map(other => {
    var boat = copy republic.boat
    if other != id { boat.swap_seats(id, other, 0) }
    owner = if other == id { "yours" } else { "{republic.names[other]}'s" }
    ["{boat.crew[id].seat}", owner, prospects(boat, republic, secret, id)]
  })

  pocket = republic.boat.crew[id].pocket
  "What each seat would bring you tonight (you have {pocket} in your pocket):\n{gazette.columns(rows)}"
}

// The price can change who's richest or poorest, so an offer may differ from the seat alone.
fn open_offers(republic: Republic, secret: Secret, id: Id) -> Text {
  var text = ""
  for offer in republic.market.offers.filter(each => each.to == id) {
    var boat = copy republic.boat
    boat.swap_seats(offer.from, id, offer.price)
    text.add(
      "> \"accept {offer.number}\" for {republic.names[offer.from]}'s seat and {biscuits(offer.price)}."
    )
    text.add(" Tonight: {prospects(boat, republic, secret, id)}.\n")
  }

  text
}

// The player may never have seen it, if their bot made it while they were away.
fn own_offer(republic: Republic, id: Id) -> Text {
  offer = republic.market.offers.first_where(each => each.from == id) else return ""
  price = if offer.price == 0 { "" } else { "{biscuits(offer.price)} and " }
  "> \"withdraw {offer.number}\" to take back your offer of {price}your seat for {republic.names[offer.to]}'s.\n"
}

fn own_choice(republic: Republic, id: Id) -> Text {
  chore = republic.boat.crew[id].volunteers_to else return ""
  is_allowed = judge(republic.book.laws, republic.boat.crew, id).allows(chore)
  snag = if is_allowed { "" } else { ", but a law is in the way" }
  "> You're volunteering to {chore.name}{snag}. To take it back: \"volunteer none\".\n"
}

// Lists only the choices that would be accepted.
fn how_to_volunteer(republic: Republic, id: Id) -> Text {
  var lines = Duty.all
    .filter_map(duty => Chore.of(duty))
    .filter(chore => republic.refusal_to_volunteer(id, chore) is none)
    .map(chore => "\"volunteer {chore.name}\"")
  last = lines.pop() else return ""
  others = if lines.is_empty() { "" } else { "{lines.join(", ")} or " }
  "> You're free to {others}{last}, for no glory.\n"
}

fn prospects(boat: Boat, republic: Republic, secret: Secret, id: Id) -> Text {
  (_, day) = boat.foresee(republic.book.laws)
  glory = secret.ambition.glory(day.decree, id)
  "{gazette.lot(day.decree, id)}{if glory == 0 { "" } else { ", {glory} glory" }}"
}

table headline(fate: Fate) -> Str {
  :landfall    => "LAND! The Republic of the Rowboat grinds onto a beach."
  :sunk        => "THE BOAT SINKS, in full compliance with the law."
  :lost_at_sea => "THE MONSOON ARRIVES, and the Republic is never heard from again."
}

pub fn finale(game: Game) -> Text {
  proved require game.republic.phase is :over(_)

  :over(fate) = game.republic.phase else panic("secrets are kept until the voyage is over")
  crew = game.republic.boat.crew
  scores = everyone.map(id => score(game.secret(id).glory, crew[id]))
  var rows: List<List<Text>> = [["citizen", "ambition", "glory", "+pocket", "-hunger", "score"]]
  for id in everyone.sorted_by(each => -scores[each]) {
    secret = game.secret(id)
    rows.push([
      game.republic.names[id],
      secret.ambition.title,
      "{secret.glory}",
      "{crew[id].pocket}",
      "{crew[id].hunger}",
      "{scores[id]}",
    ])
  }

  winners = everyone.filter(id => scores[id] == scores.max()).map(id => game.republic.names[id])
  outcome = if fate is :landfall {
    "President for life: {winners.join(" and ")}."
  } else {
    "Nobody wins."
  }

  "=== {headline(fate)} ===\n{gazette.columns(rows)}{outcome}\n"
}
