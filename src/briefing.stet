// Prints what's for one player's eyes, and the finale, in which every secret comes out.
import ./ambition { score }
import ./boat { Fate }
import ./crew { Id, bow_to_stern, everyone }
import ./game { Game, Republic, Secret }
import ./gazette
import ./hand { Card }
import ./news

pub fn ambition(secret: Secret) -> Text {
  "You are secretly the {secret.ambition.title}: {secret.ambition.wish}. You have {secret.glory}.\n"
}

pub fn hand(secret: Secret) -> Text {
  var rows = List<List<Text>>()
  for at, card in secret.hand.cards {
    is_first_of_kind = at == 0 or kind(card) != kind(secret.hand.cards[at - 1])
    rows.push([
      if is_first_of_kind { kind(card) } else { "" },
      "{at + 1}".pad_start(2),
      words(card),
    ])
  }

  "YOUR CARDS\n{gazette.columns(rows)}"
}

table kind(card: Card) -> Str {
  :place(_) => "WHERE"
  :who(_)   => "WHO"
  :what(_)  => "WHAT"
}

fn words(card: Card) -> Text {
  match card {
    :place(place) => "{place.words} ..."
    :who(who) => who.words
    :what(what) => what.words()
  }
}

// Tells a player what they can do now, in lines that begin with "> ".
pub fn prompt(republic: Republic, secret: Secret, id: Id) -> Text {
  speaker = republic.speaker()
  match republic.phase {
    :proposing if id == speaker => {
      "\n{ambition(secret)}{hand(secret)}"
        + "> Your turn: \"propose 3 7\" (WHO WHAT) or \"propose 1 3 7\", \"repeal LAW\" or \"pass\".\n"
        + "> To see what some cards would do first: \"try 3 7\".\n"
    }
    :proposing => "> {republic.names[speaker]} is drafting a law.\n"
    :voting(_) if id == speaker => "> The others are voting on your motion.\n"
    :voting(_) => "> Vote \"aye\", \"nay\" or \"abstain\".\n"
    :bargaining => {
      "\n{seat_choices(republic, secret, id)}{gazette.outlook(republic)}{open_offers(republic, id)}"
        + "> Bargain with \"offer NAME [BISCUITS]\", \"eat\" from your pocket, or say \"ready\".\n"
    }
    :over(_) => ""
  }
}

fn seat_choices(republic: Republic, secret: Secret, id: Id) -> Text {
  rows = bow_to_stern(republic.boat.crew).map(other => {
    var boat = copy republic.boat
    if other != id { boat.swap_seats(id, other, 0) }
    (_, day) = boat.foresee(republic.book.laws)
    glory = secret.ambition.glory(day.decree, id)
    row: List<Text> = [
      "{boat.crew[id].seat}",
      if other == id { "yours" } else { "{republic.names[other]}'s" },
      gazette.lot(day.decree, id),
      if glory == 0 { "" } else { "+{glory} glory" },
    ]
    row
  })

  pocket = republic.boat.crew[id].pocket
  "What each seat would bring you tonight (you have {pocket} in your pocket):\n{gazette.columns(rows)}"
}

fn open_offers(republic: Republic, id: Id) -> Text {
  republic.market.offers
    .filter(offer => offer.to == id)
    .map(offer => {
      "> {news.terms(republic, offer)} \"accept {offer.number}\" or \"decline {offer.number}\".\n"
    })
    .join("")
}

table ending(fate: Fate) -> Str {
  :landfall    => "LAND! The Republic of the Rowboat grinds onto a beach."
  :sunk        => "THE BOAT SINKS, in full compliance with the law."
  :lost_at_sea => "THE MONSOON ARRIVES, and the Republic is never heard from again."
}

pub fn finale(game: Game) -> Text {
  :over(fate) = game.republic.phase else panic("secrets are kept until the voyage is over")
  crew = game.republic.boat.crew
  scores = everyone.map(id => score(game.secret(id).glory, crew[id]))
  var rows: List<List<Text>> = [["citizen", "ambition", "glory", "+pocket", "-hunger", "score"]]
  for id in everyone.sorted_by(each => -scores[each]) {
    secret = game.secret(id)
    rows.push([
      game.republic.names[id],
      secret.ambition.title,
      "{secret.glory}",
      "{crew[id].pocket}",
      "{crew[id].hunger}",
      "{scores[id]}",
    ])
  }

  winners = everyone.filter(id => scores[id] == scores.max()).map(id => game.republic.names[id])
  outcome = if fate is :landfall {
    "President for life: {winners.join(" and ")}."
  } else {
    "Nobody wins."
  }

  "\n=== {ending(fate)} ===\n{gazette.columns(rows)}{outcome}\n"
}
