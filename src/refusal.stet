// Every reason that a player's line can be turned down. A refused line changes nothing.
import ./phrase { Chore }

pub type Refusal =
  // Reading a line
  | unknown_command
  | unprintable
  | too_long
  | bad_number
  | bad_name
  | reserved_name
  // Joining a boat, coming back and starting
  | not_aboard
  | already_aboard
  | already_sailed
  | boat_full
  | name_taken
  | bad_ticket
  | not_sailing
  // Proposing
  | not_speaker
  | no_such_card
  | not_a_sentence
  | no_such_law
  // Voting
  | no_vote_open
  | no_such_amendment
  | amendment_first(number: Size)
  // Amending, which can also get `amendment_first` or `no_such_card`
  | no_bill
  | own_bill
  | already_amended
  | same_wording
  | last_of_kind
  // Bargaining
  | not_bargaining
  | no_such_citizen
  | own_seat
  | no_such_offer
  | too_poor
  | not_hungry
  // Volunteering, which can also get `not_bargaining`
  | not_a_chore
  | not_volunteering
  | has_duty
  | forbidden(Chore)

pub table Refusal.message(self) -> Text {
  :unknown_command         => "That isn't a command. Try: help"
  :unprintable             => "Please send plain text, with no control characters."
  :too_long                => "That line is too long."
  :bad_number              => "That should be a number, such as 2."
  :bad_name                => "A name is 1 to 12 letters or digits, and begins with a letter."
  :reserved_name           => "That name is reserved."

  :not_aboard              => "You aren't in a boat yet. Try: join BOAT NAME"
  :already_aboard          => "You're already in a boat."
  :already_sailed          => "That boat has already set sail."
  :boat_full               => "That boat already has five castaways."
  :name_taken              => "Someone in that boat already has that name."
  :bad_ticket              => "No boat of that name has a place for that ticket."
  :not_sailing             => "The voyage hasn't begun. Try: start"

  :not_speaker             => "It isn't your turn to propose."
  :no_such_card            => "You have no card with that number. Try: hand"
  :not_a_sentence          => "A law takes one WHO card, one WHAT card, and at most one WHERE card."
  :no_such_law             => "The book has no law with that number. Try: laws"

  :no_vote_open            => "There's nothing to vote on just now."
  :no_such_amendment       => "No such amendment is open."
  :amendment_first(number) => "Amendment {number} comes first."

  :no_bill                 => "There's no bill to amend."
  :own_bill                => "You can't amend your own bill."
  :already_amended         => "You've already moved an amendment today."
  :same_wording            => "That wouldn't change the bill."
  :last_of_kind            => "You must keep one WHO card and one WHAT card."

  :not_bargaining          => "That has to wait for the bargaining, after the vote."
  :no_such_citizen         => "Nobody in the boat has that name."
  :own_seat                => "You already have your own seat."
  :no_such_offer           => "You have no open offer with that number. It may have lapsed."
  :too_poor                => "You don't have that many biscuits in your pocket."
  :not_hungry              => "You aren't hungry."

  :not_a_chore             => "You can volunteer to row, bail or fish."
  :not_volunteering        => "You haven't volunteered."
  :has_duty                => "You already have a duty tonight."
  :forbidden(chore)        => "The law says that you may not {chore.name} tonight."
}
