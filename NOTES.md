# Notes

## Rules that must always hold
1. I am never given two duties that can't be done together, or a duty that a standing law forbids me.
2. Every law that covers me either stands, or is shown with the law that beat it. That one stands, contradicts it, and wins by rank, then narrowness, then age.
3. A law that changes how votes work never governs a vote on its own passage, including those on its amendments.
4. No decree hands out more biscuits than the boat holds, and no biscuit appears or vanishes unexplained.
5. I only change seats by a bargain that I (or my bot, while I'm away) made or accepted, on its stated terms, and nobody shares a seat.
6. Nobody else sees my ambition or my cards until the voyage is over, except the cards that I play. Amending shows the others only the card that I played.
7. A player who goes quiet or leaves can't hold up the rest of us for longer than the clock allows.
8. Nothing that my stand-in does depends on my ambition, my cards or my glory.
9. If I act within the clock each time I'm asked to, I'm never disconnected for silence during a voyage with others, which means that someone else is connected.
10. A voyage that someone is connected to is never taken away.
11. My ballot counts only on the wording that I cast it on, and no wording becomes law without a vote of its own as the bill.
12. Nobody but me can spend my cards.
13. Nobody but me can volunteer me, and it's for that night alone.
14. Volunteered work earns no glory.
15. A voyage in which nobody volunteers goes just as it would if nobody could.
16. If a volunteer changes their mind after my `ready`, I'm asked again.
17. A successful `rejoin` never leaves my place without a connection.
18. Every choice that stands at nightfall is carried out, or shown with a law that's in its way.

## Other rules
The game's own `rules` command, in src/manual.stet, gives the numbers for work, hunger and voting.
- A law's rank comes from hands: five make a charter, four an act, and fewer a bylaw.
- Narrowness is the number of citizens that a law covers today, so it can change with the seats.
- Of two laws with the same rank and narrowness, the newer wins.
- A short tin is shared out. The laws stay in force, and the decree hands out what there is and shows who went short. No law reaches into a pocket.
- Bots fill the empty seats, so one person can play.
- A person's own play may hint at their secret, and so may an ordinary bot's. No two citizens share an ambition. None of that breaks rule 6.
- The deal and the weather come from a generator that isn't cryptographic.
- A law that's overruled for a citizen beats no other law for them. Laws that agree all stand, and rations don't add up.
- People take the seats from the bow in the order they joined, and propose in that order wherever they sit later.
- A proposer gets a new hand after their day. Every hand is dealt with a card that suits its owner's ambition.
- A proposer's vote starts as aye. Any vote can be changed until the count, and is sealed until then.
- During the vote on a bill, anyone but its proposer may amend it with one card, once a day, even after voting. The card replaces the bill's card of its kind, or adds a WHERE. It's spent, win or lose, and the other cards keep their numbers.
- Amendments are numbered from 1 through the voyage. Each is decided before the bill, by numbered ballots that are counted as a bill's are. Its mover starts as aye. It gives no rank, and uses no law number.
- A carried amendment replaces the wording for good, and every ballot on the bill is thrown away unseen, the proposer's too. After any other verdict, those ballots stand.
- A plain `aye`, `nay` or `abstain` is refused while an amendment is open, and otherwise counts on the wording that stands when it arrives.
- A law is credited to its proposer, and then to the movers of its carried amendments, in order.
- `amend` and `try amend` get the first refusal that applies, and spend nothing: an amendment is open, there's no bill (a repeal isn't one), it's my own bill, I've moved one today, I don't hold the card, it wouldn't change the bill, or it's my last WHO or WHAT card. Before the start they're refused as any move is.
- Each amendment's vote, and each return to the bill, starts with a full clock.
- A bot votes for an amendment only if it likes the new wording better. Bots in seats that no person took move one when it clearly serves them, but only one a day between them. A stand-in never does.
- Each citizen has one open offer at most, which their bargaining prompt shows. One that their bot made stays open when they come back. It lapses when either party moves, when its price is spent, or at the decree.
- After a swap or a snack, everyone has to say `ready` again. The clock doesn't restart.
- During the bargaining, a citizen with no duty by law may volunteer to row, bail or fish, change their choice or take it back, even after `ready`. Changing it or taking it back undoes everyone's `ready`, and prompts them again. Volunteering afresh, repeating a choice or being refused undoes nobody's. None of it touches the clock.
- `volunteer` gets the first refusal that applies, and keeps any earlier choice: it isn't followed by just row, bail, fish or none, it isn't the bargaining, there's nothing to take back, a law gives me a duty (even to nap or sing), or a standing law forbids me that one.
- My choice goes with me when I change seats. The decree carries it out unless a standing law then forbids it, or gives me a duty that can't be done with it. So rule 1 outranks my choice, but a duty to sing doesn't set aside rowing or bailing. Until nightfall my choice is kept, so it counts again if I move back. If a law gives me that very duty, I do it once, under the law, and it can earn glory.
- Volunteered work does as much as any other, makes me as hungry, and counts for "anyone who rowed yesterday". Every forecast of tonight counts it, including those of `try` and of the bots.
- Bots and stand-ins never volunteer or take it back, so my choice stands while I'm away. My stand-in may still change my seat.
- The clock runs only while two or more people are connected, and goes on from where it stopped. When it runs out, the silent pass, abstain or stay put.
- If I come back to a clock that was already running, my welcome ends with the time that's left, rounded up, and the others get no notice of it. A return that restarts the clock tells everyone, once. A stopped clock gets no notice.
- A boat that reaches land on the day it fills has landed. Equal best scores share the win.
- A bot stands in for someone who disconnects. It has no ambition: it votes, bargains and proposes for the boat, and for that citizen's pocket, hunger and say, and it may spend their pocket. It proposes from a spare hand, which is dealt from the day and the boat's public state.
- Someone who's away still earns glory, keeps their cards, and gets a new hand after their day. Their ticket gets the place back, and closes any older connection, whose lines are ignored from then on. A wrong ticket closes the connection.
- If I had no connection when the voyage ended, my ticket gets me its finale as often as I ask, until that boat sails again or empties. I get no place, my connection stays open, and nobody else is told. If I was connected, my ticket is for my place at the dock, and lapses when I leave it.
- Nobody new can join a voyage that's under way.
- A voyage with nobody connected stands still, and is kept for 15 minutes. Once there are 2,000 boats, a new one displaces the longest deserted, whoever starts it.
- A name has 1 to 12 ASCII letters or digits, and its case doesn't tell it from another. A player can't be named nobody or overruled, but a boat can.
- A line has 400 bytes at most, and a mistyped one doesn't close the connection.
- Chat that doesn't fit on one line is broken at the last space that lets the line fit, and the spaces at the break are dropped. With no such space, it's broken after the last whole character that fits, where a character is one code point. It still counts as one line against the sender's pace.
- After a burst of 100 lines, a client is slowed to 10 a second. So is each place in a boat, however many connections use it.
- A client that blocks the server's sending for a minute, or falls 256 KB behind, is disconnected.
- So is one that's silent for 30 minutes or four phase times, whichever is longer. A wait at the dock or with the clock stopped can use that up, so for rule 9 a player also has until a minute past each deadline, unless time has been called on them since their last move.
