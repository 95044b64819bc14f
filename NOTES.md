# Notes

## Rules that must always hold
1. I am never given two duties that can't be done together, or a duty that a standing law forbids me.
2. Every law that covers me either stands, or is shown with the law that beat it. That one stands, contradicts it, and wins by rank, then narrowness, then age.
3. A law that changes how votes work never governs a vote on its own passage, including those on its amendments.
4. No decree hands out more biscuits than the boat holds, and no biscuit appears or vanishes unexplained.
5. I only change seats by a bargain that I (or my stand-in, while I'm away) made or accepted, on its stated terms, and nobody shares a seat.
6. Nobody else sees my ambition or my cards until the voyage is over, except each card that I play. Nothing that my stand-in does depends on them, or on my glory.
7. A player who goes quiet or leaves can't hold up the rest of us for longer than the clock allows.
8. If I act within the clock each time I'm asked to, I'm never disconnected for silence during a voyage with others, which means that someone else is connected.
9. A voyage that someone is connected to is never taken away.
10. A successful `rejoin` never leaves my place without a connection.
11. My ballot counts only on the wording that I cast it on, and no wording becomes law without a vote of its own as the bill.
12. Nobody but me can spend my cards, volunteer me or take my choice back.
13. Volunteered work is for that night alone, and earns no glory.
14. Every choice that stands at nightfall is carried out, or shown with a law that's in its way.
15. After a swap, a snack or a volunteer's change of mind, everyone is prompted again and has to say `ready` again.

## Other rules
The game's own `rules` command, in src/manual.stet, gives the numbers for work, hunger and voting.

### Laws and the decree
- A law's rank comes from the hands in its final vote: five make a charter, four an act, and fewer a bylaw.
- Narrowness is the number of citizens that a law covers today, so it can change with the seats. Of two laws with the same rank and narrowness, the newer wins.
- A law that's overruled for a citizen beats no other law for them. Laws that agree all stand, and rations don't add up.
- When the tin is short, the laws stay in force, and the decree shows who went short. No law reaches into a pocket.
- A boat that reaches land on the day it fills has landed. Equal best scores share the win.

### Proposing and voting
- People take the seats from the bow in the order they joined, and propose in that order wherever they sit later.
- No two citizens share an ambition, and every hand is dealt with a card that suits its owner's. A proposer gets a new hand after their day.
- Any ballot can be changed until the count, and is sealed until then.

### Amending
- I may amend even after voting. My card replaces the bill's card of its kind, or adds a WHERE. It's spent, win or lose, and my other cards keep their numbers. `try amend CARD` shows the wording and its preview, and spends nothing.
- `amend` and `try amend` get the first refusal that applies: an amendment is open, there's no bill (a repeal isn't one), it's my own bill, I've moved one today, I don't hold the card, it wouldn't change the bill, or it's my last WHO or WHAT card.
- Amendments are numbered from 1 through the voyage. A ballot on one gives its number, as in `aye 1`, and a plain ballot is refused while one is open. Its mover starts as aye, and it's counted as a bill is, but uses no law number.
- A carried amendment replaces the wording for good, and every ballot on the bill is thrown away unseen, the proposer's too. After any other verdict, those ballots stand. Either way, the bill can be amended again.
- `laws` credits a law to its proposer, and then to the movers of its carried amendments, in order.

### Bargaining
- Each citizen has one open offer at most, which their prompt shows and a new one replaces. It lapses when either party moves, when its price is spent, or at the decree. Its number is never used again in that voyage.
- My hunger, whether I rowed yesterday and what I've volunteered for all go with me when I change seats.

### Volunteering
- I can volunteer even after `ready`, and everyone is told. Choosing another duty, or taking my choice back with `volunteer none`, is a change of mind under rule 15. Volunteering afresh, repeating a choice or being refused undoes nobody's `ready`.
- `volunteer` gets the first refusal that applies, and keeps any earlier choice: it isn't followed by just row, bail, fish or none, it isn't the bargaining, there's nothing to take back, a law gives me a duty (even to nap or sing), or a standing law forbids me that one.
- A law is in the way of my choice if it forbids it, or gives me a duty that can't be done with it, so a duty to sing doesn't stop me rowing or bailing. My prompt says when one is, and the decree names the lowest-numbered. Until nightfall my choice is kept, so it counts again if I move back.
- If a law gives me the very duty that I chose, I do it once, under the law, and it can earn glory.
- Volunteered work does as much as any other, makes me as hungry, and counts for "anyone who rowed yesterday". Every forecast of tonight counts it, including those of `try` and of the bots.

### Bots and stand-ins
- A bot votes for an amendment only if it likes the new wording better. Bots in seats that no person took move one when it clearly serves them, but only one a day between them. No bot volunteers.
- My stand-in has no ambition. It votes, bargains and proposes for the boat, and for my pocket, hunger and say, so it may spend my pocket or change my seat. It proposes from a spare hand, which is dealt from the day and the boat's public state. An offer that it made stays open when I come back.

### The clock
- Each phase starts with a full clock, and so does each amendment and each return to the bill. When it runs out, the silent pass, abstain or stay put.
- The clock stops while fewer than two people are connected, and goes on from where it stopped. With nobody connected, the voyage stands still.
- If I come back to a clock that was already running, my welcome ends with the time that's left, rounded up, and the others get no notice of it. A return that restarts the clock tells everyone, once. A stopped clock gets no notice.

### Joining and coming back
- A name has 1 to 12 ASCII letters or digits, and its case doesn't tell it from another. A player can't be named nobody or overruled, but a boat can.
- Nobody new can join a voyage that's under way.
- While I'm away, I still earn glory, and get a new hand after my day.
- When my ticket gets my place back, it closes any older connection, whose lines are ignored from then on. A wrong ticket closes the connection that sent it.
- I can ask for a missed finale more than once. I get no place, my connection stays open, and nobody else is told. If I was connected at the end, my ticket is for my place at the dock, and lapses when I leave it.

### Lines and connections
- A line has 400 bytes at most, and a mistyped one doesn't close the connection. What I ask to see, and my refusals, go to me alone.
- Long chat is broken at the last space that lets the line fit, and the spaces at the break are dropped. With no such space, it's broken after the last whole code point that fits. It still counts as one line against the sender's pace.
- After a burst of 100 lines, a client is slowed to 10 a second. So is each place in a boat, however many connections use it.
- A client that blocks the server's sending for a minute, or falls 256 KB behind, is disconnected.
- A wait at the dock or with the clock stopped can use up the limit on silence. So for rule 8, a player also has until a minute past each deadline, unless time has been called on them since their last move.
