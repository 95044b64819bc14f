# Republic of the Rowboat

A lawmaking game for five castaways, played over TCP with a plain line-by-line client. The boat has declared independence, everyone has a secret ambition, and they all share a leak. Bots take any empty seats, so one to five people can play.

Each day one citizen proposes a law from phrase cards, the others may amend it, everyone votes, and then everyone may bargain for seats. The server settles conflicts by rank, narrowness and age, and prints a decree:

    Gull, in seat 5
      BAIL          #3 bylaw: the citizen in the stern must bail
      3 biscuits    #4 bylaw: the poorest citizen gets 3 biscuits
      overruled     #2 bylaw: anyone in the back three seats must row
                    beaten by #3, which is narrower: it covers 1, not 3
      overruled     #1 bylaw: everyone gets 1 biscuit
                    beaten by #4, which is narrower: it covers 1, not 5

Row 50 miles in 15 days without sinking, and the citizen who did best by their ambition wins.

## Running it

    stet build
    tmp/main --listen 127.0.0.1:9000

Each player connects with a client such as `nc 127.0.0.1 9000`, and types lines like these:

    join dory Ann
    start
    try 1 3 7
    propose 3 7
    offer Gull 2
    ready

Friends who join the same boat before `start` sail together. `rules` explains the game, and `help` lists the commands. A line from the server that begins with `>` says what you can do next, and one that begins with `!` is a refusal.

Every line of chat begins with its speaker, as in `Bob says: `, and has 79 bytes at most, so it can't pass for the server's words on an 80-column terminal. A narrower terminal may still wrap it.

`--phase-time 45s` changes how long people may keep each other waiting, from 2 minutes. A client that's silent for 30 minutes or four phase times, whichever is longer, is disconnected, unless it's keeping to the clock in a voyage with others. `--seed 7` gives every voyage the same deal, so anyone who knows the seed can learn the secrets. Games are kept in memory, and connections aren't encrypted. The server lets in one connection for each 1.5 MB of the machine's memory, or of `STET_MEMORY` if that's set, so that it has room for clients that stop reading.

If you're cut off at sea, the `rejoin` line that you were given gets your place back. If the voyage ended while you were away, it gets you the finale instead. That lasts only until the boat sails again or empties, and then your ticket is refused as a wrong one. You count as away only once the server has noticed, so if your connection dies unnoticed near the end, you may miss the finale.

A voyage that everyone has left is kept for 15 minutes, but a stranger who can reach the port can displace it sooner. Once there are 2,000 boats, each new one displaces the longest deserted, and one client can start and abandon that many in under a second.

Anyone who knows a boat's name can join it and start it, even while it's waiting for friends. There's no limit for each address, so one client can take every connection, and keep out even a player who's trying to come back.

## Amending a bill
During the vote on a bill, anyone but its proposer may type `amend CARD`, once a day, even after voting. The card replaces the bill's card of the same kind, or adds a WHERE. `try amend CARD` shows you the wording and its preview first, and spends nothing. A repeal can't be amended.

    Ann moves that anyone in the back three seats must bail.
    Amendment 1: Bob would make it: the citizen in the bow must bail.
    Amendment 1 is CARRIED, 3 to 2.
    Everyone votes afresh. The bill is now that the citizen in the bow must bail.

The card is spent, win or lose, and you must keep one WHO card and one WHAT card. Your others keep their numbers, and you get a new hand after your own day.

The amendment is decided first, by `aye 1`, `nay 1` or `abstain 1`. Its mover starts as aye, and it's counted as a bill is. If it's carried, the old wording is gone, and every ballot on the bill is thrown away unseen, the proposer's too. Otherwise those ballots stand. Either way the bill can be amended again, and only its final vote sets its rank. Each amendment, and each return to the bill, has a full clock. `laws` credits the carried amendments, as in "by Ann, amended by Bob, Dan".

Bots vote for the wording that they like better. Those in seats that no person took move one amendment a day between them at most, and a stand-in never amends.

## Volunteering
During the bargaining, a citizen with no duty tonight may type `volunteer row`, `volunteer bail` or `volunteer fish`. Volunteering again replaces the choice, and `volunteer none` takes it back. Everyone is told, and `boat` and the bargaining prompt count it. Changing a choice or taking it back undoes everyone's `ready` and prompts them again, as a snack does. Volunteering afresh or repeating a choice undoes nobody's. The clock runs on either way.

    Ann, in seat 1
      BAIL          volunteered
      1 biscuit     #1 bylaw: everyone gets 1 biscuit

It's for that night alone. The work gets as much done as under a law, and makes you as hungry, and rowing counts for "anyone who rowed yesterday". But it earns no glory.

The laws come first. You can't volunteer for a duty that a standing law forbids you. If a swap or a snack then brings you under such a law, or gives you a duty that can't be done with your choice, your prompt says so, and the decree sets your choice aside unless that has changed by nightfall. Your entry then ends with the lowest-numbered standing law that's in its way:

      set aside     volunteered to fish, but #4 is in the way

If a law gives you the very duty that you chose, you do it once, under that law.

Bots and stand-ins never volunteer or take it back.

## What's proved
These rules hold for every set of laws and every seating. The numbers in the headings are those of NOTES.md. All the proofs share three gaps:
- They start once your line has been read and has reached your boat, and stop before any text is sent. Reading commands, the wording of every message, and getting it to the right connection are only tested.
- Where a move is said to be accepted, that's by the game's rules. That the server turns it down for no other reason, and which refusal you get, are only tested.
- No proof rules out a hang or a panic. A panic would undo that line's change and end its connection.

**Duties and laws (1, 2)**
- You never get two duties, except singing with rowing or bailing. You never get a duty that a standing law forbids you. Both hold when you volunteer too.
- Each night's decree applies the whole law book to the crew as they then sit. A law covers the citizens that its cards name, and a tie goes to the bow.
- Every law that covers you either stands, or is recorded with the law that beat it. The winner stands, contradicts it, and wins by rank, then narrowness, then age.

**Votes (3)**
- A vote is counted under the laws and seats as they were before it. What the bill says has no effect on its own count.
- Only you, or your stand-in while you're away, can cast your ballot. Totals, vetoes, ties and ranks are as `rules` says, and five ayes carry any motion.
- Your bill is made of just the cards that you played, from your own hand. That a proper sentence is never refused is only tested.
- A carried bill adds its law, and a carried repeal removes just the law that it names. Nothing else changes the laws.

**Amendments (3, 11, 12)**
- You can amend only during the vote on someone else's bill, and once a day. You need a card that changes the bill and isn't your last WHO or WHAT. The new wording is the bill with that card.
- While an amendment is open, the only move is to vote on it, by its number. It's counted as a bill is, and neither wording has any effect on the count.
- If it's carried, the bill takes the new wording and loses all its ballots. If not, the bill and its ballots stay as they were. Only the vote on the bill itself makes a law.
- A ballot counts only on the wording that stood when it reached the server.
- You lose a card only by amending with it, or when you get a new hand after your own day. A refused amendment costs nothing.
- A stand-in never amends, and the other bots move one amendment a day between them at most.
- Only tested: that a proper amendment is never refused, `try amend`, the credits in `laws`, and that amending leaves the deal and the weather alone.

**Volunteers (13, 14, 16, 18)**
- You can volunteer exactly when it's the bargaining, no standing law gives you a duty, and none forbids the one that you chose. You can take your choice back at any time in the bargaining.
- Only your own `volunteer` changes your choice, until nightfall clears it. No bot or stand-in volunteers or takes it back.
- Changing a choice or taking it back undoes everyone's `ready`, and other volunteering undoes nobody's. It changes nothing else in the game. That you're then prompted again is only tested.
- Your `ready` outlives no move that changes the boat or its crew, unless all that's new is another volunteer.
- The decree gives you the duties of your standing laws, and your choice unless one of those laws is in its way. It gives you no other.
- Exactly when your choice isn't carried out, a law against it is found. That's the lowest-numbered of your standing laws that forbid it or give you a duty that can't be done with it. Printing it in the decree is only tested.
- If you row, by law or by choice, you start the next day as someone who rowed yesterday. That you still are after a swap is only tested.
- A decree's rulings, rations and glory are the same whoever volunteers that night.
- Only tested: that glory comes from nothing but the decree, that the work does as much as under a law and makes you as hungry, and that volunteering leaves the clock alone.

**Biscuits (4)**
- A decree serves no more than the tin held that morning, and nobody more than their ration. Nobody goes short while a biscuit is left. Who goes short first is only tested.
- The biscuits in the tin, in pockets and eaten always add up to those that came aboard.
- You eat or pocket each biscuit that you're served. Otherwise your pocket changes only by your bargain or your snack.
- The tin gains only the day's catch, and there's none unless someone fishes. The size of the catch is only tested.

**Seats (5)**
- Nobody shares a seat. Seats change only when an open offer is accepted by the citizen it was made to, and then both get its stated seats and price.
- An offer's number is never used again in that voyage, so a late `accept` can't get other terms.
- During the bargaining, you can make anyone else an offer that you can afford, and accept any open offer that was made to you.
- After a swap or a snack, everyone has to say `ready` again.
- While you're connected, nobody else makes an offer or any other move in your name, not even a bot. Taking over your place needs your ticket.
- Only tested: that a new offer replaces your old one, and that a swap leaves your hunger alone.

**Secrets (6, 8)**

Your secrets are your ambition, your cards and your glory.
- They have no effect on what any move does in public, or on a count, a decree or the weather. The exception is the cards that you play.
- Amending shows the card that you played, but not its number. Voting doesn't show which way you voted, until the count.
- The game uses them to deal and play your cards and to add up your glory. Until the voyage is over, the rest of the server asks for them only to show them to you. That it has no other way to reach them is only tested.
- Your stand-in is given none of your secrets, and the spare hand that it proposes from doesn't depend on them. That it uses that hand, and plays sensibly, is only tested.
- What you ask to see, and what the game tells you in private, is addressed to you alone. When you join, the others get only the notice that you've arrived.
- Each voyage is dealt from a random seed, unless `--seed` gave one. That each boat follows the server's setting is only tested.
- Only tested: that nobody else hears your refusals, and that no notice of an arrival, departure or return has a ticket or a secret in it.

**Chat**
- Each line that chat is broken into begins with the speaker's name and `says:`, and has 79 bytes at most. That it's your own name, where the breaks fall, and that no words are lost are only tested.

**Waiting (7)**
- While anyone is connected, a voyage that isn't over is waiting for a person, and never for a bot.
- A phase that's waiting for someone ends only when time is called, when the day's proposer proposes or passes, or when an amendment interrupts a vote.
- There's always a deadline while two or more people are connected. With fewer, the clock is stopped.
- Each phase starts with a full clock. Within it, no move, departure or return changes the time that's left. Only tested: that a full clock is `--phase-time`, and where each phase begins, including one for each amendment and each return to the bill.
- Those rules don't prove that you get your turn, or that a quiet player can't hold up the rest. Only tested: that each vote and each bargaining waits for everyone, that time is called at the deadline, and that the game then moves on.

**Keeping a voyage, and your place in it (10, 17)**
- A voyage that someone is connected to is never chosen to be forgotten or displaced. That the server removes a voyage in no other way, and keeps a deserted one for 15 minutes, is only tested.
- A `rejoin` with the ticket for a place gives that place to the connection that sent it, and a connection that's marked to be closed can't join or rejoin. That an older one is marked and then closed, so that exactly one is left with your place however your `rejoin` lines cross, is only tested. test/crossings.py tries it on the built server.

## What's only tested
- The printed text. test/voyages.py plays whole voyages on the built server. From each player's text alone, it audits the decrees against the laws that were voted in, as they were amended, and against who volunteered. It adds up the glory for rowing, bailing and fishing, and looks for other people's secrets. With 2,000 boats and 6,000 players at once, the server used about 220 MB.
- That every amendment, count and decree is announced, that everyone is told how long is left on a running clock, even after a return, and that the right text reaches each connection. src/harbor.tests compares a boat with a bare voyage and a plain clock, through generated moves, departures, returns and waits.
- That two whole voyages which differ in one secret look the same to everyone else until the finale, whether its owner stays or leaves.
- That a voyage in which nobody volunteers goes as it did before they could (15). The older tests expect what they did, apart from one new line in the prompt.
- That someone who was away at the end gets the finale with their ticket, and that nobody else does.
- Reading commands, and that each ticket is different.
- Rowing, bailing, hunger, when a voyage ends, scoring and the bots' choices.
- That someone who acts within the clock is never disconnected for silence (9).
- Timeouts, the limits on a client's pace, and players who act at the same moment.
- That clients who stop reading can't use up the server's memory. test/full_house.py fills every connection.

A person's own play may hint at their secret, and so may an ordinary bot's. Nothing checks what a player could deduce from timing, or by working out the random generator from their own cards and the weather. It isn't a cryptographic one.

## The code
From the rules outward, in src/:
- `crew`, `phrase`, `court`, `decree`, `boat`, `assembly` and `market` are the laws and their effects.
- `hand`, `ambition` and `game` make a game of them, and `bot` plays it. `secrecy` proves that the game's public side shows no secret.
- `gazette`, `news` and `chat` print what's public, and `briefing` what's private.
- `voyage`, `room`, `harbor`, `command` and `talk` connect the players to it. The claims at the top of `main` list the only functions that may make a move or read a secret.
