# Republic of the Rowboat

A lawmaking game for five castaways, played over TCP with a plain line-by-line client. The boat has declared independence, everyone has a secret ambition, and they all share a leak. Bots take any empty seats, so one to five people can play.

Each day one citizen proposes a law from phrase cards, the others may amend it, everyone votes, and then everyone may bargain for seats. The server settles conflicts by rank, narrowness and age, and prints a decree:

    Gull, in seat 5
      BAIL          #3 bylaw: the citizen in the stern must bail
      3 biscuits    #4 bylaw: the poorest citizen gets 3 biscuits
      overruled     #2 bylaw: anyone in the back three seats must row
                    beaten by #3, which is narrower: it covers 1, not 3
      overruled     #1 bylaw: everyone gets 1 biscuit
                    beaten by #4, which is narrower: it covers 1, not 5

Row 50 miles in 15 days without sinking, and the citizen who did best by their ambition wins.

## Running it

    stet build
    tmp/main --listen 127.0.0.1:9000

Each player connects with a client such as `nc 127.0.0.1 9000`, and types lines like these:

    join dory Ann
    start
    try 1 3 7
    propose 3 7
    offer Gull 2
    ready

Friends who join the same boat before `start` sail together. `rules` explains the game, and `help` lists the commands. A line from the server that begins with `>` says what you can do next, and one that begins with `!` is a refusal.

`--phase-time 45s` changes how long people may keep each other waiting, from 2 minutes. A client that's silent for 30 minutes or four phase times, whichever is longer, is disconnected, unless it's keeping to the clock in a voyage with others. `--seed 7` gives every voyage the same deal, so anyone who knows the seed can learn the secrets. Games are kept in memory, and connections aren't encrypted. The server lets in one connection for each 1.5 MB of the machine's memory, or of `STET_MEMORY` if that's set, so that it has room for clients that stop reading.

A voyage that everyone has left is kept for 15 minutes, but a stranger who can reach the port can displace it sooner. Once there are 2,000 boats, each new one displaces the longest deserted, and one client can start and abandon that many in under a second.

## Amending a bill
During the vote on a bill, anyone but its proposer may type `amend CARD`, once a day, even after voting. The card replaces the bill's card of the same kind, or adds a WHERE. `try amend CARD` shows you the wording and its preview first, and spends nothing. A repeal can't be amended.

    Ann moves that anyone in the back three seats must bail.
    Amendment 1: Bob would make it: the citizen in the bow must bail.
    Amendment 1 is CARRIED, 3 to 2.
    Everyone votes afresh. The bill is now that the citizen in the bow must bail.

The card is spent, win or lose, and you must keep one WHO card and one WHAT card. Your others keep their numbers, and you get a new hand after your own day.

The amendment is decided first, by `aye 1`, `nay 1` or `abstain 1`. Its mover starts as aye, and it's counted as a bill is. If it's carried, the old wording is gone, and every ballot on the bill is thrown away unseen, the proposer's too. Otherwise those ballots stand. Either way the bill can be amended again, and only its final vote sets its rank. Each amendment, and each return to the bill, has a full clock. `laws` credits the carried amendments, as in "by Ann, amended by Bob, Dan".

Bots vote for the wording that they like better. Those in seats that no person took move one amendment a day between them at most, and a stand-in never amends.

## Volunteering
During the bargaining, a citizen with no duty tonight may type `volunteer row`, `volunteer bail` or `volunteer fish`. Volunteering again replaces the choice, and `volunteer none` takes it back. Everyone is told, and `boat` and the bargaining prompt count it. It undoes nobody's `ready`, and leaves the clock alone.

    Ann, in seat 1
      BAIL          volunteered
      1 biscuit     #1 bylaw: everyone gets 1 biscuit

It's for that night alone. The work gets as much done as under a law, and makes you as hungry, and rowing counts for "anyone who rowed yesterday". But it earns no glory.

The laws come first. You can't volunteer for a duty that a standing law forbids you. If a swap or a snack then brings you under such a law, or gives you a duty that can't be done with your choice, your prompt says so, and the decree leaves your choice out unless that has changed by nightfall. If a law gives you the very duty that you chose, you do it once, under that law.

Bots and stand-ins never volunteer or take it back.

## What's proved
These hold for every set of laws and every seating. The numbers are those of the rules in NOTES.md. A proof is about the calls that return, so none rules out a panic, which would undo that line's change and end its connection.

**Duties and laws (1, 2)**
- Nobody gets two duties, except singing with rowing or bailing, and nobody gets a duty that a standing law forbids them. That includes what they volunteer for.
- Each night's decree applies the whole law book to the crew as they then sit. Each phrase covers the citizens that its cards name, with a tie going to the bow.
- Every law that covers a citizen either stands or is recorded with a law that beat it. The winner stands, can't be obeyed along with it, and isn't behind it by rank, then narrowness, then age.
- Announcing an amendment, a count or a decree posts its report to every person aboard. That each is announced, its wording and its delivery are only tested.

**Votes (3)**
- A vote is counted under the laws and seats as they were before it, and the same ballots would give the same result for any other new law.
- Each citizen casts only their own ballot. The totals, vetoes, ties and ranks are as `rules` says, and five ayes carry any motion.
- A bill is proposed with just the cards that its proposer played, and no line that a person types plays from the stand-ins' spare hand. That a proper sentence is never refused is only tested.
- A carried bill adds its law to the book, and a carried repeal removes just the law that it names. No move, decree or lost vote changes the laws.

**Amendments (3, 11, 12)**
- An amendment is accepted exactly when a bill's vote is open, its mover isn't the proposer and hasn't moved one that day, and they hold a card that changes the bill and isn't their last WHO or WHAT. The new wording is the bill with that card. Which refusal is given, and `try amend`, are only tested.
- While it's open, the only move is one's own ballot on it, by its number. It's counted as a bill is, under the laws as they were, and the count doesn't depend on what either wording says.
- If it's carried, the bill takes its wording and has no ballots. Otherwise the bill and its ballots are as they were. No ballot outlives the wording that stood when it arrived, and only the vote on the bill itself makes a law.
- A move spends no card but the one that its mover amends with, and a refused one spends none. Otherwise a hand changes only on the night of its owner's day. No bot amends for a person, or on a day when another bot has.
- The credits in `laws`, and that amending leaves the deal and the weather alone, are only tested.

**Volunteers (13, 14)**
- Volunteering is accepted exactly when it's the bargaining, no standing law gives that citizen a duty, and none forbids the one that they chose. Taking it back is accepted exactly when they have a choice. Which refusal is given is only tested.
- Only a citizen's own `volunteer` changes their choice, until nightfall clears it. That move changes nothing else in the game, so nobody's `ready` is undone. No bot or stand-in makes it. That it leaves the clock alone is only tested.
- A decree gives each citizen the duties of their standing laws, and their choice unless one of those laws forbids it or can't be obeyed along with it. It gives no other. Whoever rows, for either reason, has rowed yesterday on the next day.
- A night's rulings, rations and glory are the same whoever volunteers for it.
- That the work gets as much done as under a law, and makes one as hungry, is only tested.

**Biscuits (4)**
- A decree serves no more biscuits than the tin held that morning, and nobody more than their standing ration. Nobody goes short while a biscuit is left. Who goes short first is only tested.
- The biscuits in the tin, in pockets and eaten always add up to those that came aboard. Each one that's served is eaten or pocketed by that citizen. Otherwise a pocket changes only by a bargain or its owner's snack.
- The tin gains only the day's catch, and there's none unless someone fishes. Its size is only tested.

**Seats (5)**
- Nobody shares a seat. Seats change only when an open offer is accepted by the citizen it was made to, and then its two parties get its stated seats and price.
- An offer is made only in its maker's name, and its number is never used again in that voyage. During bargaining, an affordable offer to someone else is never refused, and nor is its recipient's acceptance while it's open.
- After a swap or a snack, the bargaining waits for everyone again.
- A room plays each move for the member who sent it. A bot moves only for a citizen who has no connection, and rejoining takes a member's ticket.

**Secrets (6, 8)**
- What a move does in public, and why it's refused, don't depend on anyone's ambition, cards or glory, except that a proposal or an amendment from one's own hand uses those cards. Nor does a count, a decree or the weather. Casting a ballot doesn't show which way it went.
- An amendment shows the card that was played, but not its number or anything else of its mover's secret. That only the mover hears of a refusal is only tested.
- Outside the game's own module, `Game.secret` is read in just four places: for a view that its owner asked for, for a post to its owner, for the bot in a seat that no person took, and for the finale, once the voyage is over. That there's no other way to a secret is only tested.
- No secret is read to choose a stand-in's move, and its proposals from the spare hand don't depend on one. That it plays from that hand, and plays sensibly, is only tested.
- A room addresses a view to the connection that asked, and forwards a post to the member whom it's for. When someone joins, the others get only the notice of arrival. That the room's own notices have no ticket or secret in them is only tested.
- A voyage's seed is random unless its room was given one, and the server has a seed only if `--seed` gave it. That the harbor passes that setting on to each room is only tested.

**Waiting (7)**
- With a person aboard, a voyage that isn't over is always waiting for a person, and never for a bot. A phase that's waiting for someone ends only when time is called, when the day's proposer proposes or passes, or when an amendment interrupts a vote. Calling time always ends it.
- A voyage with two or more people connected always has a deadline, and one with fewer has its clock stopped. Each phase starts with `--phase-time` on the clock, and within it no move, departure or return changes the time that's left. That time is called at the deadline, and that the phases are counted rightly, with one for each amendment and each return to the bill, are only tested.

**Keeping a voyage (10)**
- A room counts as deserted only while nobody is connected to it, and the harbor chooses only deserted ones to forget or displace. That it removes no voyage in any other way is only tested.

Otherwise the proofs stop at the room. They take on trust that the harbor passes it the right connection, and delivers each letter as it's addressed.

## What's only tested
- The printed text. test/voyages.py plays whole voyages on the built server. From each player's text alone, it audits the decrees against the laws that were voted in, as they were amended, and against who volunteered. It adds up the glory for rowing, bailing and fishing, and looks for other people's secrets. With 2,000 boats and 6,000 players at once, the server used about 220 MB.
- That the right text reaches each connection. src/harbor.tests compares a boat with a bare voyage and a plain clock, through generated moves, departures, returns and waits.
- That two whole voyages which differ in one secret look the same to everyone else until the finale, whether its owner stays or leaves.
- That a voyage in which nobody volunteers goes as it did before they could (15). The older tests expect what they did, apart from one new line in the prompt.
- Reading commands, and that each ticket is different.
- Rowing, bailing, hunger, scoring and the bots' choices.
- That someone who acts within the clock is never disconnected for silence (9).
- Timeouts, the limits on a client's pace, and players who act at the same moment.
- That clients who stop reading can't use up the server's memory. test/full_house.py fills every connection.

A person's own play may hint at their secret, and so may an ordinary bot's. Nothing checks what a player could deduce from timing, or by working out the random generator from their own cards and the weather. It isn't a cryptographic one.

## The code
From the rules outward, in src/:
- `crew`, `phrase`, `court`, `decree`, `boat`, `assembly` and `market` are the laws and their effects.
- `hand`, `ambition` and `game` make a game of them, and `bot` plays it. `secrecy` proves that the game's public side shows no secret.
- `gazette` and `news` print what's public, and `briefing` what's private.
- `voyage`, `room`, `harbor`, `command` and `talk` connect the players to it. The claims at the top of `main` list the only functions that may make a move or read a secret.
