# Republic of the Rowboat

This is the server for a lawmaking game, which people play over TCP with a plain line-by-line client. Five castaways have declared their rowboat a republic, and pass overlapping laws about who rows, who bails and who gets the biscuits. Each has a secret ambition, and they all share a leak. If they row 50 miles in 15 days without sinking, the citizen who did best by their ambition wins. Bots take any empty seats, so one to five people can play.

## Playing a day
Build the server and start it. The seed fixes the deal, so that your first day goes as it does here.

    stet build
    tmp/main --listen 127.0.0.1:9000 --seed 7

Connect from another terminal with `nc 127.0.0.1 9000`, and type these lines:

    join dory Ann
    start
    try 4 7
    propose 4 7
    accept 2
    ready

You climb into a boat named dory, and set sail with four bots. Friends who join the same boat before `start` sail with you. Every day then has four parts.

1. **One citizen proposes a law** from their phrase cards. Your cards 4 and 7 say that anyone in an odd seat gets 3 biscuits, and `try` shows what that would do.
2. **Everyone votes** `aye`, `nay` or `abstain`. The proposer starts as aye, and here the bots carry your bill at once. During the vote on someone else's bill, you may spend a card once a day to reword it, with `amend CARD`. The amendment is decided first.
3. **Everyone bargains** for seats, which changes whom the laws cover. Here you accept Kipper's offer of seat 3 and a biscuit. You could also make an offer, as in `offer Gull 2`, or if you have no duty, `volunteer` to row, bail or fish.
4. **The decree is printed** once everyone is `ready`. It settles conflicts by rank, then narrowness, then age, and names the law behind each duty and ration.

Your entry in this decree reads:

    Ann, in seat 3
      ROW           #2 bylaw: anyone in the back three seats must row
      3 biscuits    #4 act: anyone in an odd seat gets 3 biscuits
      overruled     #1 bylaw: everyone gets 1 biscuit
                    beaten by #4, which has the higher rank

A line that begins with `>` says what you can do next, and one that begins with `!` is a refusal. Type `rules` for the whole game, `help` for the commands, and `say WORDS` to chat. NOTES.md has the finer points.

If you're cut off at sea, a bot stands in for you, and the `rejoin` line that you were given gets your place back. If the voyage ended while you were away, it gets you the finale instead.

## Warnings and limits
- Leave out `--seed` for a real game. It gives every voyage the same deal, so anyone who knows it can learn the secrets.
- A person's own play may hint at their secret, and so may an ordinary bot's. Nothing checks what a player could deduce from timing, or by working out the random generator from their cards and the weather. It isn't a cryptographic one.
- Games are kept in memory, and connections aren't encrypted.
- People may keep each other waiting for 2 minutes in each phase, which an option such as `--phase-time 45s` changes. A client that's silent for 30 minutes or four phase times, whichever is longer, is disconnected, unless it's keeping to the clock in a voyage with others.
- A missed finale is kept only until the boat sails again or empties, and then your ticket is refused as a wrong one. You count as away only once the server has noticed, so if your connection dies unnoticed near the end, you may miss the finale.
- A voyage that everyone has left is kept for 15 minutes, but a stranger who can reach the port can displace it sooner. Once there are 2,000 boats, each new one displaces the longest deserted, and one client can start and abandon that many in under a second.
- Anyone who knows a boat's name can join it and start it, even while it's waiting for friends.
- The server lets in one connection for each 1.5 MB of the machine's memory, or of `STET_MEMORY` if that's set, so that it has room for clients that stop reading. There's no limit for each address, so one client can take every connection, and keep out even a player who's trying to come back.
- Every line of chat begins with its speaker, as in `Bob says: `, and has 79 bytes at most, so it can't pass for the server's words on an 80-column terminal. A narrower terminal may still wrap it.

## What's proved
The rules below are proved for every set of laws and every seating. The proofs start once your line has been read and has reached your boat, and stop before any text is sent. They don't rule out a hang or a panic. A panic would undo that line's change and end its connection.

- **Duties.** You never get two duties, except singing with rowing or bailing, or a duty that a standing law forbids you. Every law that covers you either stands, or is recorded with a standing law that contradicts it and wins by rank, then narrowness, then age.
- **Votes.** A vote is counted under the laws as they were before it, so no bill or amendment affects its own count. A ballot counts only on the wording that stood when it reached the server. Only a carried bill or repeal changes the laws.
- **Your moves.** While you're connected, nobody else makes a move in your name, and taking over your place needs your ticket. Even while you're away, no bot spends your cards or volunteers you.
- **Volunteers.** Your choice is carried out unless a standing law is in its way. A decree's rulings, rations and glory are the same whoever volunteers that night.
- **Biscuits.** A decree serves no more than the tin held that morning, and nobody goes short while a biscuit is left. No biscuit appears or vanishes.
- **Seats.** Nobody shares a seat. Seats change only when an open offer is accepted by the citizen it was made to, on its stated terms. A swap, a snack or a volunteer's change of mind undoes everyone's `ready`.
- **Secrets.** Your ambition, cards and glory have no effect on what any move does in public, or on a count, a decree or the weather, apart from the cards that you play. Until the voyage is over, the server asks the game for them only to show them to you, so your stand-in is given none. That it has no other way to reach them is only tested.
- **Chat.** Each line begins with a name and `says:`, and has 79 bytes at most. That it's your own name, and that no words are lost, are only tested.
- **Waiting.** While anyone is connected, a voyage never waits for a bot. While two or more are, there's always a deadline, and nothing that they do within a phase changes the time that's left. That you get your turn, and that time is called on a quiet player so that the game moves on, are only tested.
- **Your place.** A voyage that someone is connected to is never chosen to be forgotten or displaced. That it's removed in no other way, and that crossing `rejoin` lines leave exactly one connection with your place, are only tested.

## What's only tested
- Tests check how commands are read, how every message is worded, and that it reaches the right connection. They also check which refusal you get, and that a proper move isn't refused.
- They check the effects of work and hunger, who goes short first, when a voyage ends, the scores and the bots' choices.
- They check the missed finale, the limits on silence, pace and memory, and what happens when players act at the same moment.

The scripts in test/ run the built server. voyages.py plays whole voyages, and audits the decrees and looks for leaked secrets from the printed text alone. With 2,000 boats and 6,000 players at once, the server used about 220 MB. crossings.py crosses `rejoin` lines, and full_house.py fills every connection.

To check everything, run `stet prove --thorough` and then `stet test --thorough --scripts`.

## The code
The modules in src/ go from the rules outward.
- `crew`, `phrase`, `court`, `decree`, `boat`, `assembly` and `market` are the laws and their effects.
- `hand`, `ambition`, `republic` and `game` make a game of them, and `bot` plays it. `move_rules` proves what a move may do, and `secrecy` that the game's public side shows no secret.
- `gazette`, `news` and `chat` print what's public, and `briefing` prints what's private.
- `voyage`, `room`, `room_clock`, `harbor`, `command` and `talk` connect the players to the game. The claims at the top of `main` list the only functions that may make a move or read a secret.

A module's tests are beside it, and src/scenes/ tests the whole server on a simulated network.
