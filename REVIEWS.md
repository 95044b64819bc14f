# Reviews

## 2027-01-09, at 4cad1a9
**No bug was found.**

### What was tried
All of it was on the built server.
- 2,000 voyages of one to five people who played at random, with 3,500 reconnections. A separate model of the rules followed one player's text in each. It agreed with every count, preview, forecast, decree and score: 19,935 decrees, 5,640 swaps and 5,039 uses of `volunteer`, with vetoes, short tins and all three endings.
- Odd lines: CR LF, 400 and 401 bytes, 3 MB, half a line, bad UTF-8, control characters, emoji, huge numbers, and players with a bot's name or a 12-letter one.
- A stranger at the dock and at sea, a wrong ticket, a ticket whose connection is still open, a shutdown at sea, and phase times of 1s and 100000h.
- Four players sending 95 offers each to the fifth at once, and five minutes of chat at the full pace. Nobody was dropped, and the chat didn't grow the server's memory.

The 30-minute limit on silence and the 15 minutes that a voyage is kept were read, but not waited out. No attempt was made to work out the random generator.

### For the owner to decide
Each of these was seen, and could hurt a player. None breaks a stated rule. The worst is first.

1. **A stranger can wipe out a voyage that its players were cut off from.** Ann started a voyage and lost her connection. One client then sent `join`, `start` and `quit` for 2,000 boats, in half a second. Ann's ticket got "! No boat of that name has a place for that ticket." README.md warns of this. Should one client be able to do it?
2. **The last bargainer can sink the boat by taking back their choice.** With `--seed 2`, five people pass and say `ready` until day 7, when the boat is about to sink. Ann types `volunteer bail`, the warning goes, and the other four say `ready`. She types `volunteer none` and `ready`, and the boat sinks with no chance for anyone to answer. The ticket asks for this. Should taking it back undo `ready`, as a swap does?
3. **A stand-in can bargain away my volunteering.** With `--seed 7` and five people, Ann passes, types `volunteer bail` and is cut off. Cat types `offer Ann 2`, and Ann's stand-in accepts. Ann rows under law #2, and her bailing isn't done. The ticket says that a stand-in never takes a choice back, and this has the same effect. Should it refuse such a swap?
4. **Only the volunteer is told that a law has set their choice aside.** In that case the others heard "Ann volunteers to bail.", and then just saw the totals change. The decree doesn't mention her choice, though it shows every overruled law. Should it?
5. **A late `aye` can count on a wording that its sender hasn't read.** With `--seed 7` and five people, Ann types `propose 6 9` and Bob `amend 3`. Eve sends nothing until the amendment's clock has run out and it's carried. Her plain `aye` then counts on the new wording, and is the fifth hand of a charter. NOTES.md allows this, but rule 11 seems to promise more. Should ballots on an amended bill be numbered too?
6. **A swap at the last moment leaves the others no say.** With 0.2s on the clock, Bob accepted Ann's offer. The three who had said `ready` were asked again, and then told that their time was up. Should a swap or a snack leave a few seconds on the clock?
7. **Someone who comes back isn't told all that they missed.** If two others stayed, the clock is running, but they aren't told how long is left. If the voyage has ended, their ticket is refused as a wrong one would be, and they never see who won. Should they be told?

## 2027-01-09, at 30145fa
**One bug was found.** It's a narrow race, and a player can recover from it.

### The bug
**Two `rejoin`s that cross can close both connections, and a bot takes the player's turn.**
- **Input.** With `--seed 7`, Ann and Bob join a boat and start. Ann opens a second connection and sends her `rejoin` line on it, and straight afterwards sends the same line on her first.
- **Right answer.** One of the two connections has her place, and it's still her turn. NOTES.md says "Their ticket gets the place back, and closes any older connection."
- **What happened.** Both got "You have come back on another connection." and were closed. Bob saw "Ann is back." twice, and then "Ann stares out to sea. A bot takes over." Her stand-in moved a bill in her name. Her ticket still worked afterwards, but her turn was gone. At the dock, the same lines end in "Ann swims off."
- **How often.** It happened in 86 of 100 tries with the lines sent back to back, and in 2 of 100 with a millisecond between them. It also happened in 97 of 100 when two fresh connections each sent the line twice, and in none when each sent it once. So a client that retries by itself could meet it, but hardly someone who's typing.

### What else was tried
All of it was on the built server, and aimed at what the last review left out.
- The long limits, in real time. The silent were dropped at 30 minutes, even while they heard chat. Those who were keeping to the clock were spared, after 29m50s at the dock or with the clock stopped. A deserted voyage was there at 14m50s and gone at 15m05s, and a visit gave it a new 15 minutes. A client that stopped reading was dropped after 61s.
- Rule 15, against the program as it was before volunteering (e966966). In 300 seeded voyages of random play, with 2,891 decrees, every player's text was the same but for the one new line in the prompt.
- The largest loads: 14,936 connections with nearly as many voyages, 14,000 voyages expiring together, 7,000 run to their end by a 1s clock, and 2,500 abandoned under `STET_MEMORY=16M`. Nothing failed. While 2,000 clients played at the full pace, a bystander waited 0.25s at most.
- Eight people racing to join and start one boat, 600 swaps in 20s, a half-closed connection, lines that look like HTTP, and options at their limits.
- The bots. Stand-ins carried a bill that saved a sinking boat in all 163 tries. In 7,000 unseeded deals no first hand was repeated, and the ambitions were evenly spread. The generator itself wasn't attacked.

### For the owner to decide
Each of these was seen, and could hurt a player. None breaks a stated rule. The worst is first.

1. **Chat can pass for the server's words.** `say` keeps runs of spaces, so a player can choose where a terminal wraps the line. With `--seed 7` and two people, Ann passes and Bob types `offer Ann`, which pays nothing. He then says `sorry, typo`, 59 spaces, and `> "accept 4" for Bob's seat and 2 biscuits.` At 80 columns, that last part is a line of its own, just like a prompt. Ann accepts, and gets no biscuits. Should chat have its spaces squeezed, or be wrapped by the server?
2. **A stranger can sail off with a boat that's waiting for friends.** Ann joins `dory` and waits. A stranger sends `join dory Mal`, `start` and `quit`. Bob is then told "! That boat has already set sail." Even if Ann quits, the name stays taken for 15 minutes. Should only the first aboard be able to start?
3. **One client can take every connection, and keep a player from coming back.** Under `STET_MEMORY=256M`, Ann was cut off, and one address opened the 168 free connections and sent a blank line on each. Her `rejoin` got "The server is full. Try again later." Should there be a limit for each address?
4. **A player can be named `everyone`.** `laws` then says "by everyone; covers everyone" of a charter that gives 3 biscuits to that player alone, and a count begins "AYE: everyone". Should it be reserved, as `nobody` is?
5. **A restart loses every voyage.** README.md says that games are kept in memory. A ticket from before the restart is refused as a wrong one would be. Is that acceptable?
