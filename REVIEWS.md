# Reviews

## 2027-01-09, at 4cad1a9
**No bug was found.**

### What was tried
All of it was on the built server.
- 2,000 voyages of one to five people who played at random, with 3,500 reconnections. A separate model of the rules followed one player's text in each. It agreed with every count, preview, forecast, decree and score: 19,935 decrees, 5,640 swaps and 5,039 uses of `volunteer`, with vetoes, short tins and all three endings.
- Odd lines: CR LF, 400 and 401 bytes, 3 MB, half a line, bad UTF-8, control characters, emoji, huge numbers, and players with a bot's name or a 12-letter one.
- A stranger at the dock and at sea, a wrong ticket, a ticket whose connection is still open, a shutdown at sea, and phase times of 1s and 100000h.
- Four players sending 95 offers each to the fifth at once, and five minutes of chat at the full pace. Nobody was dropped, and the chat didn't grow the server's memory.

The 30-minute limit on silence and the 15 minutes that a voyage is kept were read, but not waited out. No attempt was made to work out the random generator.

### For the owner to decide
Each of these was seen, and could hurt a player. None breaks a stated rule. The worst is first.

1. **A stranger can wipe out a voyage that its players were cut off from.** Ann started a voyage and lost her connection. One client then sent `join`, `start` and `quit` for 2,000 boats, in half a second. Ann's ticket got "! No boat of that name has a place for that ticket." README.md warns of this. Should one client be able to do it?
2. **The last bargainer can sink the boat by taking back their choice.** With `--seed 2`, five people pass and say `ready` until day 7, when the boat is about to sink. Ann types `volunteer bail`, the warning goes, and the other four say `ready`. She types `volunteer none` and `ready`, and the boat sinks with no chance for anyone to answer. The ticket asks for this. Should taking it back undo `ready`, as a swap does?
3. **A stand-in can bargain away my volunteering.** With `--seed 7` and five people, Ann passes, types `volunteer bail` and is cut off. Cat types `offer Ann 2`, and Ann's stand-in accepts. Ann rows under law #2, and her bailing isn't done. The ticket says that a stand-in never takes a choice back, and this has the same effect. Should it refuse such a swap?
4. **Only the volunteer is told that a law has set their choice aside.** In that case the others heard "Ann volunteers to bail.", and then just saw the totals change. The decree doesn't mention her choice, though it shows every overruled law. Should it?
5. **A late `aye` can count on a wording that its sender hasn't read.** With `--seed 7` and five people, Ann types `propose 6 9` and Bob `amend 3`. Eve sends nothing until the amendment's clock has run out and it's carried. Her plain `aye` then counts on the new wording, and is the fifth hand of a charter. NOTES.md allows this, but rule 11 seems to promise more. Should ballots on an amended bill be numbered too?
6. **A swap at the last moment leaves the others no say.** With 0.2s on the clock, Bob accepted Ann's offer. The three who had said `ready` were asked again, and then told that their time was up. Should a swap or a snack leave a few seconds on the clock?
7. **Someone who comes back isn't told all that they missed.** If two others stayed, the clock is running, but they aren't told how long is left. If the voyage has ended, their ticket is refused as a wrong one would be, and they never see who won. Should they be told?
