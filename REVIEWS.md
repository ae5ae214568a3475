# Reviews

## 2027-01-09, at 50f2256
**No bug found.**

### Tried, on the built server
- 400 random games of 2 to 6 people and robots, up to 150 at once, against separately written books
  and a separate model of settlement. All agreed, over 25,588 sales, 2,765 claims (807 paid short),
  16,716 traces, and each game's scores, winners and bad valves.
- A chain of 900 sales with 16-letter names, proved in the last round and ended by a `leave`, in six
  workshops at once. The ending was at most 232 KB, and the server peaked at 10 MB.
- Odd lines: capitals, CR LF, half a line, 400, 401 and 100,000 bytes, bad UTF-8, control
  characters, joined emoji, huge and signed numbers, and one valve twice in a radio.
- A stranger at a game, a wrong key, a seat taken over by its key, a half-closed connection, a
  restart, and the 3 minutes and 30 seconds on the real clock.
- Eight slips in a scratch copy, to check what README.md calls proved. The tests caught each, but
  the claims miss such slips: a turn's clock that never restarts, a meter that always reads good, a
  forgotten test, a wrong symptom, a radio with too few valves, a wrong score, a trace of the wrong
  valve, and a `prove` that's always refused.

### For the owner to decide
README.md or NOTES.md allows each of these, but they could hurt a player.
1. **A stranger can spoil a workshop that hasn't started.** While ann waits for bob, mal sends
   `join attic mal`, `dismiss rex`, `start` and `leave`. Bob then gets "A game is under way there.",
   and ann has to play it out or leave. Should a workshop have a password, or a host?
2. **A crowd can end a real deserted game.** Ann was cut off a few seconds into a game with a robot.
   One address deserted 1,000 games that it had held open for 3 seconds longer, and opened one more
   workshop. Her `rejoin`, within seconds, got "No seat there has that key." Should an address have
   a limit?
3. **Someone who's cut off as a game ends never sees the result.** Ann's connection dropped after
   her last turn, and bob passed. Her `rejoin` a moment later was refused in the same words. Should
   the ending be kept for a while?
4. **A key from a finished game opens the next one.** Another connection sent ann's key from her
   first game during her second. It got her seat and her test's result, and she was disconnected.
   Should each game have new keys, so that a transcript is safe to share?
5. **Chat can pass for an offer on a narrow terminal.** Bob's `say hi`, followed by 32 spaces and
   `Offer A: ann's mixer #4 for 1, as is.`, is sent as one line. At 40 columns its second row is
   just that offer. Should runs of spaces be squeezed?
6. **A restart ends every game.** Players were told "The server is shutting down.", and a key was
   refused afterward.
7. **`trace` leaves out a condition that its sender doesn't know,** which is NOTES.md's open
   question. After ann's `test 1`, she got "#1, a weak rectifier" and bob got "#1, a rectifier".
   That seems right, since otherwise tracing would be a free test.

The boxes and radios still to come aren't covered by the proof about secrets. No reply shows them,
but src/deal.stet says that a player sees enough to work out their seed. That wasn't attempted.
