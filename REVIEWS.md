# Reviews

## 2027-01-09, at 50f2256
**No bug found.**

### Tried, on the built server
- 400 random games of 2 to 6 people and robots, up to 150 at once, against separately written books
  and a separate model of settlement. All agreed, over 25,588 sales, 2,765 claims (807 paid short),
  16,716 traces, and each game's scores, winners and bad valves.
- A chain of 900 sales with 16-letter names, proved in the last round and ended by a `leave`, in six
  workshops at once. The ending was at most 232 KB, and the server peaked at 10 MB.
- Odd lines: capitals, CR LF, half a line, 400, 401 and 100,000 bytes, bad UTF-8, control
  characters, joined emoji, huge and signed numbers, and one valve twice in a radio.
- A stranger at a game, a wrong key, a seat taken over by its key, a half-closed connection, a
  restart, and the 3 minutes and 30 seconds on the real clock.
- Eight slips in a scratch copy, to check what README.md calls proved. The tests caught each, but
  the claims miss such slips: a turn's clock that never restarts, a meter that always reads good, a
  forgotten test, a wrong symptom, a radio with too few valves, a wrong score, a trace of the wrong
  valve, and a `prove` that's always refused.

### For the owner to decide
README.md or NOTES.md allows each of these, but they could hurt a player.
1. **A stranger can spoil a workshop that hasn't started.** While ann waits for bob, mal sends
   `join attic mal`, `dismiss rex`, `start` and `leave`. Bob then gets "A game is under way there.",
   and ann has to play it out or leave. Should a workshop have a password, or a host?
2. **A crowd can end a real deserted game.** Ann was cut off a few seconds into a game with a robot.
   One address deserted 1,000 games that it had held open for 3 seconds longer, and opened one more
   workshop. Her `rejoin`, within seconds, got "No seat there has that key." Should an address have
   a limit?
3. **Someone who's cut off as a game ends never sees the result.** Ann's connection dropped after
   her last turn, and bob passed. Her `rejoin` a moment later was refused in the same words. Should
   the ending be kept for a while?
4. **A key from a finished game opens the next one.** Another connection sent ann's key from her
   first game during her second. It got her seat and her test's result, and she was disconnected.
   Should each game have new keys, so that a transcript is safe to share?
5. **Chat can pass for an offer on a narrow terminal.** Bob's `say hi`, followed by 32 spaces and
   `Offer A: ann's mixer #4 for 1, as is.`, is sent as one line. At 40 columns its second row is
   just that offer. Should runs of spaces be squeezed?
6. **A restart ends every game.** Players were told "The server is shutting down.", and a key was
   refused afterward.
7. **`trace` leaves out a condition that its sender doesn't know,** which is NOTES.md's open
   question. After ann's `test 1`, she got "#1, a weak rectifier" and bob got "#1, a rectifier".
   That seems right, since otherwise tracing would be a free test.

The boxes and radios still to come aren't covered by the proof about secrets. No reply shows them,
but src/deal.stet says that a player sees enough to work out their seed. That wasn't attempted.

## 2027-01-09, second review, at 84b170d
**No bug found.** Item 8 below comes closest. It's the one case in which a stated rule didn't hold.

### Tried, on the built server
- 1,000 games with 1 to 4 robots, against a model of their play that was written for this review.
  All 36,097 robot turns that it could follow agreed. The games were played in pairs at one table,
  with 2,716 rejoins or takeovers and 324 departures. Of 93,057 valves, 12.4% were weak and 12.6%
  dead.
- A full server: nearly 15,000 games with five robots each, all deserted at once and left to run out
  on the real clock. It peaked at 410 MB, and a bystander never waited over 0.22 s for a reply.
- 1,000 connections opening and closing workshops beside 5,000 others, eight endless lines, and two
  connections piped into each other. The first two delayed a bystander by 0.03 s at most.
- A client that stopped reading under five floods of chat. It was cut off, and could rejoin.
- The hour's silence on the real clock, and a server that was paused for 200 s, which cost one turn.
- First lines that resemble HTTP or telnet's options, a byte order mark, a command typed a byte at a
  time as chat arrived, 400 bytes with CR LF, and wide, combining and direction-changing characters.

### For the owner to decide
Each was seen. The seven above still stand.

8. **Chat can pass for an offer at 80 columns too, if its reader is typing.** Ann had typed 43
   characters and no Enter. Bob sent `say hi`, 29 spaces and `Offer A: cy's mixer #4 for 1, as is.`
   His line began after her text and wrapped, so the next row was just that offer. Rule 10 in
   NOTES.md, and README.md, promise such a terminal more than that. It isn't counted as a bug,
   since the line that was sent kept the rule, and bob has to guess how much she has typed. Should
   the promise leave this out, or the server guard against it?
9. **Before the first game, a dead connection keeps its seat and its name.** Ann's went silent
   without closing, and she had no key yet. From a new one, `join attic ann` got "That name is taken
   there.", and bob's `dismiss ann` was refused. The old seat was dealt in, and its first turn took
   3 minutes. Should the key be shown on sitting down?
10. **Nobody is told that their turns have dropped to 30 seconds.** Ann ran out of time once. In her
    next turn she sent two commands that were refused, and she was passed for after 30 seconds. All
    that she'd been told was "You have 3 minutes for a turn." Should the prompt warn her, or any
    line show that she's back?
11. **Someone who waited quietly is disconnected in the middle of their turn.** Ann listened for 58
    minutes, and bob started. About 100 seconds into her first turn she got "You have been quiet for
    an hour. Goodbye." Her key still worked. Should a new game restart the hour?
12. **One player can be refused for another's flood.** Between games, mal sent 98 remarks and left,
    so ann moved up to his seat. She pasted 40 lines, and 18 got "Too much has come from that seat
    just now." After a `dismiss`, she'd have kept her own allowance. And while ten connections
    joined and left, only 14 of bob's 20 tries to `join` worked. Should the pace follow the person?
13. **A full server keeps no room for a player who's cut off.** With the file limit lowered, a crowd
    from one local address took every connection. Ann's `rejoin` got "The server is full.", so she
    couldn't get back to her game. The listener's documentation says that an Internet address gets
    only half. Should local ones be limited too?

## 2027-01-09, the owner's decisions
Items 3, 9 and 10 were fixed, and so was the first half of 12. For 8, README.md and NOTES.md now
promise less. The rest stay as built.
