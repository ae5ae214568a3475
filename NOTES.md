# Notes

## Rules that must always hold
1. A valve's condition never changes, however often it's sold.
2. A guarantee pays at most once, only for a fault that it covered, and never above its limit.
3. When I prove a fault, every seller whose guarantee it reaches is claimed against.
4. A repairer who can't meet all claims pays all they have, in proportion to each creditor's
   total. The leftover coins go by a fixed rule.
5. Sales and settlements never make or lose a coin, and nobody's purse goes below zero.
6. Nobody else learns what my test showed, and a radio gives away only its symptom.
7. Nobody can act for me, or hold up my game by leaving or going quiet.
8. A valve's travels are unbroken, from its finder through each sale to its holder.
9. A valve or a coin leaves me only by my own offer or purchase, my own job or a settlement.
10. On a terminal of 80 columns or more, a line of chat that starts at the left edge takes one row,
    which begins with its speaker's name. One that lands after my half-typed text may wrap, and
    `look` shows the real offers.
11. A game never ends early while someone is connected to it, nor to make room while a deserted one
    that was played for less time is kept.
12. Nothing that happened in an earlier game shortens my turn in this one. The hour's silence isn't
    part of a game: it belongs to the connection, and a new game doesn't restart it.
13. A robot knows no more than a person in its seat would, and makes no move that they'd be refused.
14. A robot never holds up a game, or keeps a workshop open.
15. Nobody can take a robot's seat or move for it, and nobody can dismiss a person.
16. A trace shows every sale of its valve, in order, with the terms, claims and payments that were
    announced.
17. Tracing changes nothing in the game.
18. While I'm connected, my turn is cut short only if its prompt warned me and I've sent nothing
    since.
19. Once I'm seated, nobody else's flood uses up my pace.
20. A key shows no ending but that of its own player's latest game, once it's over.

## Other rules
The `rules` command (src/wording.stet) gives the rules of play. These are the rest.

- Whoever proves a fault claims the whole limit of the guarantee that they hold. Each seller passes
  the claim on them to their own seller, up to that guarantee's limit.
- A claim never skips a seller. It stops at the first sale that didn't cover the fault.
- A guarantee doesn't come back to someone who sold the valve as is and bought it back.
- A debt that can't be met isn't carried over. What's unpaid comes off the debtor's final score.
- A short purse is split by each creditor's total, however many claims make it up. Each leftover
  coin goes to the creditor who would be the least fully paid with it, and a tie goes to the earlier
  sale (D'Hondt's rule).
- Selling doesn't take a turn. Only work at the bench does.
- Games aren't saved, so a restart ends them.
- A person's key lasts for as long as they stay seated, from one game to the next.
- A turn ends as a pass after 3 minutes. A player who's cut off or ran out of time gets 30 seconds a
  turn, until they rejoin or send any line, or a new game begins. Even a refused or empty line
  counts, and none restarts a turn's clock. The prompt of a shortened turn ends with a warning.
- A player who leaves or quits can't come back to that game, and passes at once. Their offers,
  guarantees and purse stay in it.
- Each person is shown their key when they sit down, and again when a game starts. `rejoin` moves
  their seat to a new connection and closes any old one. A wrong key ends the connection, but a
  mistyped command doesn't.
- Between games, a connection that closes gives up its seat.
- A key that's given up by `leave` or `quit` shows no ending, but one whose connection closed does.
  Nor is an ending shown once its player has begun another game with that key, or for the wrong
  workshop. A game that's abandoned, or ended to make room, has no ending.
- An ending counts once toward the 1,000 that are kept, even after all its keys have been given up.
  It holds no seat, name or workshop.
- Anyone seated can start a game, and nobody can join one that's under way. Play goes in the order
  of sitting down, and robots and those still connected at the end keep their seats.
- Purses, hands, offers, sales and symptoms are public. Which valve was tested, and which were in a
  radio that failed, aren't.
- An offer is open to everyone, and the first to accept gets it. New terms get a new letter.
- A price is 0 to 99 coins, and a limit is 1 to 99, which may be more than the price or the seller's
  purse. A player can buy 10 valves in a round.
- Coins that are claimed from a player can't be spent while the claim waits to be settled.
- What a creditor gets from a short purse is put down to their claims from the oldest sale on.
- A guarantee lasts the whole game, but only a valve's holder can start a claim. One on a valve
  that's never proved faulty pays nothing, even when the end reveals it.
- Radios have 2 valves, then 3, 3, and 4 from then on. Equal scores share the win.
- A name is 1 to 16 letters or digits, in lower case. A line is at most 400 bytes, with no control
  characters. After a burst of 100 lines, a client is slowed to 20 a second.
- A seat has that pace too, with a burst of 120, however many connections take turns in it. Beyond
  that, a command for it is refused, even `join` or `rejoin`. Leaving is never refused.
- A person keeps their seat's pace when they move up the table. Whoever joins takes over the most
  used pace that anyone has left behind there, since they may be a flooder on a new connection. It's
  whole again within 6 seconds.
- Chat is broken at the last space that lets a line fit, and the spaces at the break are dropped. A
  word too long for any line starts a new one, and is cut after the last whole character (Unicode
  code point) that fits. A `say`'s lines arrive together, and it counts once toward the pace.
- A client is disconnected after an hour's silence, if it falls 512 KB behind in reading, or if it
  keeps the server waiting to send for a minute.
- When the least played deserted games are tied, any one of them may make room for a new workshop.
- A workshop closes, robots and all, once no person is seated or able to rejoin.

### Tracing
- During a game, anyone seated can `trace` any valve that has been found. Like `look`, it answers
  only the sender, uses no turn and counts toward the pace.
- The heading has the valve's condition only if it was proved, it went in a radio that played, or
  the sender tested it, even if they've sold it since.
- A valve is `held by` its holder, on offer or not, until it's `fitted by` them in a radio that
  played, or `proved by` them to be faulty. An open offer isn't a sale.
- A number is read as for `prove`, so one above 2^56 + 1 is refused as badly written.

### Robots
- Between games, anyone seated can seat a robot, by the rules and refusals of `join`, or dismiss
  one. Robots count toward the 2 to 6 players.
- Both commands count toward the sender's pace alone. A robot's moves count toward nobody's.
- ` (robot)` follows its name when it sits down or leaves, and in the lists of who's here and of the
  order of play. Elsewhere its name is plain.
- A robot has no key, never chats and never counts as someone connected.
- It moves only when its turn comes, and then at once: it buys, does a job and sells. Its offers
  stay open between its turns.
- It *keeps* one valve of each kind that its radio needs: one that it has tried in a radio, or else
  the lowest numbered. The rest are *spares*.
- It buys only what the rules allow it to, for 4 coins or less, guaranteed good up to 10 or more,
  taking the cheapest and then the oldest offer. First it buys one of each kind that its radio needs
  and it lacks, in the radio's order. In rounds 1 to 12 it then buys one more, of any kind of which
  it has no spare.
- If the valves that it keeps have failed together, it proves one that isn't yet proved good: a
  bought one if it can, and the lowest numbered of those. Otherwise it switches on if it has every
  kind, and rummages if it hasn't.
- It offers just its lowest numbered spare of each kind, for 4, guaranteed good up to 10. It
  withdraws its other offers and then makes the missing ones, each in order of valve number. That
  follows any settlement and new round that its job brought, and is skipped if the game has ended.
