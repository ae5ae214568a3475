# Notes

## Rules that must always hold
1. A valve's condition never changes, however often it's sold.
2. A valve's travels are unbroken, from its finder through each sale to its holder. A trace shows
   every one of those sales, in order, with the terms, claims and payments that were announced, and
   changes nothing in the game.
3. When I prove a fault, every seller whose guarantee it reaches is claimed against. A guarantee
   pays at most once, only for a fault that it covered, and never above its limit.
4. A repairer who can't meet all claims pays all they have, in proportion to each creditor's
   total. The leftover coins go by a fixed rule.
5. A valve or a coin leaves me only by my own offer or purchase, my own job or a settlement. Sales
   and settlements never make or lose a coin, and nobody's purse goes below zero.
6. Nobody else learns what my test showed, and a radio gives away only its symptom.
7. Nobody can act for me or for a robot, take a robot's seat, or dismiss a person.
8. Nobody can hold up my game by leaving or going quiet. A robot never holds up a game, or keeps a
   workshop open.
9. A robot knows no more than a person in its seat would, and makes no move that they'd be refused.
10. A game never ends early while someone is connected to it, nor to make room while a deserted one
    that was played for less time is kept.
11. While I'm connected, my turn is cut short only if its prompt warned me and I've sent nothing
    since. Nothing that happened in an earlier game shortens it.
12. Once I'm seated, nobody else's flood uses up my pace.
13. A key shows no ending but that of its own player's latest game, once it's over.
14. On a terminal of 80 columns or more, a line of chat that starts at the left edge takes one row,
    which begins with its speaker's name.

## Other rules
These are the rules that neither SPEC.md nor README.md gives. The `rules` command (src/wording.stet)
has the fees and the other rules of play.

### Trading and claims
- Purses, hands, offers, sales and symptoms are public.
- An offer is open to everyone, and the first to accept gets it. New terms get a new letter.
- A price is 0 to 99 coins, and a limit is 1 to 99, which may be more than the price or the seller's
  purse. A player can buy 10 valves in a round.
- A guarantee lasts the whole game, but only a valve's holder can start a claim. One on a valve
  that's never proved faulty pays nothing, even when the end reveals it.
- Whoever proves a fault claims the whole limit of the guarantee that they hold. Each seller passes
  the claim on them to their own seller, up to that guarantee's limit. A claim never skips a seller,
  and stops at the first sale that didn't cover the fault. So a guarantee doesn't come back to
  someone who sold the valve as is and bought it back.
- Coins that are claimed from a player can't be spent while the claim waits to be settled.
- When a short purse is split, each leftover coin goes to the creditor who would be the least fully
  paid with it, and a tie goes to the earlier sale (D'Hondt's rule). What a creditor gets is put
  down to their claims from the oldest sale on.
- A debt that can't be met isn't carried over. What's unpaid comes off the debtor's final score, and
  equal scores share the win.
- A trace still gives the condition of a valve that its sender tested and has since sold. It doesn't
  show an open offer.

### Seats and turns
- Nobody can join a game that's under way. Play goes in the order of sitting down, and robots and
  those still connected at the end keep their seats.
- A player who leaves or quits can't come back to that game, and passes at once. Their offers,
  guarantees and purse stay in it.
- Between games, a connection that closes gives up its seat.
- A workshop closes, robots and all, once no person is seated or able to rejoin.
- When the least played deserted games are tied, any one of them may make room for a new workshop.
- The line that shows that a player is back may be a refused one, and it doesn't restart their
  turn's clock.

### Keys and endings
- A wrong key ends the connection, but a mistyped command doesn't.
- A key still shows its ending after its connection has closed. It shows nothing for the wrong
  workshop, and no earlier ending once its player has begun another game with it.
- A game that's abandoned, or ended to make room, has no ending.
- An ending counts once toward the 1,000 that are kept, even after all its keys have been given up.
  It holds no seat, name or workshop.

### The pace
- After a burst of 100 lines, a connection is slowed to 20 a second. A `say` counts once, however
  many lines it takes.
- Each seated person has that pace too, with a burst of 120, however many connections they use and
  wherever they move to at the table. Beyond it, any command of theirs to the workshop is refused,
  even `look`, `trace`, `join` or `rejoin`. Leaving is never refused.
- Whoever joins takes over the most used pace that anyone has left behind there, since they may be a
  flooder on a new connection. It's whole again within 6 seconds.
- `robot` and `dismiss` count toward their sender's pace alone, and a robot's moves toward nobody's.

### Lines and connections
- A name is 1 to 16 letters or digits, in lower case. A line is at most 400 bytes, with no control
  characters. A valve's number above 2^56 + 1 is refused as badly written.
- Chat is broken at the last space that lets a line fit, and the spaces at the break are dropped. A
  word too long for any line starts a new one, and is cut after the last whole character (Unicode
  code point) that fits.
- A client is disconnected after an hour's silence, even if a game began in that hour. So is one
  that falls 512 KB behind in reading, or keeps the server waiting to send for a minute.

### Robots
- Anyone seated can seat or dismiss a robot. Robots count toward the 2 to 6 players, and never chat.
- ` (robot)` follows its name when it sits down or leaves, and in the lists of who's here and of the
  order of play. Elsewhere its name is plain.
- It moves only on its own turn, when it buys, does a job and sells. Its offers stay open between
  its turns.
- It *keeps* one valve of each kind that its radio needs: one that it has tried in a radio, or else
  the lowest numbered. The rest are *spares*.
- Of the offers that it may buy, it takes the cheapest and then the oldest. First it buys one of
  each kind that its radio needs and it lacks, in the radio's order. In rounds 1 to 12 it then buys
  one more, of any kind of which it has no spare.
- If the valves that it keeps have failed together, it proves one that isn't yet proved good: a
  bought one if it can, and the lowest numbered of those. Otherwise it switches on if it has every
  kind, and rummages if it hasn't.
- It offers just its lowest numbered spare of each kind. It withdraws its other offers and then
  makes the missing ones, each in order of valve number. That follows any settlement and new round
  that its job brought, and is skipped if the game has ended.
