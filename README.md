# Guaranteed Good Valves
This is a trading game for 2 to 6 players, who are repairers of old radios. It's played by typing
lines to a small server, with friends or against robots. You earn coins by mending radios, each of
which needs a set of good valves, and the richest repairer after 15 rounds wins.

Any valve may be weak or dead, and a radio only gives away a symptom. You can spend a turn testing a
valve in private, or sell it on with a guarantee of your choosing. When someone proves it faulty,
the claim comes back along the chain of sales. This is how that looks. It needs a bad valve, so in
your own game it depends on your luck:

    cy hands #1 to the inspector... it's WEAK!
    #1, a weak rectifier: found by ann, proved by cy.
      ann -> bob  for 2  guaranteed good up to 4   bob claims 4
      bob -> cy   for 5  guaranteed good up to 30  cy claims 30
    Claims are settled when the round ends.

    The round's claims are settled together:
      ann pays bob 4 on #1.
      bob pays cy only 22 of 30 on #1.

When the game ends, every bad valve's travels are printed.

## A first game
This example runs as shown, whatever the luck. Build the server and start it, from this folder:

    stet build
    tmp/main --listen 127.0.0.1:7373

Then open two more terminals, one for ann and one for bob. In each, connect with telnet or any other
line-by-line client:

    nc 127.0.0.1 7373

Type these lines in order. Joining and starting also print some lines that differ from game to game,
such as each player's key and what ann's radio needs.

| Who | Types | And is told |
|-|-|-|
| ann | `join attic ann` | `ann sits down. Here now: ann.` |
| bob | `join attic bob` | `bob sits down. Here now: ann, bob.` |
| ann | `start` | `The workshop opens. The order of play is: ann, bob.` |
| bob | `sell 4 for 5 good 8` | `Offer A: bob's mixer #4 for 5, guaranteed good up to 8.` |
| ann | `buy A` | `ann buys bob's mixer #4 for 5, guaranteed good up to 8.` |

Ann has opened a workshop called attic, and bob has sold her valve #4 for 5 coins. He has promised
to pay up to 8 if it's proved weak or dead. If ann now types `trace 4`, she sees its travels so far:

    #4, a mixer: found by bob, held by ann.
      bob -> ann  for 5  guaranteed good up to 8

It's still her turn, because trading and tracing don't use one. She could spend it on `prove 4`,
which has the valve inspected in public, and claims on bob's guarantee if it's bad.

## Playing
On your turn you do one job. You can `rummage` for more valves, `test` one in private, `switch` your
radio on with a set of them, `prove` one in public, or `pass`. You can `sell` and `buy` at any time,
`look` at every bench, and `say` things to the others. Type `rules` for the rules in full, and
`help` for the commands. A reply that begins with `!` is a refusal, which costs nothing.

During a game, `trace VALVE` shows you any valve's sales, with the claims and payments on them. A
valve is `held by` someone until it's `fitted by` them in a radio that plays, or `proved by` them to
be faulty. A trace isn't a test. It gives the condition, as in "a good mixer", only if you tested
the valve yourself, or it has been proved or fitted.

To play alone, or to fill seats, add robots between games. `dismiss NAME` removes one.

    join cellar ann
    robot rex
    robot sal
    start

Robots mend radios and deal in valves, knowing no more than you would. Each moves as soon as its
turn comes, and `rules` gives its terms. Try `sell 1 for 4 good 10` and then `pass`.

## Going quiet, and coming back
You have 3 minutes for a turn, and then you pass. Once you've run out of time or been cut off, you
get only 30 seconds a turn, until you rejoin or send any line. Enter alone will do. The prompt of a
shortened turn ends with a warning.

When you sit down, and again when a game starts, you're shown a key for `rejoin`, which moves your
seat to a new connection and closes the old one. It works at once, in case your connection freezes.
**Don't share your key,** even in the transcript of a finished game. It lasts for as long as you
stay seated, and whoever has it can take your seat.

If you miss the end of your latest game, `rejoin` shows it to you for 10 minutes afterward, unless
you gave up your key by `leave` or `quit`. Only the server's 1,000 latest endings are kept. If your
seat has gone by then, you can `join` again on the same connection.

A game that nobody is connected to is deserted, even if it has robots. Its people can `rejoin` until
it runs out by the turn clock. But if 1,000 or more games are deserted, each new workshop ends one
of them: the one that was played for the shortest time, from its start until it was last deserted.

## Limits
Games are kept in memory, so a restart ends them. Anyone who can reach the port can play, and
nothing is encrypted. Anyone who knows a workshop's name can sit down there and start its game. A
full server keeps no room for `rejoin`.

Players may bluff, but not in the server's voice. Chat comes in lines of at most 79 bytes, each
beginning with `<name> `. That only protects a line that starts at the left edge of a terminal of 80
columns or more. One that arrives after text that you're still typing, or on a narrower terminal,
may wrap so that a row looks like an offer. `look` shows the real offers.

## What's proved
These rules are about what the game does with a command that reaches it. It's only tested that your
command gets there as you typed it, and that the answer is worded and sent. The proofs say nothing
of a command that panics, or of how long a reply takes.

**Valves and guarantees**
- No move changes a valve's condition, which is the one that was drawn for it. The die for those
  draws has the odds that `rules` gives. Throwing it fairly is only tested.
- Each player is dealt radios of 2, 3, 3 and then 4 valves.
- A valve's travels are unbroken, from its finder through each sale to its holder.
- A guarantee pays at most once, only for a proved fault that it covered, and never above its limit.
- On your turn you can always prove a fault in a valve that you hold. That scraps it, and each of
  its sellers is claimed against for exactly what the chain of guarantees passes back.
- Claims are settled when their round ends, and no sooner. A settlement never loops forever. Each
  claim is paid in full unless its debtor is left with nothing. A debtor who's short splits their
  coins by the rule in `rules`, and each creditor gets at least their proportional share, rounded
  down.

**Traces**
- Any valve that has been found can be traced, and no other. Its trace has its finder, its holder
  and every sale that the market has recorded of it, in order, with their claims and payments.
- Tracing changes nothing in the game, and doesn't restart the turn's clock.
- A trace never gives a false condition, and gives none unless you tested the valve, or it has been
  proved or fitted. It always gives that of a fitted or scrapped valve. That it remembers your test,
  or a proof that the valve is good, is only tested.

**What's yours**
- A valve leaves you only by your own job, or by a sale on the terms of an open offer that you made.
  A coin leaves you only by your own purchase, or in the settlement of a guarantee that you gave.
- Each purse is its starting coins, plus its fees, plus or minus its sales and the claims paid on
  them. Only a radio with all good valves earns its fee. No purse goes below zero, and all together
  hold just the starting coins and the fees.
- A refused job or trade changes nothing in the game.

**Secrets**
- Two games that differ only in what you mustn't know show you the same benches, traces, moves
  and refusals (src/secrecy.stet). Until the game ends, you learn a condition only from your own
  test, a public proof or a radio's symptom. You aren't shown which valve another player tested, or
  which were in their failed radio. The boxes and radios still to come aren't covered.
- The list of bad valves in a game's ending is only made once its last round is over.
- What `look`, `trace` or your turn's prompt shows you is addressed only to you, and so is your
  test's result.
- A condition that's listed beside a valve on a bench is true. A radio's symptom is worked out from
  its worst valve. That the right symptom or test result is then announced is only tested.

**Seats and turns**
- `rejoin` gives a connection only the seat that has its key, and never a robot's or one that was
  given up.
- A trade or a job that a connection sends is made for its own seat. The only other move that's ever
  made for a person is a pass.
- The game refuses a job out of turn, and never a pass in turn.
- Nothing restarts the clock during a turn, and the turn is overdue once the clock reaches 3
  minutes. That each turn's clock starts from zero is only tested.
- A turn is overdue sooner only if its player is marked as missing, and nobody begins a new game
  with that mark. That it's given just for being cut off or running out of time, and that any line
  clears it, is only tested.
- If you're connected and have that mark as your turn begins, a warning is addressed to you. You
  can't get the mark partway through a turn while you're connected.

**Robots**
- A robot sees only what a person in its seat may see, so it doesn't know your secrets. The only
  moves made for it are those that it chose, and they go by the same rules as anyone's.
- Going by what it sees, it buys only others' open offers for 4 coins or less, guaranteed good up to
  10 or more, with coins that it has and that aren't claimed from it. It offers only its own valves,
  for 4, guaranteed good up to 10.
- The turn is never left with a robot. A robot has no key, and its seat stays its own all game.
- `dismiss` removes only the robot that it names, between games, and never a person.

**Floods**
- While you're seated and connected, your pace (how fast you may send commands) isn't touched when
  someone else joins, leaves, is cut off, rejoins, runs out of time or sends a command to the
  workshop.

**Chat**
- Each line that a remark is broken into has at most 79 bytes, and begins with its speaker's name.
  A remark that fits in one line is left as it is.

## What's only tested
The rest is checked by tests, which try examples and random games but not every case. A *model* is a
second, plain version of a rule, written for the tests, that the real one has to agree with.

**Words.** Examples check that commands are read rightly, and that replies and travels are worded
rightly. Chat is compared with a model, to check that it's sent as the lines described above,
together, broken in the right places and with nothing lost.

**Play.** Examples check that a valid offer, purchase, test or radio is accepted, that a radio takes
just one valve of each kind that it needs, and that an offer's letter is its own. Other tests check
that the die is thrown fairly and afresh for each game, and that radios are brought in order. A
model checks that a settlement pays as much as it can when debts run in a circle.

**Endings and traces.** An onlooker keeps their own books through whole random games. Those check
that the ending reveals every bad valve and has the right scores and winner, and that a trace has
the sales, claims and payments that were announced.

**Secrets.** All that a player is sent is compared in two games with different secrets, to check
that no other text gives one away. Tests also check that text reaches only its addressee, and a
refusal only its sender.

**Seats and keys.** Models check that each player who sits down gets a new and private key, and that
connections keep the right seats as players come and go. They check that a key shows just the ending
of its own player's latest game, as it was announced, for 10 minutes. They also check which game is
ended to make room, and that it never has someone connected. An example checks that only the 1,000
latest endings are kept.

**Time.** The whole server is run on a simulated network and clock. That checks who is marked as
missing during a game, and when the server passes for a player who's overdue or has left. It checks
that only a shortened turn has the warning, at the end of its prompt. It also has players who act at
the same time, and players who stop reading.

**Robots.** Whole random games are compared with a model, to check which moves a robot chooses, in
what order, and that none is refused. Examples check that robots are seated by the rules of `join`,
stay for the next game and use up nobody's pace, and that they neither count as connected nor keep a
workshop open.

**Load.** Tests check that a flood is held to the pace, however its sender comes and goes, and that
a command fits in its connection's memory, however far behind the other players are. The scripts in
test/ put the built server through the longest chain of sales with its trace and its ending, a crowd
of 3,000 deserted games, and 1,001 games with robots and their endings.

The market checks at run time that a sale is affordable and its valve is still in play, and indexes
and sums are checked too. So is each robot's move, which mustn't be refused. If such a check failed,
that command would be undone and its connection closed. One index, in the search for overdue turns,
would stop the server instead.

## The code
Each file in src/ uses only those before it here, apart from the small refusal.stet.

| File | Has |
|-|-|
| valve, radio, deal | The parts, the guarantees and a game's luck |
| settlement | How debts are settled together |
| market | Valves, purses, sales and claims |
| game | Turns and offers, and what each player may see |
| secrecy | A part of game that never runs, with the proof that it keeps its secrets |
| robot | What a robot buys, does and sells, given its seat's view |
| command, wording | Text in, and text out |
| endings | The endings of recent games, and when a key shows one |
| mail | What comes out of a workshop: letters for players, and news for the endings |
| pace | How fast a connection and a person may send commands |
| seats | Who sits at a workshop, with their connections, keys and allowances |
| workshop | Joining, leaving, commands, and a game from its start to its finish |
| robot_turns, telling, turn_clock | Parts of workshop, for robots' moves, what each seat is told, and running out of time |
| hall, talk, main | The shared state, each connection's loop, starting up, and what may call what |

A module's tests are in the .tests file beside it, and those in src/scenes/ run the whole server.
The tests share fixtures, transcript, random_player and model_robot, and the scenes share
main.tests. To check a change, run `stet prove --thorough` and `stet test --thorough --scripts`.
