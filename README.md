# Guaranteed Good Valves
A trading game for 2 to 6 repairers of old radios. Any valve may be weak or dead, and a radio only
gives away a symptom. Spend a turn testing one in private, or sell it on with a guarantee of your
choosing. When someone proves it faulty, the claim comes back along the chain of sales:

    cy hands #1 to the inspector... it's WEAK!
    #1, a weak rectifier: found by ann, proved by cy.
      ann -> bob  for 2  guaranteed good up to 4   bob claims 4
      bob -> cy   for 5  guaranteed good up to 30  cy claims 30
    Claims are settled when the round ends.

    The round's claims are settled together:
      ann pays bob 4 on #1.
      bob pays cy only 22 of 30 on #1.

After 15 rounds every bad valve's travels are printed, and the richest repairer wins.

## Playing
Build and start the server:

    stet build
    tmp/main --listen 127.0.0.1:7373

Each player connects with a line-by-line client, such as `nc 127.0.0.1 7373` or telnet. `rules`
explains the game, and `help` lists the commands. A game might open like this:

| Who | Types | To |
|-|-|-|
| ann | `join attic ann` | open a workshop called attic |
| bob | `join attic bob` | sit down with her |
| ann | `start` | deal |
| bob | `sell 4 for 5 good 8` | ask 5 coins for valve #4, and promise up to 8 if it's weak or dead |
| ann | `buy A` | accept that offer, which doesn't use her turn |
| ann | `prove 4` | spend her turn having it inspected |

A reply that begins with `!` is a refusal, which costs nothing. Games are kept in memory, anyone who
can reach the port can play, and nothing is encrypted.

## What's proved
- No move changes a valve's condition.
- A guarantee pays at most once, only for a proved fault that it covered, and never above its limit.
- When a valve is scrapped as faulty, each of its sellers is claimed against for exactly what the
  chain of guarantees passes back, and nobody else is.
- A settlement never loops forever. Each claim is paid in full unless its debtor is left with
  nothing. A short purse is split by the fixed rule, which gives each claim at least its
  proportional share, rounded down.
- Each purse is its starting coins, plus its fees, plus or minus its sales and the claims paid on
  them. No purse goes below zero, and all together hold just the starting coins and the fees.
- A radio's symptom is that of its worst valve.
- A valve's label shows its condition only to someone who tested it, or once it's proved good, and
  what it shows is true.
- A turn's job is refused to any seat but the one whose turn it is.

## What's only tested
- That a proof scraps a faulty valve, that each round ends with a settlement, and that a sale has
  the terms of its offer. An onlooker's own books are compared with whole random games.
- That a settlement pays as much as it can when debts run in a circle, against a plain model.
- That nothing else gives a secret away, by comparing games that differ in one valve.
- Scores, wording, seats and keys, the turn clock, and players who act at the same time.
- The longest chain of sales, through the built server (test/longest_chain.stet).

The market checks at run time that a sale is affordable and its valve is still in play, and indexes
and sums are checked too. If such a check failed, that command would be undone and its connection
closed.

## The code
Each file in src/ uses only those before it here, apart from the small refusal.stet.

| File | Has |
|-|-|
| valve, radio, deal | The parts, the guarantees and a game's luck |
| settlement | How debts are settled together |
| market | Valves, purses, sales and claims, and most of the proved rules |
| game | Turns and offers, and what each player may see |
| command, wording | Text in, and text out |
| workshop | Seats, keys and the turn clock |
| hall, talk, main | The shared state, each connection's loop, and starting up |
