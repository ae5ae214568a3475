# Notes

## Open questions
SPEC.md is a brief, so these were decided here. Each is the owner's to change.

- **What is a claim worth?** Whoever proves a fault claims the whole limit of the guarantee that
  they hold. Each seller passes the claim on them to their own seller, up to that guarantee's limit.
- **Can a claim skip a seller?** No. It stops at the first sale that didn't cover the fault, since
  that seller has lost nothing.
- **Is a debt that can't be met carried over?** No, because a guarantee pays at most once. What's
  left unpaid comes off the debtor's final score.
- **Which fixed rule assigns leftover coins?** Each goes to the claim that would be the least fully
  paid with it, and a tie goes to the earlier sale (D'Hondt's rule). With largest remainders, a
  poorer debtor can pay a creditor more, and debts that run in a circle may have no fair settlement.
- **Does selling take a turn?** No. Only work at the bench does, so nobody sits idle.
- **Are games saved?** No. A game lasts about half an hour, and a restart ends it.

## Rules that must always hold
1. A valve's condition never changes, however often it's sold.
2. A guarantee pays at most once, only for a fault that it covered, and never above its limit.
3. When I prove a fault, every seller whose guarantee it reaches is claimed against.
4. A repairer who can't meet all claims pays all they have, in proportion to the claims. The
   leftover coins go by a fixed rule.
5. Sales and settlements never make or lose a coin, and nobody's purse goes below zero.
6. Nobody else learns what my test showed, and a radio gives away only its symptom.
7. Nobody can act for me, or hold up my game by leaving or going quiet.
