# Notes

## Open questions
- **When does a dolphin "linger"?** The spec doesn't say whether a dolphin is lost by the very drop
  that cuts its pool off. If it were, every fish would cost a dolphin, and every scoring move would
  get a warning. So ground that has just come out of the water is mud for one round, and dolphins
  can slide over it. A pod takes the fish, and then has one turn to leave.
- **What if nobody is in a pool when it's cut off?** Its fish stay. They go to the largest pod there
  at a later drop, if any water is left around them, though those dolphins are stranded.

## Rules that must always hold
1. Two squares share a pool exactly when water connects them at the current level.
2. Each fish is awarded at most once.
3. A pool that's cut off goes to the largest pod there. Tied pods get equal shares, rounded down,
   and nobody gets the rest.
4. A dolphin is stranded exactly when a drop leaves it no way to the river over water or mud.
5. I'm warned before a move that the next drop would strand, and it's made only if I agree.
6. Nobody cheats, not even the computer: a pod moves only its own dolphins, only a few in a turn,
   and only as far as they can swim.
