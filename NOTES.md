# Notes

## Open questions
None.

## Rules that must always hold
1. Two squares share a pool exactly when water connects them at the current level.
2. Each fish is awarded at most once. A pool that's cut off goes to the largest pod there. Tied pods
   get equal shares, rounded down, and nobody gets the rest.
3. A dolphin is stranded exactly when a drop leaves it no way to the river over water or mud. So one
   that the last drop leaves on mud, with such a way, is safe.
4. Two dolphins never share a square, and each pod's dolphins, swimming and stranded, add up to five.
5. The pod with the highest score wins, and pods that tie for it share the win.
6. Nobody cheats, not even the computer or an edited record: a pod moves only its own dolphins, only
   a few in a turn, and only as far as they can swim.
7. I'm warned before a move that the next drop would strand, and before I end a turn that leaves me
   more dolphins to get out next turn than I have moves. I'm told of too many at no other time. If I
   end my turn unwarned, and no rival gets in the way, my next turn can leave all my dolphins that
   are safe now on safe squares. While a warning's question waits, nothing is played but what it asks
   about, and only on a yes typed straight after its warnings. A turn that's read from a record
   stands as written, with no warning.
8. Whenever a board is shown, each dolphin in danger of the pod to move is on exactly one of two
   lines. It's under "Move now or be stranded" exactly when an allowed move would take it to a safe
   square, and otherwise under "In danger, with no safe move".
9. A turn that I type on one line is warned of like its actions typed one at a time, and leaves the
   same game and record. A line that's refused changes nothing, in the game or in its file.
10. Undo takes back my last move, and never reaches past the start of my turn.
11. A resumed game goes on exactly as if I'd never stopped, except that a waiting question is dropped.
12. Saving never harms another file, and my game's file always holds a whole record, even if the
    program is killed.

## Other rules that a player would notice
**Fish and pools**
- A dolphin that a drop strands still counts toward its pod's size in that drop's awards. So the fish
  of a pool that was cut off with nobody in it can be raided at a later drop, while any water is left
  around them, though the raiders are stranded.
- Fish don't move. Those that nobody takes are lost when their square dries.
- Dolphins start spread along the river.
- A pool is named for its first square with fish, reading row by row. The forecast and the tree leave
  out pools with no fish.

**Warnings and hints**
- "Move now" judges each dolphin by itself, so it may list more of them than you can save together.
  A look ahead, such as `map 3`, draws only the maps, and has neither line about danger.
- A warning about your next turn comes after any others, under the same question, and never in the
  last round. It lists all the dolphins that you have to get out, even those that could. Hints and
  the computer take no account of your own dolphins being in the way.
- A command that cancels a question is then carried out, so `undo` also takes back your last move. A
  square by itself is such a command, and so is a `save` that fails.
- A hint, or a move of the computer's, is "for the fish" only if the pod would get some of them once
  all its moves are made. A rival who moves later may still take them.

**Typing**
- Before a colon, any of the four pods' names is understood, even one that isn't in this game, and
  no other word is. A name with nothing after it isn't understood.
- One move with a pod's name, as in `Rose: b6 a9`, is a turn on one line, and is answered as one.
- The end of the input is the same as `quit`, and both exit with 0.
- The NAME in `save NAME` is one word, and its letters are A to Z. With no word or several, the line
  isn't understood.

**Files and records**
- A file that can't be brought up to date gets `Can't save to NAME.` just before each prompt or
  warning, and after the game's last line, for as long as it's behind. A deleted one is made again.
- At the prompt to save a finished game, a file that's behind is tried again after each line, even
  `quit`. If it catches up, the game is saved, so the program exits without saying so.
- Resuming rewrites a hand-edited record in the usual form. The file that `save` replaces as the
  game's stays as it was, and is another file from then on.
- A record reaches a round once the round before it has ended, even if nobody has moved since.
- In a record, a turn with no name, or with no move and no `done`, is malformed. An unfinished turn
  that isn't last is reported at its own line, and a missing `map` or `players` line at the end.
- A recorded turn with too many moves is refused for the first move that isn't allowed.
- With `--resume`, any number of players but the record's exits with 1, even one or five.
- A computer that takes over in mid-turn keeps the moves that were made, and "waits" if it adds none.
