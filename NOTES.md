# Notes

## Open questions
None.

## Rules that must always hold
1. Two squares share a pool exactly when water connects them at the current level.
2. Each fish is awarded at most once.
3. A pool that's cut off goes to the largest pod there. Tied pods get equal shares, rounded down,
   and nobody gets the rest.
4. A dolphin is stranded exactly when a drop leaves it no way to the river over water or mud.
5. I'm warned before a move that the next drop would strand, and it's made only if I agree. That
   goes for a turn that I type on one line too. A move that's read from a record stands as written,
   with no warning.
6. Nobody cheats, not even the computer: a pod moves only its own dolphins, only a few in a turn,
   and only as far as they can swim.
7. Two dolphins never share a square, and each pod's dolphins, swimming and stranded, add up to five.
8. Undo takes back my last move, and never reaches past the start of my turn.
9. The pods with the highest score win.
10. Whenever a board is shown, each dolphin in danger of the pod to move is on exactly one of two
    lines. It's under "Move now or be stranded" exactly when an allowed move would take it to a safe
    square, and otherwise under "In danger, with no safe move".
11. If ending my turn would leave me more dolphins to get out next turn than I have moves, I'm
    warned, and the turn ends only if I agree. I get that warning at no other time, and not for
    a turn that's read from a record.
12. A resumed game goes on exactly as if I'd never stopped, except that a waiting question is dropped.
13. No record, however edited, gets a move past the rules.
14. Saving never harms another file, and my game's file always holds a whole record, even if the
    program is killed.
15. A line that's refused changes nothing, in the game or in its file.
16. A turn played from one line leaves the same game and record as its actions typed one at a time.
17. While a question waits, nothing is played but what it asks about, and only on a yes typed straight
    after its warnings.
18. If I end my turn unwarned, and no rival gets in the way, my next turn can leave all my dolphins
    that are safe now on safe squares.

## Other rules that a player would notice
- A dolphin that a drop strands still counts toward its pod's size in that drop's awards.
- If nobody is in a pool when it's cut off, its fish go to the largest pod there at a later drop, if
  any water is left around them, though those dolphins are stranded.
- Fish don't move. Those that nobody takes are lost when their square dries.
- A dolphin that the last drop leaves on mud, with a way to the river, is safe.
- Pods with the same highest score share the win.
- You're also warned if a later drop would strand a dolphin however it swam in the turns between.
  A square with neither warning is listed as safe. Both judge one dolphin as if it were alone.
  A dolphin on any other square is *in danger*.
- "Move now" judges each dolphin by itself, so it may list more of them than you can save together.
  A look ahead, such as `map 3`, draws only the maps, and has neither line.
- Ending a turn doesn't warn again about a dolphin whose move you agreed to.
- The dolphins to get out next turn are those, moved or not, that aren't in danger now, but will be
  then on the same squares. One that's in danger already isn't counted, since by then no move could
  save it. Only `done` warns of them, after any other warnings and under the same question, and never
  in the last round.
- The warning that your own dolphins would be in the way lists all that you have to get out, even
  those that could. Hints and the computer take no account of it.
- A command that cancels a question is then carried out, so `undo` also takes back your last move. A
  square by itself is such a command, and so is a `save` that fails.
- A turn on one line is warned of only if all of it is allowed. Its `done` is judged with the
  dolphins where its moves would leave them.
- Before a colon, any of the four pods' names is understood, even one that isn't in this game, and
  no other word is. A name with nothing after it isn't understood.
- One move with a pod's name, as in `Rose: b6 a9`, is a turn on one line, and is answered as one.
- Your turn is passed over if you have no dolphins, or if it's the last round and every pod's
  dolphins are safe. A turn that's resumed with a move already made is never passed over.
- A hint, or a move of the computer's, is "for the fish" only if the pod would get some of them once
  all its moves are made. A rival who moves later may still take them.
- Dolphins start spread along the river. A pool is named for its first square with fish, reading row
  by row, and the forecast and the tree leave out pools with no fish.
- The end of the input is the same as `quit`, and both exit with 0.
- The NAME in `save NAME` is one word, and its letters are A to Z. With no word or several, the line
  isn't understood.
- A file that can't be brought up to date gets `Can't save to NAME.` just before each prompt or
  warning, and after the game's last line, for as long as it's behind. A deleted one is made again.
- At the prompt to save a finished game, a file that's behind is tried again after each line, even
  `quit`. If it catches up, the game is saved, so the program exits without saying so.
- Resuming rewrites a hand-edited record in the usual form. The file that `save` replaces as the
  game's stays as it was, and is another file from then on.
- A record reaches a round once the round before it has ended, even if nobody has moved since.
- In a record, a turn with no name, or with no move and no `done`, is malformed. An unfinished turn
  that isn't last is reported at its own line, and a missing `map` or `players` line at the end.
- With `--resume`, any number of players but the record's exits with 1, even one or five.
- A computer that takes over in mid-turn keeps the moves that were made, and "waits" if it adds none.
