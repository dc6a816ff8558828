# Reviews

## 2027-01-09, of commit 4003419
No wrong move, score or warning was found, and no lost data or panic. There's one slip in wording.

### Bugs
1. **"A Amber dolphin".** Run `tmp/main --seed 1 computer computer computer computer`. It should print
   `An Amber dolphin is stranded on i9.`, as English has it, and prints
   `A Amber dolphin is stranded on i9.` Only the wording is wrong.

### For the owner to decide
These follow from what README.md and NOTES.md say, but could cost a player a dolphin or a turn.
1. **Your own dolphins can block each other, with no warning.** With `--seed 15 human human`, type
   `done` three times, and then `d6 d9, g6 e8, done`. Both squares are listed as safe, and nothing is
   asked. The next board says `Move now or be stranded: d9 e8.`, but b7 is the only safe square for
   either, so one is lost. You've settled that blocking gets no warning. Here, though, no rival plays
   a part, and the loss is certain while the turn can still be undone.
2. **When several turns are pasted at once, a warning drops one and the next is played in its place.**
   With `--seed 3`, paste `Rose: done`, `Rose: d7 d9, done` and `Rose: j6 i3, done` as three lines.
   The second is warned of. The third cancels it, and is then played in round 2 instead of round 3,
   beyond the reach of undo. This bears on the open question in NOTES.md.
3. **A dangerous move that's written into a record by hand isn't warned of at `done` either.** Resume
   the record below, and type `done`. The board lists a10 as in danger, and undo could still save it,
   but the turn ends with no question, and the dolphin is stranded.

       map 3
       players human human
       Rose: b6 a9, done
       Slate: done
       Slate: done
       Rose: a9 a10

### What was tried
All of it was on the built program.
- The 22 cases of examples.jsonl and ticket.jsonl match.
- 3,000 games of random typing, for two to four people, match a new model written in Python: boards,
  forecasts, awards, ties, warnings, undo, turns on one line and their refusals, odd case and spacing,
  the saved record, and its resuming and replaying. Another 3,000 maps start with four pods.
- In 2,400 games between computers, every move is allowed and the scores add up. In the last round,
  the computer always saves as many dolphins as it can. In 240 resumes from a record that was cut
  after a random line, it plays the same game again.
- Saving: 150 kills in mid-play, two games on one file, and a file that's edited, emptied, deleted, or
  replaced by a folder, a pipe or a link. Also links in and out of the folder, names of up to 256
  letters, and a record that has CR LF or a byte order mark, is cut in mid-line, or comes from a pipe.
- A real terminal, options that conflict or repeat, and the program's output or its record as input.
- Not tried: files that the player has no permission to write, since the review ran as root.
