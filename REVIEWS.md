# Reviews

## 2027-01-09, of commit 4003419
No wrong move, score or warning was found, and no lost data or panic. There's one slip in wording.

### Bugs
1. **"A Amber dolphin".** Run `tmp/main --seed 1 computer computer computer computer`. It should print
   `An Amber dolphin is stranded on i9.`, as English has it, and prints
   `A Amber dolphin is stranded on i9.` Only the wording is wrong.

### For the owner to decide
These follow from what README.md and NOTES.md say, but could cost a player a dolphin or a turn.
1. **Your own dolphins can block each other, with no warning.** With `--seed 15 human human`, type
   `done` three times, and then `d6 d9, g6 e8, done`. Both squares are listed as safe, and nothing is
   asked. The next board says `Move now or be stranded: d9 e8.`, but b7 is the only safe square for
   either, so one is lost. You've settled that blocking gets no warning. Here, though, no rival plays
   a part, and the loss is certain while the turn can still be undone.
2. **When several turns are pasted at once, a warning drops one and the next is played in its place.**
   With `--seed 3`, paste `Rose: done`, `Rose: d7 d9, done` and `Rose: j6 i3, done` as three lines.
   The second is warned of. The third cancels it, and is then played in round 2 instead of round 3,
   beyond the reach of undo. This bears on the open question in NOTES.md.
3. **A dangerous move that's written into a record by hand isn't warned of at `done` either.** Resume
   the record below, and type `done`. The board lists a10 as in danger, and undo could still save it,
   but the turn ends with no question, and the dolphin is stranded.

       map 3
       players human human
       Rose: b6 a9, done
       Slate: done
       Slate: done
       Rose: a9 a10

### What was tried
All of it was on the built program.
- The 22 cases of examples.jsonl and ticket.jsonl match.
- 3,000 games of random typing, for two to four people, match a new model written in Python: boards,
  forecasts, awards, ties, warnings, undo, turns on one line and their refusals, odd case and spacing,
  the saved record, and its resuming and replaying. Another 3,000 maps start with four pods.
- In 2,400 games between computers, every move is allowed and the scores add up. In the last round,
  the computer always saves as many dolphins as it can. In 240 resumes from a record that was cut
  after a random line, it plays the same game again.
- Saving: 150 kills in mid-play, two games on one file, and a file that's edited, emptied, deleted, or
  replaced by a folder, a pipe or a link. Also links in and out of the folder, names of up to 256
  letters, and a record that has CR LF or a byte order mark, is cut in mid-line, or comes from a pipe.
- A real terminal, options that conflict or repeat, and the program's output or its record as input.
- Not tried: files that the player has no permission to write, since the review ran as root.

## 2027-01-09, a second review, of commit 5d76d97
No new bug was found. The code hasn't changed since the review above, so its findings still stand.

### For the owner to decide
1. **A game can end a round early, with no chance left to save it.** With `--seed 3`, type `done`
   seven times, and then `save lost.txt`. Round 8 is passed over, the program exits, and no file is
   made. A player who meant to save in the last round, or after seeing who won, can't replay the game
   or try a round again.
2. **A hint can cost a dolphin without saying so.** Run `--seed 892 --save g computer computer`, and
   then `--resume g --round 4 human computer`. The hint is `b4 a2, m10 k10, i10 j8`, with no "no way
   back", and playing it gets no warning. Next turn, saving all three takes four moves, since Rose's
   own dolphin on b5 fills a2's only way out. `b4 b2` wins the same fish, and then all three get out.
   The computer plays the same way, and made such a slip in at least 19 of 1,000 games for two.
3. **"No safe move" is said of a dolphin that can still be saved in this turn.** After the hinted turn
   above, the board says `In danger, with no safe move: a2.`, but `b5 a7, a2 b5` saves it. That's the
   rule as you gave it, but a player may give the dolphin up.
4. **A hint can throw away a safe dolphin for no fish.** Save `--seed 167` with four computers, and
   resume it at round 6 with Rose as a human. The whole hint is `Rose swims c8 to b8, with no way
   back.` Rose would otherwise have four dolphins to get out with three moves, so one is lost either
   way, but the hint doesn't say that.
5. **A no-break space isn't taken as white space.** A turn pasted from a web page or a mail may have
   one. `printf 'b6 a9,\302\240done\n' | tmp/main --seed 3` gets `I don't understand that.` One after
   `done` in a record gets the record refused, for a line that looks right.
6. **A refused link shows the player advice that's meant for a programmer.** If `l` is a link out of
   the folder, `--resume l` exits with 1, as it should, but first says to "list the link itself in
   package.stet". `save l`, in a game that has a file, prints similar advice on standard error.

### What was tried
All of it was on the built program, and aimed at what the review above doesn't list.
- In 5,400 positions from 600 random games, many in mid-turn, `tree` and `map N` match a new model in
  Python. Each hint is allowed, and is true where it says "for the fish", "getting out in time" or
  "no way back". A computer that takes over plays just the hinted moves. `--round` with `--save`
  keeps the earlier rounds and leaves its FILE alone.
- In 2,100 games between computers, "with an eye on" always brings a dolphin nearer to that pool, and
  no game takes over 0.2 s. In 1,600 games, the last pod to move in a round never lost an extra dolphin,
  for the same fish, by leaving a move unused or by swimming to a dangerous square.
- Permissions, as root without its power to override them: a file that's read-only, unreadable or
  someone else's, and a folder that's read-only or write-only. A save that's denied says `Can't save`
  and harms nothing. One that succeeds keeps the file's mode.
- Saving under a limit on file size, to a locked file, through a hard link, to odd names, and with
  the folder renamed, deleted or made again in mid-play.
- Signals while half a line is typed, input that's closed or non-blocking, full or closed output, a
  line of 50 MB, and one of three million moves. In 30 games on a terminal, the colored output is the
  plain output with color added.
