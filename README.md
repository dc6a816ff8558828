# Dolphins in the Falling Flood

This is a board game that you play in a terminal, against the computer or with friends. Two to four
pods of river dolphins hunt in a flooded forest. The water falls after every round, and one great
lake divides into smaller pools. When a pool is cut off from the river, the largest pod in it takes
its fish, but dolphins that stay too long are stranded. You win by taking the most fish while losing
few dolphins.

## Your first game
Build the program, and start a game against the computer on map 3.

    stet build
    tmp/main --seed 3

You play the pod called Rose, and the game begins by showing you the board.

    Dolphins in the Falling Flood, map 3
    New here? Type rules to learn the game, and help for the commands and the key.
    Rose: human, Slate: computer.

    === Round 1 of 8. The water is at 8. ===

        Now, with the height of the ground            With the water at 7
        a  b  c  d  e  f  g  h  i  j  k  l  m  n      a b c d e f g h i j k l m n
     1  1* 2  6  5  8  7  5  5  6  8  4* 4  5  #   1  ~ ~ ~ ~ . ~ ~ ~ ~ . 3 o o #
     2  2  5  6  1* 3  4  7  6  8  3* 8  4  8  2   2  ~ ~ ~ ~ ~ ~ ~ ~ . ~ . o . ~
     3  6  6  2  1  2  4  2  5  4  3  4  #  2  1*  3  ~ ~ ~ ~ ~ ~ ~ ~ ~ ~ ~ # ~ ~
     4  6  4  1* 2  4  1* 1  2  5  3  3  #  2  2   4  ~ ~ ~ ~ ~ ~ ~ ~ ~ ~ ~ # ~ ~
     5  7  4  2  4  4  3  2  4  4  6  3  8  4  3   5  ~ ~ ~ ~ ~ ~ ~ ~ ~ ~ ~ . ~ ~
     6  ~ R~  7  ~  ~ S~  3  ~  ~ R~  7  ~  ~ S~   6  ~R~ ~ ~ ~S~ ~ ~ ~R~ ~ ~ ~S~
     7  8  ~ S~ R~  #  ~ R~ S~  7  ~ S~ R~  4  ~   7  . ~S~R~ # ~R~S~ ~ ~S~R~ ~ ~
     8  5  8  7  8  7  #  7  7  4  6  6  6  1* 4   8  o . ~ . o # ~ ~ ~ ~ ~ ~ ~ ~
     9  4* #  #  6* 6  7  8  4  3* 4  6  8  3  2   9  7 # # 8 o o . ~ ~ ~ ~ . ~ ~
    10  4  5  #  #  7  #  5  8  4  8  4  6  2  1* 10  o o # # o # ~ . ~ . ~ ~ ~ ~
    11  5  5  8  8  #  5  4* 4  7  4  3* 4  7  2  11  o o . . # ~ ~ ~ ~ ~ ~ ~ ~ ~

    Next drop:  k1 (3 fish), a9 (7 fish), d9 (8 fish)
    Drop to 6:  g11 (3 fish)
    Drop to 5:  a1 (3 fish), i9 (4 fish), k11 (3 fish)
    Drop to 4:  j2 (5 fish)
    Drop to 3:  d2 (9 fish), m8 (7 fish)
    Drop to 2:  n3 (9 fish), f4 (3 fish)

    Rose    0  (0 fish, 0 stranded)
    Slate   0  (0 fish, 0 stranded)
    Rose to move, then Slate. Dolphins: b6 d7 g7 j6 l7.
    Rose, 3 moves left. Type FROM TO, done or help:

The left map shows the forest as it is now. A digit is the height of the ground under the water, `~`
is the river, and `*` marks fish. Your dolphins are the five `R`s, and the computer's are the `S`s.

The right map shows the water after the next drop. There `~` is water that still reaches the river,
`o` is water that's cut off, and a digit counts the fish in such water. On both maps, `.` is mud and
`#` is dry land.

The line that starts with `Next drop` says that the pool at a9 is about to be cut off, with seven
fish in it. Send two dolphins there, and end your turn. You type only what follows each `>`.

    > b6 a9
    Rose swims b6 to a9.
    Rose, 2 moves left. Type FROM TO, done or help:
    > d7 a8
    Rose swims d7 to a8.
    Rose, 1 move left. Type FROM TO, done or help:
    > done

    Slate swims c7 to e9, for the fish in pool d9.
    Slate swims f6 to e3, with an eye on pool a1.
    Slate swims n6 to k6, with an eye on pool i9.

    The water falls to 7.
    Pool a9 is cut off (Rose 2). Rose takes 7 fish.
    Pool d9 is cut off (Slate 1). Slate takes 8 fish.

You've won your first seven fish. The computer now starts round 2, and your next board says
`Move now or be stranded: a8 a9.` Type `a9 a6`, `a8 a4` and `done` to swim out over the mud, and play
on until the eighth round ends. If you're unsure what to do, type `hint`.

## Rules
- Squares have heights from 0 (the river) to 9. The water starts at 8, and covers all ground that's
  no higher than it. Squares connect along their sides, and not at corners.
- Each pod has five dolphins. In a turn it moves up to three of them, each up to four steps over
  water and mud. Dolphins can pass each other, but can't share a square.
- When every pod has had a turn, the water falls by one, and the next pod starts the new round.
  Ground that a drop uncovers is **mud** for one round, and then dry land.
- After each drop, the largest pod in each pool that's cut off from the river takes all its fish.
  **Tied pods get equal shares, rounded down, and the rest get away.**
- Then there's one turn to slip out over the mud. A dolphin that's on mud, or in a pool that's
  already cut off, is **stranded** when the water falls again, and leaves the game.
  Rival dolphins may fill the squares that you need. You aren't warned of that.
- A fish scores 1, and a stranded dolphin costs 3. The highest score wins when the water reaches 0.

## Playing
Without `--seed`, each game is on a new map. To choose who plays, name `human` or `computer` for each
of two to four pods. The first command below starts a game for two people and the computer, and the
second lets you watch the computer play itself.

    tmp/main human human computer
    tmp/main computer computer

In your turn, you can type any of these.

| Type | To |
|-|-|
| `b6 a9` | swim from b6 to a9 |
| `b6` | list where that dolphin can swim |
| `done`, `undo` | end your turn, or take back a move |
| `b6 a9, d7 a8, done` | play a whole turn on one line |
| `map`, `map 3` | see the map, or look ahead to level 3 |
| `tree` | see the tree of future splits |
| `hint` | ask what the computer would do |
| `save Monday.txt` | keep the game in that file from now on |
| `help`, `rules` | read about the commands, or the rules |
| `quit` | stop playing |

Your turn is passed over if you have no dolphins, or if it's the last round and every pod's dolphins
are safe. A turn that's resumed with a move already made is never passed over.

The computer reads each coming contest off the tree of splits. It searches combinations of moves,
and weighs the fish, its rivals' replies, and the cost of getting out.

A terminal gets the maps in color, unless NO_COLOR is set.

## Warnings
A dolphin is *in danger* if the next drop would strand it, or if a later drop would, however it swam
in the turns between. Otherwise it's *safe*. Each dolphin is judged as if it were alone on the map.
When you ask where one can swim, the squares are listed as Safe or Dangerous by this rule.

Each board names the dolphins in danger of the pod to move. First come the ones that could swim to a
safe square right now, and then the others.

    Move now or be stranded: a9.
    In danger, with no safe move: d9.

You're warned, and asked for `yes` or `no`, in four cases. The computer and a record get no warnings.
- You move a dolphin into danger.
- You type `done` while a dolphin that you haven't moved in this turn is in danger.
- You type `done` with more than three dolphins *to get out*, which are those that are safe now, but
  would be in danger on the same squares in your next turn. You couldn't move them all.
- You type `done` with one to three to get out, but your own dolphins would be in the way. Even with
  no rivals on the map, no moves in your next turn could leave all your dolphins that are safe now on
  safe squares. Moving one aside takes one of the three moves.

If you answer `no`, you can still `undo`. Other commands, such as `map`, cancel the question too. But
a move, `done`, a turn on one line, a blank line or one that isn't understood gets
`That line wasn't played. Answer yes or no first.`, and you're warned and asked again.

## A turn on one line
You can type or paste a turn as a record has it, with or without your pod's name. Commas separate
the actions, which are moves and `done`, and `done` can only come last. Letter case and extra white
space are ignored. In any line that you type, and within a record's lines, all that Unicode calls
white space counts as a space, even a no-break one.

    b6 a9, d7 a8, done
    Rose: b6 a9, d7 a8

The moves are made in order, after any that you've already made, so one may take a square that
another has just left. Without `done` your turn stays open, and `undo` takes back one move at a time.

A line is all or nothing. If it's refused, you get the first of these answers that applies, and
after any of the last three, `Nothing on that line was played.`

| For | The answer is |
|-|-|
| any other action, or an empty one | `I don't understand that. Type help for the commands.` |
| another pod's name | `It's Rose's turn.`, naming yours |
| more moves than you have left | `That's more than 3 moves in a turn.` |
| a move that isn't allowed | the first such move and why, as in `g7 e7: That's dry land.` |

A line that's allowed gets the same warnings as its actions would one at a time, so its `done` is
judged with the dolphins where its moves would leave them. The warnings all come before any of it is
played, under one question, `Play that line anyway? (yes or no)`. A yes plays the whole line, and
a no plays none of it.

**A refused line doesn't stop the rest of a paste.** The lines after it are still read, so the next
turn may be played in its place.

## Saving, resuming and replaying
You can keep a game in a file, go on with it later, or watch it again.

    tmp/main --save Monday.txt
    tmp/main --resume Monday.txt
    tmp/main --replay Monday.txt

The file holds the game's record, which is plain text. Each ended turn has a line, even one that was
passed over. The turn in progress comes last, without `done`, if it has any moves. Undone moves, and
actions that await a yes, are left out.

    map 3
    players human computer
    Rose: b6 a9, done
    Slate: c7 a8, h7 f9, n6 k6, done
    Slate: a8 a4, f6 e3, f9 g10, done
    Rose: a9 b7

**Saving.** `--save FILE` gives the game a new file from the start. At any prompt, `save NAME` gives
it one in the current folder, in place of any earlier one. NAME starts with a letter or digit, and
has only those, `.`, `-` and `_`. The file is then brought up to date before each line is read, and
when the game ends. Another file's name gets `NAME already exists.`, and a bad name or a failed write
gets `Can't save to NAME.` Either way play goes on, and the game keeps the file it had.

When a game with a human player ends, and it has no file or its file is behind, the result is
followed by `Type save NAME to keep this game, or quit:`. Any other line, or a save that fails, gets
that prompt again. The program exits once the game is saved, at `quit`, or at the end of the input.

If something else changes the game's file while you play, such as an editor or a second game, that
file is left alone. You're told `Can't save to NAME.` until you give the game a new one.

A FILE that goes through a symbolic link leading out of the current folder is refused, with exit 1.
Give the file's real path instead.

**Resuming.** `--resume FILE` goes on from the record's end, and undo reaches the start of the turn
in progress. FILE stays the game's file, unless `--save` names a new one. Players that you name take
over the pods, even in mid-turn, and are recorded from then on. `--round N`, from 1 to 8, goes on
from the start of that round instead. FILE is then left untouched, and the game has no file until
you give it one.

    tmp/main --resume Monday.txt --round 2 --save retry.txt human human

**Replaying.** `--replay FILE` prints what someone watching would see, with a board for each round,
and moves without reasons. It reads no input, and writes no file.

**Editing a record.** Letter case, blank lines and extra white space are ignored, and any allowed
move stands, with no warning. The whole record is refused for a malformed line, a pod out of turn, a
move that isn't allowed, an unfinished turn that isn't last, or a turn after the game's end. Standard
error says why, with the first such line's number.

| Exit | For |
|-|-|
| 1 | a record that's refused or can't be read, a round that it doesn't reach, the wrong number of players for it, or a `--save` file that exists or can't be written |
| 2 | `--seed` with `--resume`, `--round` without it or out of range, `--replay` with any other argument, or any other wrong option |

## What's proved
Stet's prover has shown that these hold on any map, for people and the computer alike.

**Water and fish**
- Two squares share a pool exactly when water connects them, at every level.
- Each fish is always in just one place: on its square, in one pod's catch, or got away from a tie.
  Nothing, not even undo, puts a fish back or takes one from a pod.
- A drop awards every cut-off pool that has fish and a dolphin, once, to its largest pods by the
  rule above. It touches no other fish.
- A drop strands exactly the dolphins that it leaves with no way to the river over water or mud.

**Moves and turns**
- A move is allowed exactly when the game isn't over, the dolphin belongs to the pod whose turn it
  is and hasn't moved in this turn, fewer than three moves have been made, and the square is empty
  and within four steps over water and mud. It moves that dolphin, and no other.
- Two dolphins never share a square. Each pod always has five, counting the stranded ones.
- The pods take turns in order, and the water falls by one when all have had a turn. The next pod
  then starts a fresh round on the same map.
- Undo takes back exactly the last move of this turn, and does nothing if there's none.
- A pod's score is its fish, less 3 for each stranded dolphin. The winners are exactly the pods with
  the highest score, and there's always at least one. The line that names a sole winner names the
  right one.

**A turn on one line**
- A line is allowed exactly when the game isn't over, it names no other pod, and each move is allowed
  after those before it. Otherwise it's refused for its first fault, in the order above.
- A line that's refused, or isn't understood, changes nothing in the game, or in the list of turns
  that its record is written from.
- A line that's played makes its moves just as they'd be made one at a time, and ends the turn only
  if it has `done`. They're added to the turn's earlier moves, and undo treats them the same.

**Warnings**

These are about what you type, since the computer and a record get no warnings.
- An allowed move is held back exactly when it would leave that dolphin in danger.
- `done` is held back exactly when a dolphin that you haven't moved is in danger, or your next turn
  couldn't get out those that aren't in danger now, but would be then. That's when there are more
  than three, or there are one to three and your own are in the way: with only your safe dolphins on
  the map, no allowed moves could leave them all on safe squares.
- An allowed line is held back, whole, exactly when one of its actions would be, one at a time.
- Any other allowed action is carried out at once.
- While a question waits, no line but `yes` or `y` makes a move or ends a turn. Another action, or a
  line that's blank or isn't understood, changes nothing, and the question still waits.
- What's held back is carried out only on a yes, and only if the reply just before it had all its
  warnings and the question. The yes does just what you were warned of.
- If you end your turn and aren't warned of too many, at most three of your dolphins can be under
  "Move now" in the next round, whatever the rivals do.
- If you end your turn with neither warning about the next, then allowed moves in that turn can leave
  all your dolphins that are safe now on safe squares, so long as no rival is then on a safe square
  within one move of them.
- Each dolphin in danger of the pod to move is on just one of the board's two lines about them. It's
  under "Move now" exactly when an allowed move would take it to a safe square.
- In your turn, your pod does only what you type, and no line is read in the computer's turn.
- Your turn is passed over only if you haven't moved in it, and either you have no dolphins, or it's
  the last round and every pod's dolphins are safe. That never skips a warning.

**Records and files**
- No record gets a move past the rules. A recorded turn is played only in its pod's turn, before the
  game's end, and only if each move is allowed. Its moves then stand as written, and a move is never
  refused if the rules allow it.
- When a turn ends, it's added to the game's list of turns, without any moves that were undone. It
  never changes afterward.
- The program writes in just two ways: it makes a file whose name is free, or it replaces the game's
  file, having found it missing or holding what this game read or wrote there. Each write is the whole
  text of a record.
- If the game has a file, then before each line is read, and at the end, either that file is up to
  date or the program knows that it couldn't save.
- Once you're asked to save a finished game, the program only ends normally when the game is saved,
  at `quit`, or at the end of the input.
- A replay reads no input and writes no file.

The proofs don't say that the program never panics, that it always finishes, or that it doesn't stop
before the last drop. Nor do they promise that you'll keep every dolphin that only ever moved to safe
squares. Rivals may fill the squares that one needs, and your own are judged together only one turn
ahead.

Three things are checked as the program runs, and it panics if one fails: that the river has room for
all the dolphins at the start, that each move the computer has chosen is allowed, and that a record
that was accepted can be played again.

## What's only tested
These jobs have tests, but no proofs.
- **Reading what you type.** The proofs take a command as it was understood. Only `yes` is proved
  down to its letters, once Stet's library has split the line into words. Tests cover the other
  commands, a turn on one line, white space, the names of squares and pods, and the options.
- **What's printed.** The proofs show that a waiting question's warnings are printed. Tests cover
  their order, the wording of the one about being too far in, and that the lines about dolphins in
  danger and about the winner are printed. They also cover the maps, the tree of splits, lists of
  squares, the words for awards, and the reason that's given for refusing a move.
- **Making room.** The search for your dolphins' way out ignores those that are already in danger.
  That moving one of those could never make room is only tested.
- **Records.** Tests show that a record holds the whole game, with the turn in progress, that a faulty
  one is refused whole, and that a resumed game goes on as if it had never stopped.
- **Saving.** Tests cover which file is the game's, the rule for its name, the answers to `save`, and
  when you're asked to save a finished game. They show that saves succeed, that you're told when one
  doesn't, and that `--round` leaves its FILE untouched. That a file is replaced all at once is up to
  Stet's library. A kill may leave its hidden temporary file behind, and another program's write in
  the instant before a save can be lost.
- **The maps and the computer.** Tests cover the maps that are generated, how well the computer plays,
  and that the reasons that it gives for its moves and hints are true.

Besides examples, the tests compare whole games of random typing with a plain model of the rules,
with people and the computer in every mix of seats, until every kind of warning has come up. Each
random turn on one line has to do just what its actions do one at a time. Other games are written
down and resumed before every line, and random records are compared with the model too. Saving is
simulated with kills, power cuts, a failing disk and two games on one file. Two scripts run the built
program on real pipes and a real disk.

To run the proofs and the tests, use `stet prove --thorough` and `stet test --thorough --scripts`.
