# Dolphins in the Falling Flood

A majority game for the terminal. Two to four pods of river dolphins hunt in a flooded forest, where
one great lake divides into pools as the water drops. Be the largest pod in a pool when it's cut
off, and then get out while you can. People and the computer can play in any mix.

    stet build                            # writes tmp/main
    tmp/main                              # you against the computer, on a new map
    tmp/main --seed 3                     # the same map each time
    tmp/main human human computer         # name who plays each pod
    tmp/main computer computer            # watch a game

## Rules
- Squares have heights from 0 (the river) to 9. The water starts at 8, and covers all ground that's
  no higher than it. Squares connect along their sides, and not at corners.
- Each pod has five dolphins. In a turn it moves up to three of them, each up to four steps over
  water and mud. Dolphins can pass each other, but can't share a square.
- When every pod has had a turn, the water falls by one, and the next pod starts the new round.
  Ground that a drop uncovers is **mud** for one round, and then dry land.
- After each drop, the largest pod in each pool that's cut off from the river takes all its fish.
  **Tied pods get equal shares, rounded down, and the rest get away.**
- Then there's one turn to slip out over the mud. A dolphin that's on mud, or in a pool that's
  already cut off, is **stranded** when the water falls again, and leaves the game.
- A fish scores 1, and a stranded dolphin costs 3. The highest score wins when the water reaches 0.

## Playing
This is part of map 3. The left map has the heights, with `*` for fish and a letter for each
dolphin. The right one is the water after the next drop: `~` still reaches the river, `o` is cut
off, and a digit counts fish. `.` is mud, and `#` is dry land.

        a  b  c  d  e  f  g      a b c d e f g
     6  ~ R~  7  ~  ~ S~  3   6  ~R~ ~ ~ ~S~ ~
     7  8  ~ S~ R~  #  ~ R~   7  . ~S~R~ # ~R~
     8  5  8  7  8  7  #  7   8  o . ~ . o # ~
     9  4* #  #  6* 6  7  8   9  7 # # 8 o o .

As Rose, type `b6 a9` and then `done` to go for those seven fish. Next turn, `a9 b7` gets out again.

| Type | To |
|-|-|
| `b6 a9` | swim from b6 to a9 |
| `b6` | list where that dolphin can swim |
| `done`, `undo` | end your turn, or take back a move |
| `map`, `map 3` | see the map, or look ahead to level 3 |
| `tree` | see the tree of future splits |
| `hint` | ask what the computer would do |
| `help`, `rules`, `quit` | |

If the next drop would strand a dolphin that you move or leave behind, you're warned, and asked for
`yes` or `no`. A terminal gets the maps in color, unless NO_COLOR is set.

The computer reads each coming contest off the tree of splits. It searches combinations of moves,
and weighs the fish, its rivals' replies, and the cost of getting out.

## What's proved
- Two squares share a pool exactly when water connects them, on any map and at every level.
- Each fish is always in just one place: the water, one pod's catch, or got away from a tie.
- A drop awards every cut-off pool that has fish and a dolphin, once, to its largest pods by the
  rule above. It touches no other fish.
- A drop strands exactly the dolphins that it leaves with no way to the river over water or mud.
- Asking for a move that the next drop would strand changes nothing, and gets a warning or a
  refusal. So does ending a turn with such a dolphin unmoved. Agreeing does nothing unless the reply
  just before it was a warning.
- A move takes one dolphin of the pod whose turn it is to an empty square, and a turn has at most
  three moves.

## What's only tested
Whole games of random typing are compared with a plain model of the rules. That covers how far a
dolphin can swim, that it moves once in a turn, that legal moves are accepted, the order of turns,
the scores, and that warnings are printed. Other tests cover undo, the warning about a dolphin that
would be too far in to get out, the maps that are generated, the tree of splits, the display and the
computer's play. The computer's moves are checked as it makes them, by the same rules as yours.
