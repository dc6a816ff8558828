#!/bin/sh
# Saves, resumes and replays with the built program, $PROGRAM, on a real disk. It runs in an empty
# folder.
set -eu
mkdir here elsewhere
cd here

# A game that's killed at its prompt has lost nothing, though its file is in another folder.
mkfifo typed shown
"$PROGRAM" --seed 3 --save ../elsewhere/game < typed > shown &
game=$!
exec 3> typed 4< shown
echo 'b6 a9' >&3
grep -q '^Rose, 2 moves left' <&4
kill -KILL "$game"
wait "$game" 2> /dev/null || true
exec 3>&- 4<&-
printf 'map 3\nplayers human computer\nRose: b6 a9\n' > expected
cmp expected ../elsewhere/game

# A record can come from a pipe, which then can't be saved to.
timeout 60 sh -c 'cat expected > typed' &
timeout 60 "$PROGRAM" --resume typed < /dev/null > piped
wait
grep -qx "Can't save to typed." piped

# The longest record: the largest table, on the largest seed.
timeout 60 "$PROGRAM" --seed 18446744073709551615 --save whole computer computer computer computer \
  > watched
[ "$(wc -l < whole)" -eq 34 ]
timeout 60 "$PROGRAM" --replay whole > replayed
sed -E 's/^(.* swims \w+ to \w+).*/\1./' watched | cmp - replayed
timeout 60 "$PROGRAM" --resume whole --round 5 --save again > /dev/null
cmp whole again

# Millions of blank lines are ignored and counted, and a huge line is only malformed.
{ cat whole; head -c 5000000 /dev/zero | tr '\0' '\n'; } > padded
timeout 60 "$PROGRAM" --replay padded | cmp - replayed
head -c 20000000 /dev/zero | tr '\0' x >> padded
status=0
timeout 60 "$PROGRAM" --resume padded > printed 2> complaint || status=$?
[ "$status" = 1 ]
[ ! -s printed ]
grep -q 'line 5000035: ' complaint
