#!/bin/sh
# Plays the built program, $PROGRAM, through real pipes. It runs in an empty folder.
set -eu

# A player that follows the hints can finish a game. It types only after it has read a whole
# prompt, so this also shows that prompts aren't left in a buffer.
mkfifo typed
{ timeout 60 "$PROGRAM" --seed 5 < typed; echo "exit $?"; } | {
  exec 3> typed
  next=hint
  while IFS= read -r line; do
    echo "$line" >> game
    case $line in
      "Hint: end your turn.") next=done ;;
      Hint:*) [ "$next" != hint ] || next=$(echo "$line" | sed -E 's/.* swims (\w+) to (\w+).*/\1 \2/') ;;
      *"(yes or no)") echo yes >&3 ;;
      "Type save NAME"*) echo 'save kept' >&3 ;;
      *" left. Type "*) echo "$next" >&3; next=hint ;;
    esac
  done
}
grep -q '^Rose swims' game
grep -q 'Rose takes [0-9]* fish' game
grep -Eq '(wins|share the win)\.$' game
grep -qx 'exit 0' game
[ "$(grep -c 'done$' kept)" = 16 ]

# The largest table, on the largest seed.
timeout 60 "$PROGRAM" --seed 18446744073709551615 computer computer computer computer > watched
grep -Eq '(wins|share the win)\.$' watched

# A huge line and bytes that aren't text are only mistakes.
{ head -c 20000000 /dev/zero | tr '\0' x; printf '\n\377\376 a1\nquit\n'; } | "$PROGRAM" > noise
[ "$(grep -c "I don't understand" noise)" = 2 ]

# So are millions of moves on one line, and none of them is played.
{ yes 'b6 a9,' | head -n 3000000 | tr -d '\n'; printf 'done\nb6 a9, d7 a8\n'; } |
  timeout 60 "$PROGRAM" --seed 3 > long
grep -qx "That's more than 3 moves in a turn." long
[ "$(grep -c '^Rose swims' long)" = 2 ]
