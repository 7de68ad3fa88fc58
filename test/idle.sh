#!/bin/sh
# Gives release idle a job on every square in reach, in the built program.
set -e

every_square() {
  for column in A B C D E F G H I J K L M N O P Q R S T U V W X; do
    for row in $(seq 16); do echo "$1 $column$row $2"; done
  done
}

{
  echo 'shelter 0'
  every_square bridge 1
  every_square ramp 1
  every_square wall 1
  printf 'bridge H9\nbridge H8\nramp K8\nramp X2\n'
  every_square raid 32
} > orders

{ cat orders; echo go; } | "$PROGRAM" --seed 1 > kept
{ cat orders; printf 'release idle\nrelease idle\ngo\n'; } | "$PROGRAM" --seed 1 > released

test "$(grep -cE '^The (bridge|ramp) .* has 1 ant' released)" = 76  # Four were then built in full.
test "$(grep -c 'comes apart, and 1 ant walks home' released)" = 72
test "$(grep 'ants walk home' released)" = 'The ramp at X2 comes apart, and 100 ants walk home.'
test "$(grep -c '^The wall .* comes apart' released)" = 0
test "$(grep -c '^No bridge or ramp is idle' released)" = 1

# The evening is the same as with every crew still out.
for game in kept released; do awk -v RS= '/^--- Evening/' "$game" > "$game.evening"; done
test "$(wc -l < kept.evening)" -gt 200
cmp kept.evening released.evening
