#!/bin/sh
# Plays a whole season through the built program, beginning with a raid on every square in reach.
set -e

every_square() {
  for column in A B C D E F G H I J K L M N O P Q R S T U V W X; do
    for row in $(seq 16); do echo "$1 $column$row $2"; done
  done
}

{
  printf 'help\nrules\n\377\376\n'
  every_square raid 18
  every_square bridge 1
  every_square ramp 1
  every_square wall 1
  printf 'jobs\nmap\nscout\nmove\n'
  for _ in $(seq 36); do printf 'go\nscent\nraid M9\n'; done
} > orders

"$PROGRAM" --seed 1 < orders > first
"$PROGRAM" --seed 1 < orders > second
cmp first second

test "$(grep -c '^--- Evening' first)" = 36
test "$(grep -c 'comes apart' first)" -gt 50
grep -q '^--- The season ends' first

# Every line fits a terminal, and is plain text.
test "$(awk 'length > 79' first | wc -l)" -eq 0
test "$(LC_ALL=C tr -d ' -~\n' < first | wc -c)" -eq 0
