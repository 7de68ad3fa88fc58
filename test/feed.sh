#!/bin/sh
# Gives feed its longest searches, in the built program.
set -e

# With a raid on every square in reach, no number is enough, so it tries all of the free ants.
{
  echo 'shelter 0'
  for column in A B C D E F G H I J K L M N O P Q R S T U V W X; do
    for row in $(seq 16); do echo "raid $column$row 6"; done
  done
  printf 'feed S11\ngo\n'
} | "$PROGRAM" --seed 1 > crowded

test "$(grep -c 'enough daylight for that raid' crowded)" = 20
grep -q '^1,060 ants will raid S11' crowded
grep -q '^The brood will still be 263 food short' crowded
grep -q 'The brood got 137 of the 400 it needed' crowded

# For a whole season, the orders are tried and then given. Both print the same lines.
for day in $(seq 36); do
  set -- M9 K11 N8 P5 N2 L6
  shift $((day / 2 % 6))
  orders="move $1; feed $1; feed N4"
  printf 'try %s\n%s\ngo\n' "$orders" "$(echo "$orders" | tr ';' '\n')"
done | "$PROGRAM" --seed 1 > season

awk -v RS= '/^--- Just trying/' season | grep -v -e '^---' -e '^That would bring' > tried
sed -n '/^--- Day 1 of/,$p' season | awk -v RS= '!/^--- (Just trying|Day|The season)/' \
  | grep -v '^---' > played
cmp tried played

test "$(grep -c '^Food brought home' played)" = 36
fed=$(grep -c '^The brood will be fed tonight' played)
test "$(grep -c 'The brood ate its fill' played)" = "$fed"
