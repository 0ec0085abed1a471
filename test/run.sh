#!/bin/sh
# Plays whole shifts through the built program, $PROGRAM.
set -eu

has() { grep -q -- "$2" "$1" || { echo "expected '$2' in $1"; exit 1; }; }

# The same seed and moves give the same shift, and it fits in 80 columns.
for _ in $(seq 40); do printf 'u\no\n\n\nd\nd\nod\n\n'; done > moves
for seed in 1 2 3 -9223372036854775808 9223372036854775807; do
  "$PROGRAM" --seed="$seed" < moves > first
  "$PROGRAM" --seed="$seed" < moves > second
  cmp first second
  has first '^The shift is over'
  if grep '|' first | grep '.\{81\}'; then echo "the shafts are too wide"; exit 1; fi
done

# A huge line, and one that isn't text, are only wrong commands.
{ head -c 20000000 /dev/zero | tr '\0' x; printf '\n\377\376\nu\r\n'; } | "$PROGRAM" --seed 1 > odd
test "$(grep -c "^That isn't a command" odd)" = 2
has odd '^Turn 2 of 60'

# A huge name is only a wrong one, and the promise after it is made and kept.
{ printf 'p '; head -c 20000000 /dev/zero | tr '\0' x; printf '\np IDA\r\n\n\n'; } | "$PROGRAM" --seed 1 > named
has named '^Nobody of that name is waiting'
has named '^Promise to Ida kept, for $2'

# A huge number is only a wrong command, and a floor is a floor however much space is around it.
huge() { head -c 20000000 /dev/zero | tr '\0' "$1"; }
{ huge 8; echo; huge ' '; printf '8 \r\n'; } | "$PROGRAM" --seed 1 > trip
test "$(grep -c "^That isn't a command" trip)" = 1
has trip '^Turn 5 of 60'
