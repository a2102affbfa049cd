#!/bin/sh
# Runs the built program, $PROGRAM, on the examples and on the largest party. It starts in an empty
# folder.
set -eu
project=$(dirname "$0")/..

fail() { echo "$1"; exit 1; }

for pricing in by_piece by_weight; do
  "$PROGRAM" "$project/examples/$pricing.json" "$project/examples/family.json" > out
  diff "$project/test/expected/$pricing.txt" out
done

"$PROGRAM" "$project/examples/special_items.json" "$project/examples/ski_trip.json" > out
diff "$project/test/expected/ski_trip.txt" out

# Writes party.json. It has a traveler on each of the fares $1, and a bag for each of the weights $2.
# The bags are tagged B1, B2 and so on, and weighed in that order, or in reverse if $3 is -r.
write_party() {
  travelers=$(printf '%s\n' $1 |
    awk '{ print "{\"name\": \"T" NR "\", \"fare\": \"" $1 "\"}" }' | paste -sd,)
  bags=$(printf '%s\n' $2 | cat -n | sort -n ${3-} |
    awk '{ print "{\"tag\": \"B" $1 "\", \"kg\": " $2 ", \"size_cm\": 150}" }' | paste -sd,)
  echo "{\"travelers\": [$travelers], \"bags\": [$bags]}" > party.json
}

# Prints the word $2, $1 times.
repeated() { seq "$1" | sed "s/.*/$2/"; }

# Writes a party of 99 travelers on the fare $1, with 300 bags that weigh $2 kg each.
largest_party() { write_party "$(repeated 99 "$1")" "$(repeated 300 "$2")"; }

expect_total() {
  "$PROGRAM" "$1" party.json > out
  [ "$(wc -l < out)" = 302 ] || fail "$1: expected a line for each bag"
  total=$(awk '$1 == "Total" { print $2 }' out)
  [ "$total" = "$2" ] || fail "$1: expected a total of $2, but got $total"
}

# 99 bags are free, and the rest cost 99 * 60 + 99 * 90 + 3 * 150.
largest_party economy 20
expect_total "$project/examples/by_piece.json" 15300.00

# The pool holds 99 * 23 kg of the 6,000, which leaves 3,723 kg at 12.50.
expect_total "$project/examples/by_weight.json" 46537.50

# These don't pool. Each fills 15 kg, which leaves 4,515 kg.
largest_party saver 20
expect_total "$project/examples/by_weight.json" 56437.50

# Stopped at once, the search still gives each of them a bag, and so meets the floor.
"$PROGRAM" "$project/examples/by_weight.json" party.json --max-steps 0 > out
tail -n 1 out | grep -q '^Total  *56437.50$' || fail "no steps: expected a total of 56437.50"

# With the largest tolerance each bag is priced at 18 kg, which leaves 3,915 kg.
sed 's/"pricing"/"tolerance_kg": 2, &/' "$project/examples/by_weight.json" > lenient
"$PROGRAM" lenient party.json > out
[ "$(grep -c '^B[0-9]*  *20.0 ' out)" = 300 ] || fail "tolerance: expected 300 readings of 20.0"
grep -q '^Total  *48937.50$' out || fail "tolerance: expected a total of 48937.50"
[ "$(tail -n 1 out)" = "Prices allow 2.0 kg a bag for the scale." ] ||
  fail "tolerance: expected its line, and no warning"

# The highest price and the heaviest bags that a tariff can have don't overflow.
largest_party light 1000
sed 's/"max_kg": 32/"max_kg": 1000/; s/12.50/1000000000/' "$project/examples/by_weight.json" > dear
expect_total dear 300000000000000.00

if [ -w /dev/full ]; then
  code=0
  "$PROGRAM" dear party.json > /dev/full 2> err || code=$?
  [ "$code" = 3 ] || fail "a lost receipt: expected exit code 3, but got $code"
fi

# Makes each of that party's bags an item of its own kind, and writes the tariff $1 with those kinds,
# each at the fee $2.
each_its_own_kind() {
  sed 's/"tag": "\(B[0-9]*\)"/&, "kind": "\1"/g' party.json > named && mv named party.json
  kinds=$(seq -s, -f "\"B%g\": {\"fee\": $2}" 300)
  sed "s/\"pricing\"/\"special_items\": {$kinds}, &/" "$1" > kinds
}

# There are too many choices to try, so the receipt ends with the warning.
expect_warned_total() {
  "$PROGRAM" kinds party.json > out
  [ "$(wc -l < out)" = 303 ] || fail "300 kinds: expected a line for each bag, and the warning"
  grep -q "^Total  *$1$" out || fail "300 kinds: expected a total of $1"
}

each_its_own_kind dear 1000000000
expect_warned_total 300000000000.00

# 99 bags are free, 99 are first extra pieces at 60, and 102 pay the flat fee.
largest_party economy 20
each_its_own_kind "$project/examples/by_piece.json" 70
expect_warned_total 13080.00

# Each traveler takes one bag, with 5 kg over at 12.50, and 201 pay the flat fee.
largest_party saver 20
each_its_own_kind "$project/examples/by_weight.json" 70
expect_warned_total 20257.50

# Four travelers who don't pool, on fares that their 18 bags nearly fill.
sed 's/"fares": {.*}/"fares": { "1": [98], "2": [123], "3": [128], "4": [159] }/
  s/"pooling_fares": \[.*\]/"pooling_fares": []/' "$project/examples/by_weight.json" > tight
weights="24.0 25.2 25.3 25.6 25.9 26.6 26.7 27.3 27.3 28.2 28.3 29.3 29.8 29.9 30.0 30.4 30.8 31.1"

# The default limit stops this search. Pooling would cost nothing, so that's the floor.
write_party "1 2 3 4" "$weights"
"$PROGRAM" tight party.json > stopped
[ "$(grep -c '^B[0-9].* T[1-4] ' stopped)" = 18 ] || fail "stopped: expected 18 charges"
awk '$1 == "Total" { total = $2 } END { exit total < 50 }' stopped || fail "stopped: below 50.00"
[ "$(tail -n 1 stopped)" = "This may not be the cheapest price. None is below 0.00 EUR." ] ||
  fail "stopped: expected the warning"

write_party "1 2 3 4" "$weights" -r
"$PROGRAM" tight party.json > out
diff stopped out

"$PROGRAM" tight party.json --max-steps 100000000 > out
tail -n 1 out | grep -q '^Total  *50.00$' || fail "finished: expected 50.00 and no warning"

# A group of 16 who don't pool, whose cheapest price takes ten times the default limit to show.
sed 's/"pooling_fares": \[.*\]/"pooling_fares": []/' "$project/examples/by_weight.json" > unpooled
write_party "$(repeated 10 economy; repeated 3 business; repeated 3 saver)" \
  "22.8 22.4 22.2 21.4 21.3 20.9 20.8 19.9 19.3 18.7 17.3 16.7 16.6 16.6 15.7 15.7 15.3 13.6 12.5
  12.5 12.4 12.3 11.9 11.5 11.4 11.0 10.6 10.6 9.5"
"$PROGRAM" unpooled party.json --max-steps 100000000 > out
tail -n 1 out | grep -q '^Total  *50.00$' || fail "group of 16: expected 50.00 and no warning"
