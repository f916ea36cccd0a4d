#!/bin/sh
# Plans a far larger satellite than a student team would build: four wings of ten panels, each
# folded like an accordion.
set -eu

size='"width": 96, "length": 290, "thickness": 2, "stowed": 0'

wing() {
  printf '{"name": "%s 1", "face": "%s", "edge": "+z", %s, "open": 90}' "$1" "$1" "$size"
  for n in 2 3 4 5 6 7 8 9 10; do
    if [ $((n % 2)) = 0 ]; then face=front; else face=back; fi
    printf ', {"name": "%s %s", "parent": "%s %s", "face": "%s", "edge": "tip", %s, "open": 180}' \
      "$1" "$n" "$1" $((n - 1)) "$face" "$size"
  done
}

cat > large.json <<END
{"motors": 4, "body": [100, 100, 300], "panels": [$(wing +x), $(wing -x), $(wing +y), $(wing -y)]}
END

"$PROGRAM" large.json large.svg > out
grep -F 'Clear: it opens in 60.00 s with 4 motors.' out
grep -F 'Nothing overlaps at any of 180,001 steps' out
grep -qF '>100%<' large.svg

# With ten motors, a whole wing's hinges are each somewhere in a range at once. Every start is still
# settled, and it takes just a ninth longer than the 24 s at the stated speeds.
"$PROGRAM" large.json large.svg --tolerance 10 --motors 10 > out
grep -F 'Clear: it opens in at most 26.6667 s with 10 motors.' out

# A tick is about 233.3 samples long, so most hinges start between two samples.
sed 's/"motors"/"degrees_per_second": 33.3333, &/' large.json > uneven.json
"$PROGRAM" uneven.json large.svg --tolerance 10 --timer 0.07 > out
tail -n 1 out | grep -F 'Every start is on a tick of the 0.07 s timer.'

# The fastest hinges and the slowest timer make 780 million samples, nearly all of them at rest.
sed 's/"motors"/"degrees_per_second": 100000, &/' large.json > quick.json
"$PROGRAM" quick.json large.svg --motors 1 --timer 10 > out
grep -F 'Clear: it opens in 390.0018 s with 1 motor.' out

# The largest parts that are allowed, side by side, so that each slides along its neighbors. Looking
# between the samples mustn't take these a tenth of a millimeter at a time, or make the step finer.
slab() {
  printf '{"name": "slab %s", "face": "+x", "edge": "+z", "shift": %s, ' "$1" $((($1 - 20) * 2000))
  printf '"width": 2000, "length": 100000, "thickness": 4000, "stowed": 0, "open": 180}'
}

slabs=$(slab 1)
for n in $(seq 2 40); do slabs="$slabs, $(slab "$n")"; done
echo "{\"motors\": 1, \"body\": [100000, 100000, 100000], \"panels\": [$slabs]}" > slabs.json

"$PROGRAM" slabs.json slabs.svg > out
tail -n 1 out | grep -F 'Nothing overlaps at any of 7,201 steps, 1° apart.'

"$PROGRAM" slabs.json slabs.svg --tolerance 50 --motors 40 > out
grep -F 'Clear: it opens in at most 12.00 s with 40 motors.' out
