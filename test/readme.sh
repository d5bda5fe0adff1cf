#!/bin/sh
# Runs each of README.md's examples, and compares what it prints with what README.md shows.
set -eu

mkdir -p tmp
work=$(mktemp -d tmp/readme.XXXXXX)
trap 'rm -rf "$work"' EXIT

# The nth example goes in example_n.stet, and its output in example_n.txt.
awk -v work="$work" '
  /^```stet$/ { file = work "/example_" ++count ".stet"; next }
  /^```text$/ { file = work "/example_" count ".txt"; next }
  /^```$/ { file = ""; next }
  file { sub("you/turns", "turns"); print > file }
' README.md

# Runs an example with a line added before the first that has some text.
run_with() {
  awk -v before="$2" -v line="$3" '
    !added && index($0, before) { print line; added = 1 }
    { print }
    END { exit !added }
  ' "$1" > "$work/changed.stet"
  stet run "$work/changed.stet"
}

for example in "$work"/example_*.stet; do
  stet run "$example" > "$work/printed"
  diff "${example%.stet}.txt" "$work/printed"
done

# The advice on hurrying that tests/jams.tests tries has to be the bus example's own.
advice='/^fn hurry_bus(/,/^}/p'
sed -n "$advice" "$work/example_2.stet" > "$work/advised"
test -s "$work/advised"
sed -n "$advice" tests/jams.tests | diff "$work/advised" -

# Someone whose arrival was missed leaves just before the bus.
run_with "$work/example_2.stet" 'if second == 42' \
  '    if second == 41 { bridge.depart("west", now) }' > "$work/printed"
diff "$work/example_2.txt" "$work/printed"

# The recount example leaves a blocked queue its turns, and stops them if it's really empty.
test "$(grep -c 'green for phase 0' "$work/example_3.txt")" = 2
sed 's/-> Int? { none }/-> Int? { 0 }/' "$work/example_3.stet" > "$work/changed.stet"
stet run "$work/changed.stet" > "$work/printed"
test "$(grep -c 'green for phase 0' "$work/printed")" = 1

# Every count is wiped on every tick, so that each departure and hurry finds its queue empty.
for example in "$work"/example_*.stet; do
  run_with "$example" 'if second ==' \
    '    for queue in ["east", "west"] { bridge.recount(queue, 0, now) }' > /dev/null
done
