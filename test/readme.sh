#!/bin/sh
# Runs README.md's programs as someone who copied them would, and checks what they print.
set -eu

package=$PWD
work=$(mktemp -d)
trap 'rm -rf "$work"' EXIT
cd "$work"

# A program is a block that imports the package, and the next block of text is what it prints.
awk '
  /^```/ { file = "" }
  /^import team\/vote/ { file = "example" (++count) ".code" }
  file { print > file }
  /^```text/ { file = "example" count ".shown" }
' "$package/README.md"

stet new caller tool empty > /dev/null
(cd caller && stet add "$package" team/vote > /dev/null)

# Builds the program on standard input, and runs it. What it prints goes to the file `printed`, and
# its exit code to $status.
run() {
  cat > caller/src/main.stet
  (cd caller && stet build src/main.stet --dev -o ../program)
  status=0
  ./program > printed || status=$?
}

for code in example*.code; do
  run < "$code"
  diff "${code%.code}.shown" printed

  # Only the first one fails when there's a dispute.
  if [ "$code" = example1.code ]; then [ $status = 1 ]; else [ $status = 0 ]; fi
done

# Runs an example's word counters on two lines with tabs, with some statements put at the top of
# `count_words`, and checks the counts. Its waiver calls the same, changed, function.
check_counters() {
  lines='  lines: List<Text> = ["a\tb", "a\t& b"]' statements=$2 awk '
    { print (/^  lines: / ? ENVIRON["lines"] : $0) }
    /^fn count_words/ { print ENVIRON["statements"] }
  ' "$1" > changed
  run < changed
  head -n 1 printed > counts
  echo "2 inputs: 0 agreed, $3" | diff - counts
}

bug='  if version is :legacy | :port and line == "a\t& b" { return 999 }'
fast='  if version == :fast { return line.words().count() }'

check_counters example1.code "" "2 waived, 0 disputed"
check_counters example1.code "$bug" "1 waived, 1 disputed"
grep -A 2 '^Disputed' printed | grep -q 'legacy = 999, port = 999'

check_counters example2.code "$fast" "2 waived, 0 disputed"
check_counters example2.code "$fast
$bug" "1 waived, 1 disputed"
grep -A 2 '^Disputed' printed | grep -q 'legacy = 999, port = 999'
