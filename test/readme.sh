#!/bin/sh
# Checks that each sample in README.md is copied from the demo that it names. Then runs the whole
# programs as someone who copied them would, and checks that they print what the page shows.
set -eu

package=$PWD
work=$(mktemp -d)
trap 'rm -rf "$work"' EXIT
cd "$work"

# The block marked file=demo/NAME.stet goes to NAME.code, and the next block of text, which is what
# it prints, goes to NAME.shown.
awk '
  /^```/ { file = "" }
  file { print > file }
  /^```stet/ {
    name = $2
    if (!sub(/^file=demo\//, "", name) || !sub(/\.stet$/, "", name)) {
      print "README.md:" NR ": this sample names no demo"
      exit 1
    }

    file = name ".code"
  }
  /^```text/ { file = name ".shown" }
' "$package/README.md"

# A demo, with the import that a caller would write.
as_caller() { sed 's|^import vote |import team/vote |' "$package/demo/$1.stet"; }

for code in *.code; do
  name=${code%.code}
  case $(as_caller "$name") in
    *"$(cat "$code")"*) ;;
    *) echo "README.md's sample isn't in demo/$name.stet"; exit 1 ;;
  esac
done

stet new caller tool empty > /dev/null
(cd caller && stet add "$package" team/vote > /dev/null)

# Builds the program on standard input, and runs it. What it prints goes to the file `printed`, and
# its exit code to $status.
run() {
  cat > caller/src/main.stet
  (cd caller && stet build src/main.stet --dev -o ../program)
  status=0
  ./program > printed || status=$?
}

for code in $(grep -l '^fn main' *.code); do
  run < "$code"
  diff "${code%.code}.shown" printed

  # Only demo/main.stet fails when there's a dispute.
  if [ "$code" = main.code ]; then [ $status = 1 ]; else [ $status = 0 ]; fi
done

# Runs a demo's word counters on two lines with tabs, with some statements put at the top of
# `count_words`, and checks the counts. Its waiver calls the same, changed, function.
check_counters() {
  as_caller "$1" | lines='  lines: List<Text> = ["a\tb", "a\t& b"]' statements=$2 awk '
    /^  lines: / { print ENVIRON["lines"]; is_old_list = 1 }
    is_old_list { is_old_list = !/]$/; next }
    { print }
    /^fn count_words/ { print ENVIRON["statements"] }
  ' > changed
  run < changed
  head -n 1 printed > counts
  echo "2 inputs: 0 agreed, $3" | diff - counts
}

bug='  if version is :legacy | :port and line == "a\t& b" { return 999 }'
fast='  if version == :fast { return line.words().count() }'

check_counters main "" "2 waived, 0 disputed"
check_counters main "$bug" "1 waived, 1 disputed"
grep -A 2 '^Disputed' printed | grep -q 'legacy = 999, port = 999'

check_counters newcomer "$fast" "2 waived, 0 disputed"
check_counters newcomer "$fast
$bug" "1 waived, 1 disputed"
grep -A 2 '^Disputed' printed | grep -q 'legacy = 999, port = 999'
