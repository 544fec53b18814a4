#!/bin/sh
# Runs README.md's programs as someone who copied them would, and checks what they print.
set -eu

package=$PWD
work=$(mktemp -d)
trap 'rm -rf "$work"' EXIT
cd "$work"

# A program is a block that imports the package, and the next block of text is what it prints.
awk '
  /^```/ { file = "" }
  /^import team\/vote/ { file = "example" (++count) ".code" }
  file { print > file }
  /^```text/ { file = "example" count ".shown" }
' "$package/README.md"

stet new caller tool empty > /dev/null
(cd caller && stet add "$package" team/vote > /dev/null)

# Builds the program on standard input, and runs it. What it prints goes to the file `printed`, and
# its exit code to $status.
run() {
  cat > caller/src/main.stet
  (cd caller && stet build src/main.stet --dev -o ../program)
  status=0
  ./program > printed || status=$?
}

for code in example*.code; do
  run < "$code"
  diff "${code%.code}.shown" printed

  # Only the first one fails when there's a dispute.
  if [ "$code" = example1.code ]; then [ $status = 1 ]; else [ $status = 0 ]; fi
done
