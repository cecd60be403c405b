#!/bin/sh
# Runs the built program, $PROGRAM, on a million symbols and a branch with 100,000 commits.
set -eu

echo '{"sender": "ci@fw.test", "sections":
  {".text": {"budget": 1000, "margin": 100, "owners": ["ann@fw.test"]}}}' > budgets.json

mkdir state
awk 'BEGIN {
  printf "{\"sections\": {}, \"commits\": [\"oldest\""
  for (i = 1; i < 100000; i++) printf ",\"%040d\"", i
  print "]}"
}' > state/main.json

# Takes a commit, the size of the section, and a step. Symbol N has 8 + N * step bytes.
build() {
  awk -v size="$2" -v step="$3" 'BEGIN {
    print ".text", size
    for (i = 1; i <= 1000000; i++) print ".text", 8 + i * step, "symbol_" i
  }' > sizes
  SMTP=log "$PROGRAM" --config budgets.json --state state --branch main --commit "$1" sizes \
    > out 2> err
}

build c1 0 0
build c2 9223372036854775807 1
grep -qF '+9,223,372,036,854,775,807 bytes since c1' err
grep -qF '+1,000,000       8  1,000,008  symbol_1000000' err
[ "$(grep -c symbol_ err)" = 10 ]

build oldest 0 0
[ "$(cat out)" = 'oldest has been seen before' ]
