#!/bin/sh
# Tries the built program, $PROGRAM, with a relay that prints each mail. It runs in an empty folder.
set -eu

echo '{"sender": "ci@fw.test", "sections":
  {".text": {"budget": 1000, "margin": 100, "owners": ["ann@fw.test"]}}}' > budgets.json

echo '.text 1001' | SMTP=log "$PROGRAM" --config budgets.json --state state --branch main \
  --commit c1 > out 2> err
grep -qF 'mailed ann@fw.test: [main] Size breach: .text is 1 byte over budget' out
grep -qF '"is_breach_recorded":true' state/main.json

"$PROGRAM" --help | grep -q usage
