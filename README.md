# size-mailer

Mails a firmware section's owners when a commit takes it over its size budget, and once more when it has fallen below the budget by a margin. A size that wobbles around the limit sends one breach mail and one recovery mail.

Build it with `stet release -o out/size-mailer`, and ship the whole out/ folder.

## Running it

Give each section a budget and a margin in bytes, and its owners, in budgets.json:

```json
{
  "sender": "ci@example.com",
  "sections": {
    ".text": { "budget": 65536, "margin": 512, "owners": ["ann@example.com", "bob@example.com"] },
    ".rodata": { "budget": 16384, "margin": 256, "owners": ["cy@example.com"] }
  }
}
```

After each commit, pass the sizes in a file or on standard input. Keep the `--state` folder from one build to the next. To try it, `SMTP=log` prints each mail and counts it as sent, so use a spare folder:

```sh
export SMTP=log
printf '.text 65000\n.text 124 uart_init\n.rodata 9000\n' |
  out/size-mailer --config budgets.json --state trial --branch main --commit 1a410ef
printf '.text 65776\n.text 900 uart_init\n.rodata 9000\n' |
  out/size-mailer --config budgets.json --state trial --branch main --commit 9fceb02
```

A line is `SECTION SIZE`, or `SECTION SIZE SYMBOL` for a symbol in a section that's listed above it. A size is decimal, or hex after `0x`. Every section that has a budget needs a size, and the others are ignored. Symbols are optional, and those that share a name are added up. With GNU binutils, this lists an ELF file:

```sh
size -A firmware.elf | awk 'NF == 3 && $2 ~ /^[0-9]+$/ { print $1, $2 }' > sizes.txt
nm -f sysv firmware.elf | awk -F'|' '$5 ~ /[0-9a-f]/ && $7 !~ /^\*/ { print $7, "0x" $5, $1 }' >> sizes.txt
```

To send mail, set `SMTP` to the relay's `HOST:PORT`, and `SMTP_LOGIN` to `USER:PASSWORD@HOST` if it needs a login. TLS is required, unless the relay is on the same machine and you pass `--no-tls`.

| Exit code | Meaning |
|-|-|
| 0 | The commit is handled and its mail is sent, whether or not a section is in breach. |
| 1 | The commit is handled, but some mail is waiting. Each later run on the branch tries it again, for just the owners who lack it. If an address is dead, take it out of the config. |
| 2 | An option, a setting, the config or the sizes are wrong. Nothing was recorded. |
| 3 | The state couldn't be read or saved. Mend that, and run the commit again. |

If a run is killed as it sends, or the relay doesn't confirm a mail, an owner can get a second copy with the same Message-ID.

## What's checked

Proved:
- The mails that are queued for a section alternate between breach and recovery, starting with a breach, and one is queued exactly when a breach starts or ends.
- Once a new commit is handled, a section is in breach exactly if it's over budget, or was in breach and is still above its budget minus the margin.
- Handling a commit that the branch has seen changes nothing.
- The change between two sizes is exact, and no arithmetic in the program's own code overflows.
- Each symbol that's picked for a breach mail grew, and has its true sizes before and after.
- A mail leaves its section's queue only when it's marked as accepted for every owner. No mail is sent unless the last save of the state worked.

Only tested:
- That the queued mails reach each owner in order, and are marked as accepted and recorded in the state file only after the relay took them. The tests compare the command with a model, and run it with kills, power cuts, disk and network faults, and other runs at the same time.
- Reading the config, the sizes and the state file, the ranking of symbols, and the wording of the mails.
- A million symbols on a branch with 100,000 commits, which takes under a second a run.

A state file is checked on every read for queued mails that don't alternate.
