# size-mailer

Mails a firmware section's owners when a commit takes it over its size budget, and once more when it has fallen below the budget by a margin. A size that wobbles around the limit sends one breach mail and one recovery mail.

Build it with `stet release -o out/size-mailer`, and ship the whole out/ folder.

## Running it

Give each section a budget and a margin in bytes, and its owners, in budgets.json:

```json
{
  "sender": "ci@example.com",
  "sections": {
    ".text": { "budget": 65536, "margin": 512, "owners": ["ann@example.com", "bob@example.com"] },
    ".rodata": { "budget": 16384, "margin": 256, "owners": ["cy@example.com"] }
  }
}
```

After each commit, pass the sizes in a file or on standard input. Keep the `--state` folder from one build to the next, and give each image its own, since a commit only counts once in a folder. To try it, `SMTP=log` prints each mail and counts it as sent, so use a spare folder:

```sh
export SMTP=log
printf '.text 65000\n.text 124 uart_init\n.rodata 9000\n' |
  out/size-mailer --config budgets.json --state trial --branch main --commit 1a410ef
printf '.text 65776\n.text 900 uart_init\n.rodata 9000\n' |
  out/size-mailer --config budgets.json --state trial --branch main --commit 9fceb02
```

The sizes are UTF-8 text. A line is `SECTION SIZE`, or `SECTION SIZE SYMBOL` for a symbol in a section that's listed above it. A size is decimal, or hex after `0x`. Every section that has a budget needs exactly one size, and the others are ignored. Symbols are optional, and those that share a name are added up. With GNU binutils, this lists an ELF file:

```sh
size -A firmware.elf | awk 'NF == 3 && $2 ~ /^[0-9]+$/ { print $1, $2 }' > sizes.txt
nm -f sysv firmware.elf | awk -F'|' '$5 ~ /[0-9a-f]/ && $7 !~ /^\*/ { print $7, "0x" $5, $1 }' >> sizes.txt
```

To send mail, set `SMTP` to the relay's `HOST:PORT`, and `SMTP_LOGIN` to `USER:PASSWORD@HOST` if it needs a login. TLS is required, unless the relay is on the same machine and you pass `--no-tls`. If the relay's certificate comes from your own authority, set `SSL_CERT_FILE` to that authority's PEM file.

| Exit code | Meaning |
|-|-|
| 0 | The commit is handled and its mail is sent, whether or not a section is in breach. |
| 1 | The commit is handled, but some mail is waiting. Each later run on the branch tries it again, for just the owners who lack it. If an address is dead, take it out of the config. |
| 2 | An option, a setting, the config or the sizes are wrong. Nothing was recorded. |
| 3 | The state couldn't be read or saved. Mend that, and run the commit again. |

If a run is killed as it sends, or can't save the state afterward, or the relay doesn't confirm a mail, an owner can get a second copy with the same Message-ID.

## What's checked

Proved, about a commit:
- The mails that are queued for a section alternate between breach and recovery, starting with a breach.
- Once a new commit is handled, a section is in breach exactly if it's over budget, or was in breach and is still above its budget minus the margin.
- A section gets one more queued mail if that starts or ends a breach, and none otherwise. The mail has that commit, its size and the section's limits. A section that isn't in the config isn't touched.
- Handling a commit that the branch has seen changes nothing, and a commit only counts as seen once it has been handled.
- A breach mail's symbols are the ten that grew most, or all that grew if there are fewer, in order and with their true sizes. They're compared with the last commit that was handled for that section, whether or not it sent mail.
- The change between two sizes is exact, and no arithmetic in the program's own code overflows.

Proved, about a run:
- It handles its commit at most once, on the state that it loaded, and delivers from the result. Nothing else saves the state or uses the network.
- In every state that it saves, a mail has left its queue only if the relay accepted it for every owner in the config, in this run or as the loaded state says. The other mails keep their order and contents, and are marked as accepted only for owners that they've reached. Delivery changes no seen commit and no section's standing.
- No mail is sent unless the last save of the state worked.
- A mail is only addressed to owners of its section who have all its earlier waiting mails, and who didn't have this one when the run began.
- If delivery finishes, its final state has been saved, and the exit code is 0 only if no section in the config has mail waiting.

The proofs start from the config, the sizes and the state as they were read. They stop where a state is handed over to be written, and where a mail's facts are handed over to be worded and sent. They take the mail library's word for whom the relay accepted.

Only tested:
- That the mails really reach each owner, and that an owner who has one gets no second copy while another is refused. The tests compare the program with a model, on two branches and two sections, as budgets and owners change and the relay is down or refuses some owners.
- That a relay that's out of service is tried once a run, and that trouble with one mail holds up no other section.
- That the state file survives kills, power cuts, disk and network faults, and other runs at the same time.
- Reading the options, the config and the sizes, writing and reading the state file, the wording of the mails, and the exit codes 2 and 3.
- Sending to a real relay: in plain text, by STARTTLS, and with a login. A relay with no TLS, or with a certificate that's untrusted or for another host, gets neither the password nor the mail. TLS from the start, which port 465 uses, isn't tested.
- A million symbols on a branch with 100,000 commits, which takes under a second a run.

Checked at run time: on every read, a state file is checked for queued mails that don't alternate.

The scripts in test/ need `python3` and `openssl`.
