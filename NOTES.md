# Notes

## Open questions
- **What if nobody can tell whether a mail went out?** The relay's last reply can be lost, or the run can be killed just after it. SMTP can't give "exactly one" then. The mail is sent again with the same Message-ID, which many mailboxes show once, because a copy does less harm than a breach that nobody hears of.
- **How small must the state file be?** It keeps the id of every commit, about 45 bytes each, since a forgotten commit would count again when it's rebuilt. It also keeps the latest symbols of each section that has a budget.
- **Should a new branch inherit its parent's breach?** It doesn't, since the command isn't told the parent. A branch that starts over budget gets a breach mail of its own.
- **What if builds finish out of order?** Commits count in the order that their runs happen, since the command doesn't read the repository.

## Rules that must always hold
1. A section's breach and recovery mails alternate, starting with a breach, so one episode sends one of each.
2. A section that's over budget is in breach once its commit is handled.
3. A section in breach recovers only at or below its budget minus the margin.
4. Size changes are exact numbers of bytes, and never overflow.
5. A commit that's seen twice changes nothing.
6. No mail is lost: the state file records a breach or a recovery only after the relay has accepted its mail for every owner.

## Other rules
- A commit that has been seen before is ignored even if its sizes or the budgets have changed. The run still tries any mail that's waiting.
- Commit ids are compared as they're written, so a short hash and a full one are two commits.
- A changed budget or margin counts from the next new commit, and can itself start or end a breach.
- A margin larger than its budget is refused, since the section could never recover.
- A breach mail lists at most ten symbols, and only those that grew. If the commit before gave no symbols, or there was none, it lists the largest.
- A waiting mail goes to whoever owns the section when it's sent. So an owner who's added during a breach may get only the recovery, and one who's taken out and put back misses the mails that were settled meanwhile.
- Owners whose addresses differ only in the case of the domain get one copy between them.
- A section that's taken out of the config keeps its state, and its waiting mail isn't sent unless it comes back. Its growth is then measured from the last commit at which it had a budget.
- If the relay fails before it has been offered a mail, as when it's down, doesn't greet or refuses the login, the run tries no more mail. A failure after that holds up no other section.
- A damaged state file is never replaced. Deleting it starts that branch afresh.
- Runs on the same branch take turns, by a `.lock` file beside its state file.
