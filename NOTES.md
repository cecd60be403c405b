# Notes

## Open questions
- **What if nobody can tell whether a mail went out?** The relay's last reply can be lost, or the run can be killed just after it. SMTP can't give "exactly one" then. The mail is sent again with the same Message-ID, which many mailboxes show once, because a copy does less harm than a breach that nobody hears of.
- **How small must the state file be?** It keeps the id of every commit, about 45 bytes each, since a forgotten commit would count again when it's rebuilt. It also keeps the latest symbols of each section that has a budget.
- **Should a new branch inherit its parent's breach?** It doesn't, since the command isn't told the parent. A branch that starts over budget gets a breach mail of its own.
- **What if builds finish out of order?** Commits count in the order that their runs happen, since the command doesn't read the repository. So a late build of an older, smaller commit sends a false recovery, and a branch that's reset to a commit it has seen keeps its standing until the next new one.
- **Should a seen commit with different sizes be an error?** It's ignored with exit code 0, even if it's now over budget. So if two images share a state folder, the second is never checked. Telling them apart would mean keeping each commit's sizes.
- **Should the sizes have to end with a newline?** They needn't. So if their writer dies partway through `.text 1500`, the section can count as 15 bytes and get a false recovery. Requiring one would catch that, and would refuse scripts that leave it out.
- **Should a section with a budget be added up if it's listed twice?** It's refused, since the second line may be a mistake. But a linker can make two sections of one name.
- **Should waiting mail ever be dropped?** It never is. A mail whose text the relay always refuses holds up that section's later mails until the state file is deleted. An owner who replaces a dead address gets every mail that waited for it.
- **Should a run warn of waiting mail for a section that has left the config?** It exits with 0 and says nothing, so renaming a section while the relay is down strands its mail.
- **Should mails alternate for each owner too?** They alternate for the section. An owner who's taken out and put back can get two breach mails in a row.
- **How long may a relay that hangs in the middle of a mail hold up a build?** Each section waits up to 30 seconds for a reply, and 10 minutes for the last one. Giving up sooner would send more copies, and skipping the other sections could starve them.
- **Will several users share a state folder?** Only the user who made a branch's `.lock` file may open it. Locking the folder would suit them, but then all branches would take turns.

## Rules that must always hold
1. A section's breach and recovery mails alternate, starting with a breach, so one episode sends one of each.
2. A section that's over budget is in breach once its commit is handled.
3. A section in breach recovers only at or below its budget minus the margin.
4. Size changes are exact numbers of bytes, and never overflow.
5. A commit that's seen twice changes nothing.
6. No mail is lost: the state file records a breach or a recovery only after the relay has accepted its mail for every owner.

## Other rules
- A commit that has been seen before is ignored even if its sizes or the budgets have changed. The run still tries any mail that's waiting.
- Commit ids are compared as they're written, so a short hash and a full one are two commits.
- A changed budget or margin counts from the next new commit, and can itself start or end a breach.
- A margin larger than its budget is refused, since the section could never recover.
- A breach mail lists at most ten symbols, and only those that grew. If the commit before gave no symbols, or there was none, it lists the largest.
- A waiting mail goes to whoever owns the section when it's sent. So an owner who's added during a breach may get only the recovery, and one who's taken out and put back misses the mails that were settled meanwhile.
- Owners whose addresses differ only in the case of the domain get one copy between them, unless a spelling is added or changed while that mail is waiting.
- A section that's taken out of the config keeps its state, and its waiting mail isn't sent unless it comes back. Its growth is then measured from the last commit at which it had a budget.
- If the relay fails before it has been offered a mail, as when it's down, doesn't greet or refuses the login, the run tries no more mail. A failure after that holds up no other section.
- A damaged state file is never replaced. Deleting it starts that branch afresh.
- Runs on the same branch take turns, by a `.lock` file beside its state file.
