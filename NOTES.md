# Notes

## Rules that must always hold
1. A file is ready only when every expected paper is received or waived, and every required day is covered. After a switch, that goes for each issuer's share.
2. A client is never asked for a paper, or a day, that we already have or have waived. That includes any that one of their papers with no account named would supply.
3. A closed account is expected for its final year, and never for a later one. Only an opening event that's dated after the closing brings it back. A paper that arrives late never does.
4. Nothing drops off a checklist by itself. A recurring paper from any earlier year is expected until its account closes or a switch stops its issuer, along with all that events, switches and the firm's rules call for.
5. A switch only passes days from one issuer to another, within its own account. It leaves no required day required of nobody, and no issuer is asked for a day, or a year, that a switch took from it.
6. Each client who hasn't left and owes something either gets a letter or is listed under To check, never both. The letter names everything that they still owe, and nothing of anyone else's.
7. Nothing that staff have logged is lost, even in a crash or when two of them log at once.
8. Neither `event` nor `rename` ever adds a clash to the log, or newly leaves a switch on a closed day.
9. A rename changes all of the account's rows or none, and no row of another account or client. The log then reads as if staff had typed NEW in the first place.
10. `receive` never guesses an account that needs none of a statement's days, and `rename` never settles a doubt by a guess. The account that's named after the issuer is the default, and not a guess.
11. Advice, pasted into bash as it's printed, acts on exactly the names that it shows.

## Other rules

### What's expected
- Tax years are calendar years, and the command never looks at today's date. A change to rules.txt applies to past years too.
- Names match whatever their case and spacing, but "Acme" and "Acme Corp" are different.
- An account needs one paper of each kind from each issuer in a year, however many events call for it.
- A rule's implied papers belong to the same account and year. Waiving a paper doesn't waive what it implies.
- Days before an account's first opening aren't required, unless that kind of paper was due from a paper, an event or a switch dated before it, or a closing is dated before it.
- An account is open on its closing day. Reopening it brings back all of its recurring papers.
- A waiver without `--issuer` applies to every issuer. It covers only its own period, which counts for a year just as a paper's would. `waive` refuses one that counts for no expected paper, or a day-for-day one that covers no required day.
- A paper is shown as "extra", and isn't requested, if its account is closed all year, or if a switch has left its issuer no required day in that year. So is a statement whose account is closed on all of its days. A statement is extra only in the year in which it starts.

### Switches
- Within an account and a kind, the latest switch that names an issuer says whether a day is that issuer's. Before the first that names it, OLD has every day, and NEW has none unless one of its papers ended before that switch. Other issuers have every day.
- A switch calls for its kind, and all that it implies, from OLD in the year of the day before it, and from NEW from its own year on. An issuer is only expected in a year in which one of its days is required. If that leaves none, any issuer's paper will do, and none is "extra".
- Issuers whose papers carry into the year are listed first. The others follow in the order of the rows of the switches that call for them that year, OLD before NEW. Their missing yearly papers are noted with the earliest such switch, even if an event or a rule calls for that kind too, and their lines in a letter name no event.

### Clashes
- A clash is between two rows, so a new event that clashes with one that's in a clash already is refused too. The message gives the lowest such row. Two closings on one day don't clash with each other, and an account isn't closed before its first opening.
- Two switches clash if they start and stop an issuer on one day, or stop it twice. They may stop one issuer on the same day, or start one on any days.
- A clash that an account has already stops neither `rename` nor `event`, and nor does a switch that's on a closed day already.

### Papers with no account
- `receive` never passes over an account that has had that kind of paper from that issuer, and a switch counts as a paper from both of its issuers. It asks if that account no longer expects it, unless it's named after the issuer, or if another account expects the paper in any year that it's good for. So it asks whenever two accounts expect it, even if one is named after the issuer. To be picked, an account has to need one of a statement's days from that issuer. To be asked about, it only has to expect such statements in that year.
- An event, a switch or a paper is refused while its account expects, or has had the like of, a paper that was logged with no account and went to its issuer's name. That's its last check, and `assign` answers it for good. `undo`, `assign`, `rename` and edits by hand don't ask this, but a paper that they leave in doubt holds the letter.
- `assign` lists what's left in an account only if it has just moved a paper out of it, so running it again lists nothing. The list has bad rows, but not undone ones.
- `rename` fills the empty cell of each paper that's under OLD by its issuer's name, even if it only respells OLD. It ignores a doubt in a year after the client's last.

### Rows, files and messages
- Logging an identical row again changes nothing. An undone row stays in the log, marked as undone. `undo` only refuses the row that adds a client, while they have others.
- A row whose cells are all empty is skipped, however many it has. `assign` needs a real id, though `history` and `undo` take a client in any case, or `""` for none.
- `rename` trims NEW, and keeps the spaces inside it. A tab or a line break inside it counts as a control character.
- `requests` only removes `ID.request.txt` where ID is a client's, or is the id on an undone row. So a client who's deleted or renamed by hand in log.csv leaves their old letter behind.
- Advice puts a name in double quotes, or in single quotes if it has `$`, `"`, `!`, a backquote or a backslash. A name that starts with a dash comes after `--`, or after `--account=`. Advice doesn't repeat `--folder`.
