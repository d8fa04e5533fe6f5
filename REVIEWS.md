# Reviews

## 2027-01-09, of commit 799719a

I read the code and its claims, and ran the built program on:
- the edges of closings, openings, switches, waivers and doubts, fiscal years, and the years 0 and 9999
- names with quotes, formulas and invisible characters
- logs that were cut short, doubled, linked, or had blank lines, stray quotes or extra columns
- 1,500 random renames in spreadsheet layouts, each compared cell by cell with what the ticket asks
- 40 entries at once among renames and `requests`, and renames that were killed partway
- a log of 970,000 rows (2.4 s for `requests`), and one client with 45,000

I found three bugs, and no panic or lost row. Each example starts with `papers init` and `papers add-client al Al`.

### Bugs, worst first

**1. A statement from after an account closed is filed under it without a question, if it's in the same year.**

```sh
papers receive al bank-statement Chase 2025..2026-03 --account Checking
papers event al closed-account Checking 2026-03-31
papers receive al bank-statement Chase 2026-09
```

- Right: the last command asks which account it's for, as it does for `2027-01`. NOTES.md says that `receive` "asks if that account no longer expects it", and Checking expects no day after March 31. The statement is the only sign of a second account.
- Seen: it's logged under Checking, and shown as "received". `checklist al 2026` has no "extra" line for it, `status 2026` says ready, and 2027 expects nothing. So October to December are never asked for. If staff then log `event al opened-bank Savings 2026-09-01`, the letter asks for September, which we have.
- Likewise, `waive al bank-statement Chase 2026-09 -r x` is accepted for an account Chase that closed in March, though it waives no day.

**2. A command that the program says to run names the wrong account, if the name has a `$` or a `"`.**

```sh
papers receive al W-2 ADP 2026
papers event al new-job 'Ca$h Mart' 2026-03-01
```

- Right: the refusal gives a command that, pasted into a shell, assigns row 3 to Ca$h Mart.
- Seen: it says to run `papers assign al "Ca$h Mart" 3`, which in bash assigns the W-2 to a new account, "Ca Mart". The event is then accepted, and the 2026 letter asks for the W-2 that we have. `receive` does the same: its advice `--account "CD $10k"` starts the account "CD 0k". Quotes inside a name aren't escaped either, as in `"Joe "JJ" Diner"`.

**3. Some bad rows can't be listed or undone.**

```sh
echo 'al,arrival,W-2,,Acme, Inc,2025,' >> log.csv
papers history al
papers undo al 3
```

- Right: README.md says that with a bad row, "`history`, `undo` and `assign` still run, so that it can be mended".
- Seen: `history`, `undo` and `assign` each exit with 1, saying "a row has a different number of cells than the header, on line 3". A row that lacks its last comma does the same. With `Ann Lee,arrival,W-2,,Acme,2025,`, which stops `status`, `undo "Ann Lee" 3` says that there's no such client. Nothing is lost, and an editor can mend these.

### For the owner to decide

These follow README.md or NOTES.md, and look deliberate. I saw each of them, and each could hurt a user.

A file is ready too early:
- **Two refinancings in a year need only one closing statement.** Log `refinanced` on Home for 2026-02-01 and 2026-10-01. February's statement settles both.
- **Part of a year settles a yearly paper.** `property-tax` for `2026-Q1` makes the file ready.
- **Any opening under a name excuses the earlier days of its other papers.** With Chase's statements for `2026-06..2026-12` alone, January to May are missing. `event al new-job Chase 2026-06-01` drops them, as does a `rename` that joins such a job to Chase.
- **A closing ends every paper under its name.** `closed-account Chase` drops a 1098 from Chase.
- **`undo` can leave a clash.** After new-job and left-job at Acme in both 2025 and 2026, undo the second new-job. The 2026 W-2 drops off with no warning.
- **An open-ended waiver outlasts a new event.** After `waive al 1098 Home 2026.. -r "paid off"`, a refinancing in 2028 asks for no 1098.
- **`waive --issuer ""` waives every issuer,** as if the option were left out.

A client is asked for a paper that we have, or that doesn't exist:
- **One early statement from a switch's new issuer makes it owe all of the earlier days.** Switch rent statements from Oak to Ash on 2026-07-01, and log Ash's for `2026-06-25..2026-06-30`. Ash now lacks January 1 to June 24, which Oak has covered.
- **Respelling an account ends a doubt without asking.** Home lacks Chase's 1098 for 2026, which is in a row with no account, so the letter is held. After `rename al chase CHASE`, the letter asks for it.
- **`rename` doesn't mend a misspelled issuer.** With W-2s from Acme for 2025 and Acmee for 2026, `rename al Acmee Acme` succeeds, and Acme's is still missing. A pasted zero-width space does the same with two names that look identical.
- **A switch with a misspelled OLD gets in by hand, or by `rename`.** `switch al 1098 Home Wels Rocket 2026-05-10` is refused if Home has only had Wells. Logged under "Hme" and renamed to Home, it's accepted, and Wells is still expected in 2027.
- **A paper that went to its usual account isn't queried.** ADP's 2026 W-2 goes to Acme, which had 2025's. A later `new-job Globex` then asks for a W-2, though that one may be Globex's.
- **A home that's let later owes rent statements from January.** After `bought-home` in 2020 and `bought-rental` on 2026-06-01, all of 2026 is required, since only the first opening counts.
