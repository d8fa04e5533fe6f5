# Reviews

## 2027-01-09, of commit 799719a

I read the code and its claims, and ran the built program on:
- the edges of closings, openings, switches, waivers and doubts, fiscal years, and the years 0 and 9999
- names with quotes, formulas and invisible characters
- logs that were cut short, doubled, linked, or had blank lines, stray quotes or extra columns
- 1,500 random renames in spreadsheet layouts, each compared cell by cell with what the ticket asks
- 40 entries at once among renames and `requests`, and renames that were killed partway
- a log of 970,000 rows (2.4 s for `requests`), and one client with 45,000

I found three bugs, and no panic or lost row. Each example starts with `papers init` and `papers add-client al Al`.

### Bugs, worst first

**1. A statement from after an account closed is filed under it without a question, if it's in the same year.**

```sh
papers receive al bank-statement Chase 2025..2026-03 --account Checking
papers event al closed-account Checking 2026-03-31
papers receive al bank-statement Chase 2026-09
```

- Right: the last command asks which account it's for, as it does for `2027-01`. NOTES.md says that `receive` "asks if that account no longer expects it", and Checking expects no day after March 31. The statement is the only sign of a second account.
- Seen: it's logged under Checking, and shown as "received". `checklist al 2026` has no "extra" line for it, `status 2026` says ready, and 2027 expects nothing. So October to December are never asked for. If staff then log `event al opened-bank Savings 2026-09-01`, the letter asks for September, which we have.
- Likewise, `waive al bank-statement Chase 2026-09 -r x` is accepted for an account Chase that closed in March, though it waives no day.

**2. A command that the program says to run names the wrong account, if the name has a `$` or a `"`.**

```sh
papers receive al W-2 ADP 2026
papers event al new-job 'Ca$h Mart' 2026-03-01
```

- Right: the refusal gives a command that, pasted into a shell, assigns row 3 to Ca$h Mart.
- Seen: it says to run `papers assign al "Ca$h Mart" 3`, which in bash assigns the W-2 to a new account, "Ca Mart". The event is then accepted, and the 2026 letter asks for the W-2 that we have. `receive` does the same: its advice `--account "CD $10k"` starts the account "CD 0k". Quotes inside a name aren't escaped either, as in `"Joe "JJ" Diner"`.

**3. Some bad rows can't be listed or undone.**

```sh
echo 'al,arrival,W-2,,Acme, Inc,2025,' >> log.csv
papers history al
papers undo al 3
```

- Right: README.md says that with a bad row, "`history`, `undo` and `assign` still run, so that it can be mended".
- Seen: `history`, `undo` and `assign` each exit with 1, saying "a row has a different number of cells than the header, on line 3". A row that lacks its last comma does the same. With `Ann Lee,arrival,W-2,,Acme,2025,`, which stops `status`, `undo "Ann Lee" 3` says that there's no such client. Nothing is lost, and an editor can mend these.

### For the owner to decide

These follow README.md or NOTES.md, and look deliberate. I saw each of them, and each could hurt a user.

A file is ready too early:
- **Two refinancings in a year need only one closing statement.** Log `refinanced` on Home for 2026-02-01 and 2026-10-01. February's statement settles both.
- **Part of a year settles a yearly paper.** `property-tax` for `2026-Q1` makes the file ready.
- **Any opening under a name excuses the earlier days of its other papers.** With Chase's statements for `2026-06..2026-12` alone, January to May are missing. `event al new-job Chase 2026-06-01` drops them, as does a `rename` that joins such a job to Chase.
- **A closing ends every paper under its name.** `closed-account Chase` drops a 1098 from Chase.
- **`undo` can leave a clash.** After new-job and left-job at Acme in both 2025 and 2026, undo the second new-job. The 2026 W-2 drops off with no warning.
- **An open-ended waiver outlasts a new event.** After `waive al 1098 Home 2026.. -r "paid off"`, a refinancing in 2028 asks for no 1098.
- **`waive --issuer ""` waives every issuer,** as if the option were left out.

A client is asked for a paper that we have, or that doesn't exist:
- **One early statement from a switch's new issuer makes it owe all of the earlier days.** Switch rent statements from Oak to Ash on 2026-07-01, and log Ash's for `2026-06-25..2026-06-30`. Ash now lacks January 1 to June 24, which Oak has covered.
- **Respelling an account ends a doubt without asking.** Home lacks Chase's 1098 for 2026, which is in a row with no account, so the letter is held. After `rename al chase CHASE`, the letter asks for it.
- **`rename` doesn't mend a misspelled issuer.** With W-2s from Acme for 2025 and Acmee for 2026, `rename al Acmee Acme` succeeds, and Acme's is still missing. A pasted zero-width space does the same with two names that look identical.
- **A switch with a misspelled OLD gets in by hand, or by `rename`.** `switch al 1098 Home Wels Rocket 2026-05-10` is refused if Home has only had Wells. Logged under "Hme" and renamed to Home, it's accepted, and Wells is still expected in 2027.
- **A paper that went to its usual account isn't queried.** ADP's 2026 W-2 goes to Acme, which had 2025's. A later `new-job Globex` then asks for a W-2, though that one may be Globex's.
- **A home that's let later owes rent statements from January.** After `bought-home` in 2020 and `bought-rental` on 2026-06-01, all of 2026 is required, since only the first opening counts.

## 2027-01-09, a second review, of commit 79aafbb

The code hasn't changed since the review above, so its findings stand, and aren't repeated here. I read the code and its claims, and ran the built program on:
- what follows when staff do as its messages say, and on clients who move house, come back or have fiscal years
- 600 random rules.txt files, with 30 random entries each. Each entry that was accepted was repeated, and some were undone. 8,500 letters were compared line by line with `checklist`
- malformed periods and command lines, repeated columns, CR line endings, and text that isn't UTF-8
- links, a pipe and a subfolder under requests/, the log's mode and group, a missing rules.txt, and writes that fail
- 20 entries at once, half through a link to the log, while rows were appended by hand
- ten years of daily statements, and a client with 300 rentals (under 5 s for each command)

I found one more bug, and no panic or lost row. Each example starts with `papers init` and `papers add-client al Al`.

### Bug

**4. The advice to run `assign` parts papers from their closing, waiver or switch, so the letter asks for what we have, what's waived, and a closed account.**

```sh
papers receive al bank-statement Chase 2025
papers event al closed-account Chase 2026-03-31
papers waive al bank-statement Chase 2026-03 -r "no activity"
papers receive al bank-statement Chase 2026-01..2026-02 --account Checking
# Refused: Run `papers assign al "Checking" 3` or `papers assign al "Chase" 3`, and then log this again
papers assign al Checking 3
papers receive al bank-statement Chase 2026-01..2026-02 --account Checking
```

- Right: there's one account, and staff answered the question truly, in the way that they were told to. So 2026 should be ready and 2027 should expect nothing, or staff should be told that the closing and the waiver were left behind. SPEC.md says that a closed account is never expected for later years, and NOTES.md's rule 2 that a waived day is never asked for. `papers rename al Chase Checking` gives the right answer, but the message doesn't offer it.
- Seen: the 2026 letter asks for March 1 to December 31, and the 2027 letter for the whole year. Nothing mentions the closing or the waiver, which stay under "Chase". The advice under "To check" strands a closing in the same way.

With a switch:

```sh
papers receive al 1098 Wells 2025
papers switch al 1098 Wells Wells Rocket 2026-05-10
papers receive al 1098 Wells 2026 --account Home    # Refused, with the same advice
papers assign al Home 3
papers receive al 1098 Wells 2026 --account Home
```

- Right: the letters ask only for Rocket's 1098 and one property tax bill, as they do after `papers rename al Wells Home`.
- Seen: the last command shows Wells's 1098 as received, but the 2026 letter asks for it, under "Wells". The 2027 letter asks for a 1098 from Wells too. Both ask for the property tax bill twice.

### For the owner to decide

I saw each of these. None breaks README.md or NOTES.md, but each could hurt a user.

A file is ready too early, or a client is never asked:
- **Moving house under one name loses the new home.** With a 2025 1098 under Home, log `bought-home Home 2026-04-15` and `sold-home Home 2026-05-01`. Buying an account that's already open isn't queried, the sale closes both homes, and 2027 expects neither a 1098 nor a tax bill.
- **A client who comes back gets no letter.** After `end-client al 2023`, `add-client al Al` says "That's already logged" and exits with 0. `event al new-job Globex 2026-02-01` says that the account "expects nothing", and not that Al has left. `status 2026` doesn't list Al. The cure is to undo the departure, which neither message says.
- **A waiver for a fiscal year reports on the wrong year.** With a K-1 for 2025, `waive al K-1 Fund 2026-07..2027-06 -r late` shows only 2026, as still missing. It has waived 2027, which is now ready.
- **A fiscal year's last paper is never asked for.** With a K-1 for `2025-07..2026-06` and a closing on 2026-11-30, 2026 is ready and 2027 expects nothing. No paper covers July to November.
- **A waiver covers an issuer that's added later.** Waive Home's 2026 1098 without `--issuer` while Wells is its only lender, and then switch to Rocket. Rocket's is waived too.
- **`undo` leaves a paper that was typed twice in different case.** `receive al W-2 Acme 2026` and `receive al w-2 ACME 2026` make two rows, with no "already logged". Undo one, and the file is still ready.
- **If rules.txt goes missing, the advice brings in the sample rules.** The error suggests `papers init`, which writes them beside the existing log. A file that was waiting under one of the firm's own `rule` lines is then ready.

A letter is wrong or confusing:
- **A closing is accepted for an account that doesn't exist.** With statements under Chase, `event al closed-account "Chase Bank" 2026-03-31` notes a new account, but also says that "none of its papers will carry over". 2027 still asks for Chase's.
- **`assign` starts a misspelled account without the usual note.** `assign al Globx 3` ends the question about the W-2, and Globex then lacks it.
- **A comment at the end of a line in rules.txt goes to clients.** `paper 1095-A yearly Form 1095-A  # ask Bob first` puts "# ask Bob first" in the letter. So does one on the `firm` line.
- **A letter can cite the wrong event.** After `left-job Acme 2024-06-30` and `new-job Acme 2026-02-01`, with no W-2 logged, the 2026 letter asks for "Form W-2 (wages) [left job, June 30, 2024]".
- **No command mends a client's name,** which heads each letter. `add-client` refuses the id, and `undo` refuses the row while the client has others. It takes an editor.
