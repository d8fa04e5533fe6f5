# Notes

## Open questions
- **Can a closed account come back?** SPEC.md says "never for later ones", but people get rehired. A paper that arrives late never reopens an account. Only an opening event that staff log, dated after the closing, does.
- **Is a file with an empty checklist ready?** We say no. It usually means that nobody has logged anything for a new client.
- **Does a waiver carry over?** We say no: it covers just the period that staff give it.

## Rules that must always hold
1. A file is ready only when every expected paper is received or waived, and every required day is covered.
2. A client is never asked for a paper, or a day, that we already have or have waived.
3. A closed account is expected for its final year, and never for a later one.
4. Nothing drops off a checklist by itself. A recurring paper from any earlier year is expected until its account closes, along with all that events and the firm's rules call for.
5. A client's request names everything that they still owe, and nothing of anyone else's.
6. Nothing that staff have logged is lost, even in a crash or when two of them log at once.
