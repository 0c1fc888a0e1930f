# Notes

## Open questions about the spec
- **What if an account is locked to someone who can't have it?** The spec says that every owner is
  eligible, and that locked accounts never move. If the owner has left, has no capacity or lacks the
  language, the account is listed as unassignable and goes to nobody else. Its hours then count
  toward nobody's load.
- **Does a full salesperson stop being eligible?** No. When there's more work than capacity, the
  accounts are still assigned and the overload is reported.
- **Does a new version have to choose the very same owners?** No, since the spec only fixes the table
  within a tolerance, and a tiny change in it sends near ties the other way. Since the tuning, a
  large input's plans follow the same rules at nearly the same cost, but many owners differ.
- **What is the table's tolerance?** The spec gives none. The scaling stops when the loads are right
  to 0.1%, which can leave a border account's shares well off their final ones. README.md has figures.
  A hundredth of that tolerance gives plans that cost the same on average, and can take over twice
  as long.
- **Is any overtime worth any trip?** Yes. An account goes to a distant colleague, or takes a load out
  of its band, to save even a few minutes. Overtime is compared exactly, so splitting it between two
  people can raise the printed total, in which each person's is rounded up. Trading a large account
  can double a small team's travel. The alternative is a price in kilometers for an hour of overtime.
- **Should a goal that's missed take another goal's plan that meets it?** Not if that costs more. So
  a row can miss its band, or have overtime, while another row shows that it needn't. Taking that
  plan could double the moves to mend a miss of 0.2%.
- **Is the sheet for a spreadsheet or for an import?** Ids such as 007, MAR12 or a 19-digit number are
  saved as they are, and Excel changes them. A ' before them would stop that, but spoil an import.

## Rules that must always hold
1. Every account has exactly one owner who can serve it, or is listed as unassignable.
2. An account is only called unassignable if there's really nobody who may have it.
3. A locked account never goes to anyone else.
4. If a plan gives me more than my capacity, it says so, in whole hours, and never understates it.
5. The fast fractional table is the one that plain Sinkhorn scaling gives, within tolerance.
6. The travel, balance and moves that are printed for a plan are those of its actual owners.
7. No plan has overtime that moving one account to an eligible colleague would lessen.

## Other rules
- Ids are compared exactly, apart from plain spaces and tabs around them. Languages and headings
  ignore case.
- Hours and capacities go up to a billion. A repeated id, a lock with no owner, or an account with
  two languages is a mistake in the file.
- An unlocked account whose owner isn't on the team is assigned like a new one. Neither counts as
  moved, and nor does an unassignable account.
- Plans aim to give no overtime while an eligible colleague has room, whatever `--within` says and
  however far away that colleague is. Overtime that can't be avoided is shared within the band.
- Someone who's more than 2% over capacity may trade an account for some of a colleague's, if that
  lessens the overtime. The 16 nearest colleagues who have room and could take one are asked.
- The default move costs are 0, one typical trip and five. A typical trip is the average distance
  from an account to the nearest base that could take it, rounded to one digit and kept from 1 to
  4,000 km. If no account can move, there's only 0.
- Plans are numbered by rising move cost, and then from the widest band to the narrowest.
- A goal takes another goal's plan if that's as fair and costs less, so two rows may be the same. That
  goes by the printed overload, and not by the exact overtime.
- The same files and options always give the same plans, on any number of cores.
- If the scaling doesn't settle, the plan still follows the rules, and the report says so.
- `--out` refuses to replace an input, and puts a ' before an id that a spreadsheet would run. The
  sheet starts with a UTF-8 byte-order mark.
