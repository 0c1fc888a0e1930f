# Notes

## Open questions about the spec
- **When rule 8 makes a row take another's plan, should one key account, or a slightly smaller gap,
  outweigh any cost?** Each does, since only the step that spares key accounts was to change. So in a full
  team, a row with a move cost of 100 km and 2 h of overload takes a plan that moves 148,637 accounts,
  with a gap of 18.4%, over one that moves 34,467, with 18.5%.
- **Should a key account stay even if that leaves overtime which moving it would lessen?** The ticket
  says that it stays, but doesn't lift rule 7, so it moves, as a last resort. To keep it whatever the
  overtime, lock it, or give rule 7 an exception. Likewise, rule 8 can make a row take a plan that
  moves more key accounts. If the row moves none, that's only one with less overload.
- **What if its owner is on the team, but has no capacity or lacks its language?** Rules 1 and 2 rule
  out keeping it and calling it unassignable, so it's a forced move.
- **Should a limit save a move for a key account that would lessen overtime?** It doesn't. The other
  accounts get the moves first, even for balance or travel, and rule 7 only applies to any that are
  left. So a low limit can keep a key account, and its overtime, where a higher one wouldn't.

## Rules that must always hold
1. Every account has exactly one owner who can serve it, or is listed as unassignable.
2. An account is only called unassignable if there's really nobody who may have it.
3. A locked account never goes to anyone else.
4. If a plan gives me more than my capacity, it says so, in whole hours, and never understates it.
5. The fast fractional table is the one that plain Sinkhorn scaling gives, within tolerance.
6. The travel, balance and moves that are printed for a plan are those of its actual owners.
7. No plan has overtime that moving one account to an eligible colleague would lessen, unless that
   would take the plan past my limit.
8. I'm never shown a row with overload when another row has none, or a row more than a point outside
   its band when another row, with no more overload, is inside that band.
9. Adding columns that the program doesn't use never changes an answer.
10. No plan that I'm shown or that's saved moves more accounts than my limit.
11. A plan's list has each of its moved accounts exactly once, with its true old and new owner, and no
    others.
12. No plan takes a key account from its owner to save travel or to even the loads.
13. A goal that's run by itself leaves nobody more than a point outside its band while a harmless move
    would bring them nearer.
14. With no limit and up to 17 people, no plan keeps overtime that swapping two accounts would lessen,
    unless one is locked, or is a key account whose present owner may keep it.
15. No account of 0 hours leaves an owner who may keep it.

## Other rules
- An account that's locked to someone who has left, has no capacity or lacks its language is
  unassignable. Its hours count toward nobody's load.
- A full salesperson stays eligible. When there's more work than capacity, the accounts are still
  assigned and the overload is reported.
- A new version needn't choose the same owners. The table's tolerances are those in README.md.
- Ids are compared exactly, apart from plain spaces and tabs around them. Languages and headings
  ignore case.
- A row is skipped if all its used cells are blank, whatever the other columns hold.
- An unused column still has to be valid CSV. A stray quote, a missing cell or bytes that aren't UTF-8
  get the file refused wherever they are, so rule 9 is about files that are still valid.
- A used heading that appears twice is a mistake in the file, and the message names it.
- Hours and capacities go up to a billion. A repeated id, a lock with no owner, or an account with
  two different languages is a mistake in the file. `en;EN` is one language.
- An unlocked account whose owner isn't on the team is assigned like a new one. Neither counts as
  moved, and nor does an unassignable account.
- An account of 0 hours that has no owner who may keep it goes to the nearest person who may have it,
  however busy they are, and of equals the first in the team's file. A lock holds as usual.
- Capacity outranks travel and the band, and overtime has no price in kilometers. Plans aim to give
  none while an eligible colleague has room, though a chain of moves may be missed. Overtime that
  can't be avoided is shared within the band.
- Within a plan, overtime is compared exactly, so splitting it between two people can raise the
  printed total, in which each person's is rounded up.
- Someone with overtime, however little, may trade an account for some of a colleague's, if that
  lessens the overtime. The 16 nearest colleagues who have room and could take one are asked. A
  plan that had to be cut down to the limit looks for trades and chains of moves within it instead.
  A key account whose owner may keep it is never traded.
- A harmless move is a move of one account that brings someone nearer the band, leaves the other person
  inside it or no farther out, and doesn't raise the team's exact overtime.
  - They're made for whoever is more than a point out, and go on into the band. A miss of up to a
    point doesn't start any.
  - They come after all that lessens overtime. The cheapest go first, by the added cost for each hour of
    those misses that they mend.
  - They take no locked account, and no key account whose owner may keep it. Under a limit, they need a
    spare move, unless the account is new, its owner has left or it has moved already.
- The default move costs are 0, one typical trip and five. A typical trip is the average distance
  from an account to the nearest base that could take it, rounded to one digit and kept from 1 to
  4,000 km. If no account can move, there's only 0. For both, an account of 0 hours counts like any
  other.
- Plans are numbered by rising move cost, and then from the widest band to the narrowest.
- If other rows move no key account, forced moves aside, and have no more printed overload, a row that
  moves some first takes one of their plans, whatever its cost and its gaps. It takes none just for
  moving fewer.
- A goal takes another goal's plan if that's as fair, moves no more key accounts and costs less, so two
  rows may be the same. That goes by the printed overload, and not by the exact overtime.
- After that, a row that would break rule 8 takes another's plan, whatever it costs, and keeps its
  number and goal. No other row changes, so a miss of up to a point stands, and so does a larger
  overload when every plan has some.
  - It chooses among the plans that are in the rows before any has to change. That leaves out one that
    its own goal had already dropped for a plan that's as fair and costs less.
  - It takes the cheapest, at its own move cost, of the plans that meet its band with no more printed
    overload, or with none if any row has none.
  - If it has to give up overload and there's no such plan, it takes the one without overload that
    has the smallest widest gap, and of equals the cheapest.
  - In both cases, a plan that moves fewer key accounts comes before a smaller gap or a lower cost.
  - Any tie that's left goes to the lowest plan number.
  - A plan meets a band if its widest gap, before it's rounded for printing, is at most the band.
- Gaps that differ by less than a billionth of a fair share count as equal there, and so do costs that
  differ by less than a billionth. Otherwise a perfectly even plan could miss `--within 0`.
- A move is forced if the account's owner is on the team but may not keep it, and someone else may
  have it. Forced moves count toward `--max-moves`. If there are too many, the run exits with 2, saves
  nothing, and says the least limit that works.
- The limit outranks capacity, the band and cost. It changes no eligibility, lock, fair share or goal,
  and makes no account unassignable.
- Limited moves go first to lessening overtime, then to bringing loads into the band, widest gaps
  first, and then to lowering the cost. A key account that could stay only gets one that's left over.
  - While there's overtime, a move goes where it saves the most hours, and not to whoever has the
    most. So a low limit can leave one person far over capacity.
  - Two ways of spending the moves count as equally fair if they leave the same overtime, and their
    widest and average misses of the band round up to the same tenth of a point.
  - To lower the cost, a gap that's outside the band may grow by a twentieth of a point, but never
    past the plan's widest.
- If no row would exceed the limit anyway, the plans are the same as without it. If only some would,
  the others aren't planned again, though they may then take another row's plan, as usual.
- A key account has at least `--key-hours` hours. If its owner may keep it, plans, fair shares and the
  default move costs treat it as locked. Otherwise it's placed as usual. A real lock always holds.
- A key account leaves an owner who may keep it only for rule 7, once no move or trade of other
  accounts lessens the overtime.
  - Those that save the most overtime go first, so that few have to, and of equals the cheapest.
  - It goes back if that wouldn't raise the team's exact overtime. So a listed key account's reason is
    always `forced` or `overtime`.
  - The fair shares stay as they were, and only harmless moves even the loads again, so the plan may
    miss its band.
- `--moves` lists come last, in the order asked, with their accounts in the file's order.
- The same files and options always give the same plans, on any number of cores.
- If the scaling doesn't settle, the plan still follows the rules, and the report says so.
- `--out` refuses to replace an input, and puts a ' before an id that a spreadsheet would run. The
  sheet starts with a UTF-8 byte-order mark. It's for an import first, so ids such as 007 are saved
  as they are.
