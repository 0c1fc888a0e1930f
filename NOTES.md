# Notes

## Rules that must always hold
1. Every account has exactly one owner who can serve it, or is listed as unassignable.
2. An account is only called unassignable if there's really nobody who may have it.
3. A locked account never goes to anyone else.
4. If a plan gives me more than my capacity, it says so, in whole hours, and never understates it.
5. The fast fractional table is the one that plain Sinkhorn scaling gives, within README.md's tolerances.
6. The travel, balance and moves that are printed for a plan are those of its actual owners.
7. No plan has overtime that moving one account to an eligible colleague would lessen, unless that
   would take the plan past my limit.
8. I'm never shown a row with overload when another row has none, or a row more than a point outside
   its band when another row, with no more overload, is inside that band.
9. Adding columns that the program doesn't use never changes an answer.
10. No plan that I'm shown or that's saved moves more accounts than my limit.
11. A plan's list has each of its moved accounts exactly once, with its true old and new owner, and no
    others.
12. No plan takes a key account from its owner to save travel or to even the loads.
13. A goal that's run by itself leaves nobody more than a point outside its band while a harmless move
    would bring them nearer.
14. With no limit and up to 17 people, no plan keeps overtime that swapping two accounts would lessen,
    unless one is locked, or is a key account whose present owner may keep it.
15. No account of 0 hours leaves an owner who may keep it.

## Other rules
These are the ones that neither SPEC.md nor README.md gives.

### The files
- Ids are compared exactly, apart from plain spaces and tabs around them. Languages and headings
  ignore case, so `en;EN` is one language.
- A row is skipped if all its used cells are blank, whatever the other columns hold.
- It's a mistake in a file to repeat an id, to lock an account that has no owner, to give an account two
  different languages, or to go above a billion hours. So is a used heading that appears twice, and the
  message names it.
- An unused column still has to be valid CSV. A stray quote, a missing cell or bytes that aren't UTF-8
  get the file refused wherever they are, so rule 9 is about files that are still valid.

### Owners
- An account that's locked to someone who has left, has no capacity or lacks its language is
  unassignable. Its hours count toward nobody's load.
- An unlocked account whose owner isn't on the team is assigned like a new one. Neither counts as
  moved, and nor does an unassignable account.
- An account of 0 hours that needs a new owner goes to the nearest who may have it however busy they
  are, and of equals to the first in the team's file.

### Goals
- The default move costs are 0, one typical trip and five, with the trip rounded to one digit and kept
  from 1 to 4,000 km. If no account can move, there's only 0. For both, an account of 0 hours counts like
  any other, and a key account whose owner may keep it counts as locked.
- Plans are numbered by rising move cost, and then from the widest band to the narrowest.

### Overtime and the band
- Capacity outranks travel and the band, and overtime has no price in kilometers. Plans aim to give
  none while an eligible colleague has room. A full salesperson stays eligible, so work that doesn't fit
  is still assigned, and its overtime is shared within the band.
- Within a plan, overtime is compared exactly, so splitting it between two people can raise the
  printed total, in which each person's is rounded up.
- Someone with overtime, however little, may trade an account for some of a colleague's, if that
  lessens the overtime. The 16 nearest colleagues who have room and could take one are asked. A
  plan that had to be cut down to the limit looks for trades and chains of moves within it instead.
- A harmless move is a move of one account that brings someone nearer the band, leaves the other person
  inside it or no farther out, and doesn't raise the team's exact overtime.
  - They're made for whoever is more than a point out, and go on into the band. A miss of up to a
    point doesn't start any.
  - They come after all that lessens overtime. The cheapest go first, by the added cost for each hour of
    those misses that they mend.
  - Under a limit, they need a spare move, unless the account is new, its owner has left or it has
    moved already.

### The limit on moves
- The limit outranks capacity, the band and cost. It changes no eligibility, lock, fair share or goal,
  and makes no account unassignable. If it's too low for the forced moves, the run exits with 2, saves
  nothing, and says the least limit that works.
- While there's overtime, a limited move goes where it saves the most hours, and not to whoever has the
  most. So a low limit can leave one person far over capacity.
- Two ways of spending the moves count as equally fair if they leave the same overtime, and their
  widest and average misses of the band round up to the same tenth of a point. To lower the cost, a gap
  that's outside the band may grow by a twentieth of a point, but never past the plan's widest.
- Only a row that would exceed the limit is planned again, and the rows may then take each other's plans
  once more. So a limit that no row would exceed changes no plan.

### Key accounts
- A key account whose owner may keep it is never traded, and makes no harmless move. Unless it's locked,
  rule 7 moves it as a last resort, once no move or trade of other accounts lessens the overtime.
  - A limit saves no move for that. The other accounts get the moves first, even for balance or travel,
    so a low limit can keep a key account, and its overtime, where a higher one wouldn't.
  - Those that save the most overtime go first, so that few have to, and of equals the cheapest.
  - It goes back if that wouldn't raise the team's exact overtime.
  - The fair shares still count it with its owner, and only harmless moves even the loads again.

### Taking another row's plan
- A row keeps its number and its goal, but may take another row's plan in each of three passes. A pass
  chooses among the plans that are in the rows as it begins. It goes by the printed overload, and
  doesn't count a key account's forced move.
  1. A row that moves key accounts takes a plan that moves none and has no more overload, whatever its
     cost and its gaps. It takes none just for moving fewer.
  2. A row takes a plan that's as fair, moves no more key accounts and costs less.
  3. A row that would break rule 8 takes a plan that meets its band with no more overload, or with none
     if any row has none. If it has to give up overload and no such plan meets its band, it takes one
     that doesn't. No other row changes, so a miss of up to a point stands, and so does a larger
     overload when every plan has some. The new plan may move more key accounts, but if the row moved
     none, that's only for less overload.
- In the first and third passes, the best plan is one that meets the row's band. Then comes the one that
  moves the fewest key accounts, then the smallest widest gap if none meets the band, then the lowest
  cost at the row's own move cost, and then the lowest plan number. So one key account, or a slightly
  smaller gap, outweighs any cost.
- A plan meets a band if its widest gap, before it's rounded for printing, is at most the band. In those
  two passes, gaps that differ by less than a billionth of a fair share count as equal, and so do costs
  that differ by less than a billionth. Otherwise a perfectly even plan could miss `--within 0`.

### The output
- The same files and options always give the same plans, on any number of cores. A new version needn't
  choose the same owners.
- If the scaling doesn't settle, the plan still follows the rules, and the report says so.
- `--moves` lists come last, in the order asked.
- `--out` refuses to replace an input, and puts a ' before an id that a spreadsheet would run. The
  sheet starts with a UTF-8 byte-order mark.
