# Reviews

## 2027-01-08, at 9ba0902

### What was tried
- About 36,000 drawn inputs of up to 20,000 accounts, with and without a limit and key accounts: ties,
  zero and billion-hour accounts, the poles, offices, 70 languages and overbooked teams. A separate
  checker worked out eligibility, locks, travel, overload, moves and plan 1's list from the saved sheet.
  It found no panic and no wrong figure.
- 32,000 tiny teams against brute force for overtime and key moves, 3,000 against exact fair shares, and
  85,000 nearly full teams with many new accounts. About 330 saved plans were fed back in as the owners.
- Odd CSV: byte-order marks, line endings, cut and doubled files, notes that look like rows, and odd
  numbers and ids. Also odd options, `--out` through links and to a full disk, pipes, and one core
  against four. All were read rightly or refused.
- 200,000 accounts with skewed capacities, places and languages. Nothing took minutes.

### Bugs
**1. A key account is taken from its owner, though swapping two new accounts clears the overtime.**

    id,latitude,longitude,hours,language,owner,locked
    bank,47,5,1380,,ann,
    port,53,9,570,,bob,
    mill,53,9,100,,bob,
    new1,53,7,140,,,
    new2,47,3,120,,,

    id,latitude,longitude,capacity,languages
    ann,47,5,1600,
    bob,53,9,800,

    territories accounts.csv team.csv --key-hours 100 --moves 1 --out owners.csv

- **The right answer:** nothing moves. With new1 for ann and new2 for bob, they have 1,520 h and 790 h,
  so there's no overtime. The ticket says that a key account stays and plans are made around it, and
  NOTES.md lets one go only "once no move or trade of other accounts lessens the overtime". The program
  finds this plan itself with `--max-moves 0`, or with `--move-cost 20000`.
- **What it did:** all four plans give new1 to bob and new2 to ann, and move mill from bob to ann, 725.6 km
  farther, with the reason `overtime`. Nobody had overtime before the new accounts were placed. The widest
  gap is 7.8% where it could be 2.6%, and the gain is travel: 47.4 km against 82.5 km. `--max-moves 1` does
  the same.
- **How often:** in 47 of the 85,000 nearly full teams, of 2 to 10 people. All of them could have kept
  every key account with no overtime, and in 12 of the 47 one swap would have done it.

### For the owner to decide
These follow NOTES.md, so they aren't counted as bugs, but each could hurt a user.

1. **With key accounts, raising the limit can add overload.** Take ann at 47,5, bob at 53,9 and cy at
   50,15, with 1,000 h of capacity each. Ann has accounts of 700 h and 600 h at her base, and bob and cy each
   have one of 10 h at the other's base. With `--key-hours 500`, plan 1 has no overload at `--max-moves 1` or
   3, but 300 h at 2, since both moves go to saving travel on the 10 h accounts. NOTES.md's third open
   question only warns of a limit that's too low. Should overtime get its moves first?
2. **Sparing one key account can replace every row, whatever its goal.** Take bench/redraw.py's default
   files, with the capacities in homes.csv cut to 85%, and `--key-hours 20`. All twelve rows are one plan,
   which moves 148,721 accounts, 46 of them key. With `--move-cost 100` alone, the plans move 34,531, of
   which 47 are key. So the trade-offs vanish, and the report doesn't say why. Is one key account worth any
   number of others?
3. **A key account that has already moved is never traded, which can leave needless overload.** Take p0 at
   48,1 with 30 h of capacity, p1 at 52,6 with 20 h, and p2 at 55,10 with 10 h. P2 has accounts of 30 h at
   51,14 and 20 h at 46,13. With `--key-hours 30`, the 30 h go to p1 and the 20 h to p0, for 10 h of overload.
   The other way round has none, and moves the same two accounts.
4. **Overtime of up to 2% can stay though one swap would clear it.** Lock bug 1's first three accounts and
   leave out `--key-hours`. Bob gets 10 h of overload, which swapping the two new accounts would remove.
