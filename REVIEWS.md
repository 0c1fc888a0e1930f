# Reviews

## 2027-01-08, at 9ba0902

### What was tried
- About 36,000 drawn inputs of up to 20,000 accounts, with and without a limit and key accounts: ties,
  zero and billion-hour accounts, the poles, offices, 70 languages and overbooked teams. A separate
  checker worked out eligibility, locks, travel, overload, moves and plan 1's list from the saved sheet.
  It found no panic and no wrong figure.
- 32,000 tiny teams against brute force for overtime and key moves, 3,000 against exact fair shares, and
  85,000 nearly full teams with many new accounts. About 330 saved plans were fed back in as the owners.
- Odd CSV: byte-order marks, line endings, cut and doubled files, notes that look like rows, and odd
  numbers and ids. Also odd options, `--out` through links and to a full disk, pipes, and one core
  against four. All were read rightly or refused.
- 200,000 accounts with skewed capacities, places and languages. Nothing took minutes.

### Bugs
**1. A key account is taken from its owner, though swapping two new accounts clears the overtime.**

    id,latitude,longitude,hours,language,owner,locked
    bank,47,5,1380,,ann,
    port,53,9,570,,bob,
    mill,53,9,100,,bob,
    new1,53,7,140,,,
    new2,47,3,120,,,

    id,latitude,longitude,capacity,languages
    ann,47,5,1600,
    bob,53,9,800,

    territories accounts.csv team.csv --key-hours 100 --moves 1 --out owners.csv

- **The right answer:** nothing moves. With new1 for ann and new2 for bob, they have 1,520 h and 790 h,
  so there's no overtime. The ticket says that a key account stays and plans are made around it, and
  NOTES.md lets one go only "once no move or trade of other accounts lessens the overtime". The program
  finds this plan itself with `--max-moves 0`, or with `--move-cost 20000`.
- **What it did:** all four plans give new1 to bob and new2 to ann, and move mill from bob to ann, 725.6 km
  farther, with the reason `overtime`. Nobody had overtime before the new accounts were placed. The widest
  gap is 7.8% where it could be 2.6%, and the gain is travel: 47.4 km against 82.5 km. `--max-moves 1` does
  the same.
- **How often:** in 47 of the 85,000 nearly full teams, of 2 to 10 people. All of them could have kept
  every key account with no overtime, and in 12 of the 47 one swap would have done it.

### For the owner to decide
These follow NOTES.md, so they aren't counted as bugs, but each could hurt a user.

1. **With key accounts, raising the limit can add overload.** Take ann at 47,5, bob at 53,9 and cy at
   50,15, with 1,000 h of capacity each. Ann has accounts of 700 h and 600 h at her base, and bob and cy each
   have one of 10 h at the other's base. With `--key-hours 500`, plan 1 has no overload at `--max-moves 1` or
   3, but 300 h at 2, since both moves go to saving travel on the 10 h accounts. NOTES.md's third open
   question only warns of a limit that's too low. Should overtime get its moves first?
2. **Sparing one key account can replace every row, whatever its goal.** Take bench/redraw.py's default
   files, with the capacities in homes.csv cut to 85%, and `--key-hours 20`. All twelve rows are one plan,
   which moves 148,721 accounts, 46 of them key. With `--move-cost 100` alone, the plans move 34,531, of
   which 47 are key. So the trade-offs vanish, and the report doesn't say why. Is one key account worth any
   number of others?
3. **A key account that has already moved is never traded, which can leave needless overload.** Take p0 at
   48,1 with 30 h of capacity, p1 at 52,6 with 20 h, and p2 at 55,10 with 10 h. P2 has accounts of 30 h at
   51,14 and 20 h at 46,13. With `--key-hours 30`, the 30 h go to p1 and the 20 h to p0, for 10 h of overload.
   The other way round has none, and moves the same two accounts.
4. **Overtime of up to 2% can stay though one swap would clear it.** Lock bug 1's first three accounts and
   leave out `--key-hours`. Bob gets 10 h of overload, which swapping the two new accounts would remove.

## 2027-01-08, a second review, at 3c0c514

### What was tried
The first review checked figures, overtime and odd files. This one looked at the bands, the costs and
the fractional table.
- About 2,900 inputs built from a known even plan, with cities, offices, postcodes, several continents and
  placeholder places. All but 19 cost at most 10% more than that plan.
- About 36,000 small teams, asking whether one more move would bring a plan into its band.
- 4,000 teams at seven limits each. A separate checker agreed with the reasons and distances of
  `--moves`, and the counts and loads of `--show`.
- 581 fractional tables against a plain one in Python, by a throwaway caller of `Table.each_row`.
- Accounts of 0 hours, odd values of `--within` and `--move-cost`, and teams of up to 20,000.
  There was no panic.

### Bugs
**1. One large account can keep every plan from evening the loads, though small accounts would do it.**

    { echo id,latitude,longitude,hours,language,owner,locked
      echo bank,47.5,5,600,,ann,
      for i in $(seq 80); do echo a$i,47,5,10,,ann,; echo b$i,53,9,10,,bob,; done
    } > accounts.csv
    printf 'id,latitude,longitude,capacity,languages\nann,47,5,1600,\nbob,53,9,1600,\n' > team.csv
    territories accounts.csv team.csv

- **The right answer:** ann has 1,400 h and bob 800 h. Giving bob 8, 19 or 28 of ann's 10 h accounts meets
  the bands of 20%, 10% and 2%, and 30 make the loads exactly even. The program finds the first three plans
  itself if bank is locked, or with `--key-hours 600`. README.md says that large accounts can make a plan
  miss, but here bank needn't move at all.
- **What it did:** all twelve plans move nothing and have a widest gap of 27.3%, and all nine steps say
  `no fairer`. So the report tells the user that no fairer plan is to be had, with no warning. It's the same
  with the small accounts scattered 10 km around the bases, or with 8,000 of 0.2 h.
- **How often:** of 7,895 drawn teams of 2 to 10, with the default goals, 389 had a row more than a point
  outside its band that a single move would have put wholly inside it, with no overtime. Of the 3,975 with
  at least 10 accounts a person, 48 did.

**2. An account of 0 hours is taken from its owner and given to someone far away, for nothing.**

    python3 bench/redraw.py tmp/small 2027 5000 25
    awk -F, -v OFS=, 'NR>1 && NR%10==1 {$4=0} 1' tmp/small/accounts.csv > zero.csv
    territories zero.csv tmp/small/homes.csv --moves 10

- **The right answer:** acct-000119 stays with rep-0005, who may keep it. Moving it changes no load and
  saves no travel, and SPEC.md says that every moved account starts an argument.
- **What it did:** plan 10, whose move cost is 1,000 km, lists
  `acct-000119  rep-0005  rep-0010  0.0 h  +544.8 km  other`. With the same edit to redraw.py's default
  files, plan 12 has 24 such moves, to owners up to 482 km farther away.

**3. Within one city, the fractional table is outside its stated tolerance.** I saw no harm to a plan.
- **The input:** ann at 40.75,-73.99 and bob at 40.76,-73.98, with 1,600 h each, and one new account of
  100 h at 40.755,-73.985, for `--within 100 --move-cost 0`.
- **The right answer:** at the command's own prices and blur, the plain table gives ann 49.990% of it. Rule 5
  and README.md allow a cell to be off by 0.05% of its account.
- **What it did:** it gives her 50.106%. Of the 581 tables, 123 had a cell outside the tolerance. The worst
  was 0.3% within one city, and 0.9% where work had to cross an ocean.

### For the owner to decide
1. **With no limit, or a higher one, there can be overload that a low limit avoids,** even without key
   accounts. Take ann at 47,5, bob at 53,9 and cy at 50,15, with 600, 1,000 and 800 h of capacity. At their own
   bases, ann has accounts of 400 h and 700 h, bob one of 650 h, and cy one of 300 h. With no limit or
   `--max-moves 3`, every plan moves three and has 50 h of overload. At 2 there's none, with 354 km of travel
   instead of 636 km and a smaller gap. NOTES.md does say that a chain of moves may be missed.
2. **Rule 8 can give up nearly all the fairness to save a little overload.** In a drawn team of 5,000 with
   30,000 accounts, the 2% goal by itself had a widest gap of 16.8%, and 137 h of overload in 7 million. With
   the default goals, every row had a gap of 100% and over ten times the uneven hours, and the report didn't
   say why.
3. **Very large teams are slow.** With 8 accounts a person, redraw.py's files took 13 s for 5,000 people and
   65 s for 10,000. I stopped 100,000 accounts for 20,000 people after 200 s. README.md's times end at 2,000.
