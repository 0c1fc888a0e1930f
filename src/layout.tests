import ./fairness { Shares }
import ./samples

fn rows_of(arranged: Layout) -> List<Row> {
  blocks = arranged.patches.flat_map(patch => patch.blocks)
  blocks.flat_map(block => List.filled_by(block.count(), lane => block.row(lane)))
}

test "each account in a pool has one lane" (seed: u16, count: u8) {
  (team, accounts) = samples.draw(seed, 5, 3 * Int(count))
  pools = Shares(team, accounts).pools
  listed = rows_of(Layout(team, accounts, pools)).map(row => row.account)
  expect listed.sorted() == pools.flat_map(pool => pool.accounts).sorted()
}

test "merging keeps all the hours, and about as many for each incumbent" {
  (team, accounts) = samples.draw(3, 5, 4000)
  arranged = Layout(team, accounts, Shares(team, accounts).pools)
  (rows, merged) = (rows_of(arranged), rows_of(arranged.merged(60.0, 50.0)))
  expect merged.size < rows.size / 2
  expect merged.sum(row => F64(row.hours)).is_near(arranged.hours, 0.1)

  holder = u32(each(0..5))
  held =
    [rows, merged].map(all => all.sum(row => if row.holder == holder { row.hours } else { 0.0 }))
  expect (held[0] - held[1]).abs() < 150.0
}
