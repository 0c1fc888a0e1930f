test "picks are stored whole, in a team of any size" (people: [u32; 4]) {
  picks = Picks { likely: [people[0], people[1], people[2]], outsider: people[3] }
  var list = PickList(2, Int(people.max() else 0) + 1)
  list.set(1, picks)
  expect list.at(1) == picks and list.at(0) == Picks { likely: [0, 0, 0], outsider: 0 }
}
