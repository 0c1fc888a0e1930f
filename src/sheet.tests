import sim
import ./goals { choose_goals }
import ./samples
import ./study

fn any_id() -> Text {
  starts = ["a", "7", "ID", "sep", "TRUE", "", " ", "-", "=", "é", "a name of about 30 characters"]
  parts = ["b", "1", "-", "-1", " ", ".", "_", "E5", "b", "1", "-", ",", ";", "\"", "@", "+", "\n"]
  var id: Text = sim.one_of(starts)
  for _ in 0..Sim.below(4) { id += sim.one_of(parts) }
  id
}

test "the pages are what one writer would make of all the lines" (seed: u16) {
  (drawn_team, accounts) = samples.draw(seed, 3, seed % 12)
  var names = Names()
  _ = names.read_languages("en;fr;de;eu")
  _ = names.departed.number(any_id())
  for _ in accounts { names.accounts.push(any_id()) }
  planner = Planner(drawn_team.map(person => sales.Person { ..person, id: any_id() }), accounts)
  rows = study.run(planner, choose_goals(planner, [100.0], [0.0, 500.0]))
  sheet = Sheet(planner, names, rows)

  var writer = csv.Writer.for_people(','), written = List<u8>()
  sheet.write_header(edit writer)
  for index in 0..accounts.size { sheet.write_line(index, edit writer) }
  sheet.write(bytes => written.extend(bytes), lines_per_page: 1 + Sim.below(5))
  expect written.utf8() == "\u{feff}{writer.take_text()}"
}

test "a writer leaves every short plain id as it is" {
  var ids: List<Text> = [""], writer = csv.Writer.for_people(',')
  for _ in 0..4 {
    ids = ids.flat_map(id => "aID7E_-. ".char_list().map(next => "{id}{next}"))
    for id in ids.filter(one => is_plain(one)) {
      writer.write_row([id, id, ""])
      expect writer.take_text() == "{id},{id},\r\n"
    }
  }
}
