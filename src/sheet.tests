import sim
import server/scenarios {
  CommandResult, check_all_or_nothing, read_file, read_file_bytes, run_command, write_file,
}
import ./goals { choose_goals }
import ./main { accounts_csv, team_csv, with_tool }
import ./samples
import ./study

fn any_id() -> Text {
  starts = ["a", "7", "ID", "sep", "TRUE", "", " ", "-", "=", "é", "a name of about 30 characters"]
  parts = ["b", "1", "-", "-1", " ", ".", "_", "E5", "b", "1", "-", ",", ";", "\"", "@", "+", "\n"]
  var id: Text = sim.one_of(starts)
  for _ in 0..Sim.below(4) { id += sim.one_of(parts) }
  id
}

test "the pages are what one writer would make of all the lines" (seed: u16) {
  (drawn_team, accounts) = samples.draw(seed, 3, seed % 12)
  var names = Names()
  _ = names.read_languages("en;fr;de;eu")
  _ = names.departed.number(any_id())
  for _ in accounts { names.accounts.push(any_id()) }
  planner = Planner(drawn_team.map(person => sales.Person { ..person, id: any_id() }), accounts)
  rows = study.run(planner, choose_goals(planner, [100.0], [0.0, 500.0]))
  sheet = Sheet(planner, names, rows)

  var writer = csv.Writer.for_people(','), written = List<u8>()
  sheet.write_header(edit writer)
  for index in 0..accounts.size { sheet.write_line(index, edit writer) }
  sheet.write(bytes => written.extend(bytes), lines_per_page: 1 + Sim.below(5))
  expect written.utf8() == "\u{feff}{writer.take_text()}"
}

test "a writer leaves every short plain id as it is" {
  var ids: List<Text> = [""], writer = csv.Writer.for_people(',')
  for _ in 0..4 {
    ids = ids.flat_map(id => "aID7E_-. ".char_list().map(next => "{id}{next}"))
    for id in ids.filter(one => is_plain(one)) {
      writer.write_row([id, id, ""])
      expect writer.take_text() == "{id},{id},\r\n"
    }
  }
}

test "the saved sheet is marked as UTF-8, and has every account's owner in every plan"
    with scenarios {
  expected = """
    id,owner,plan 1,plan 2,unassignable
    a,ann,ann,ann,
    b,zed,ann,bo,
    c,ann,ann,bo,
    d,ann,ann,ann,
    e,bo,,,nobody with capacity speaks eu
    f,ann,,,"locked to ann, who doesn't speak fr"

    """
  with_tool(() => {
    expect run_command("accounts team --within 0 --within 100 --move-cost 0 --out o").exit_code == 0
    expect read_file_bytes("o") == concat(["\u{feff}", expected.replace("\n", "\r\n")])
  })
}

test "the sheet never replaces an input" with scenarios {
  with_tool(() => {
    expect run_command("accounts team --out {each("accounts", "team", "./team")}")
      == CommandResult { exit_code: 2, stderr: "territories: --out would overwrite an input\n" }
    expect read_file("accounts") == accounts_csv and read_file("team") == team_csv
  })
}

test "whatever fails, the sheet is the old one or the new one" with scenarios {
  with_tool(() => {
    write_file("o", "last year's")
    check_all_or_nothing("accounts team --within 5 --move-cost 0 --out o")
  })
}
