import sim
import server/scenarios { CommandResult }
import ./main { account_header, distant_pair, run_on, team_header, with_tool }

fn team_from(text: Str) -> (List<Person>, Names) {
  var names = Names()
  team = read_team(text, edit names)
  (team, names)
}

fn accounts_from(rows: Str, header: Str = account_header) -> (List<Account>, Names) {
  var names = Names()
  team = read_team(team_header + "ann,0,0,1,\nbo,0,0,1,", edit names)
  accounts = read_accounts(header + rows, team, edit names)
  (accounts, names)
}

fn complaint(rows: Str) -> Text {
  _ = accounts_from(rows) catch e { return e.message }
  "accepted"
}

test "a team is read as a spreadsheet saves it" {
  text = "\u{feff}Capacity, ID ,Note,Latitude,Longitude,Languages\r\n"
    + "1200.5, ann ,x,51.5,-0.1,\"EN, fr; De;\"\r\n,,,,,\r\n"
  base = earth.place(51.5, -0.1)
  (team, names) = team_from(text)
  expect team == [Person { id: "ann", base, capacity: 120_050, languages: Languages([1, 2, 3]) }]
  expect names.languages.texts == ["", "en", "fr", "de"]
}

test "an account has its work, language, owner and lock" {
  (accounts, names) = accounts_from("a,1,2,0.25, FR ,bo,yes\nb,1,2,7,,zed,no\nc,1,2,0,,,")
  place = earth.place(1.0, 2.0)
  expect accounts == [
    Account { place, work: 25, language: 1, incumbent: :person(1), is_locked: true },
    Account { place, work: 700, incumbent: :departed(0) },
    Account { place, work: 0 },
  ]
  expect [0, 1, 2].map(at => names.accounts.at(at)) == ["a", "b", "c"]
  expect names.languages.texts == ["", "fr"] and names.departed.texts == ["zed"]
}

test "a missing column is refused, even with no rows" {
  expect accounts_from("", "id,latitude,longitude,hours,language,owner,lock\n") fails InvalidInput {
    message: "there's no locked column",
  }

  expect team_from("") fails InvalidInput { message: "there's no id column" }
}

test "rows that contradict themselves or each other are refused" {
  expect complaint("a,0,0,1,,,\na,0,0,1,,,") == "line 3: a is listed twice"
  expect complaint("a,0,0,1,,,yes") == "line 2: a is locked, but has no owner"
  expect complaint("a,0,0,1,en;fr,,") == "line 2: a has more than one language"
  expect team_from(team_header + "ann,0,0,1,\nann,0,0,1,") fails InvalidInput {
    message: "line 3: ann is listed twice",
  }
}

test "a bad cell is refused by its line and column" {
  (row, column) = each(
    (" ,0,0,1,,,", "id"),
    ("a,90.1,0,1,,,", "latitude"),
    ("a,NaN,0,1,,,", "latitude"),
    ("a,0,-181,1,,,", "longitude"),
    ("a,0,0,-1,,,", "hours"),
    ("a,0,0,,,,", "hours"),
    ("a,0,0,0.001,,,", "hours"),
    ("a,0,0,1000000000.01,,,", "hours"),
    ("a,0,0,1,,ann,maybe", "locked"),
  )
  message = complaint(row)
  expect message.contains("line 2") and message.contains(column)
}

test "damaged input is read or refused, and never panics" (position: u16, new_byte: u8?) {
  var rows = copy "a,1.5,-2,0.25,fr,bo,yes\n\"b\",1,2,7,,zed,no\n".bytes
  index = Int(position) % rows.size
  if new_byte is some(byte) { rows[index] = byte } else { rows.truncate(index) }
  _ = complaint(rows.utf8_lossy())
  _ = is_read_quickly(account_header + rows.utf8_lossy(), 9)
}

// Returns whether the quick reader took the file. If it did, it has to agree with the plain one.
fn is_read_quickly(text: Str, piece_bytes: Size) -> Bool {
  people: Map<Text, u32> = Map.of_pairs([("ann", u32(0)), ("b\"o", u32(1)), ("b\"\"o", u32(2))])
  var names = Names()
  _ = names.read_languages("fr")
  var plain_names = copy names
  some(accounts) = quick_input.read_accounts(text, people, edit names, piece_bytes) else {
    expect names == plain_names
    return false
  }

  expect accounts == read_any_accounts(text, people, edit plain_names)
  expect names == plain_names
  true
}

test "the usual kinds of file are read quickly" {
  text = "\u{feff}Note, ID ,latitude,longitude,hours,language,owner,locked\r\n"
    + "\"two\nlines\",\"Acme, \"\"Inc\"\"\",51.5,-0.12345678901234567,3.5,EN,zed,\r\n\r\n,,,,,,,\n"
    + ", Müller ,\"-90\",180,1000000000,fr,ann,TRUE\n,c,0,0,0,de,amy,no"
  expect is_read_quickly(text, each(1, 40, 9999))
}

test "unused columns don't keep a file from being read quickly" {
  text = "note,Note,,," + account_header + "x,y,,,a,0,0,1,,,\nthe south,,,,,,,,,,\n"
  expect is_read_quickly(text, 9999)
}

test "a message counts the blank lines before the header, and the line breaks in it" {
  header = "\u{feff}\r\n\n\"a\r\nnote\"," + account_header
  expect accounts_from("x,a,0,0,1,,,yes", header) fails InvalidInput {
    message: "line 5: a is locked, but has no owner",
  }
}

// Returns one of the usual cells, or now and then an odd one.
fn any_cell(usual: [Str]) -> Text {
  odd = [
    "",
    " ",
    "\"",
    "\"\"",
    "\r",
    "\n",
    ",",
    "-",
    "-0",
    "+1",
    ".5",
    "5.",
    "1.2.3",
    "1e1",
    "-1e-05",
    "inf",
    "NaN",
    "1,5",
    "1_0",
    "0x1",
    "1.500",
    "0.001",
    "91",
    "007",
    "1000000000.01",
    "99999999999999999999",
    "en;fr",
    "\u{feff}a",
    "\u{a0}",
    "\u{c}1",
    "null",
    "maybe",
    "b\"o",
  ]
  cell = sim.one_of(if Sim.below(25) == 0 { odd[..] } else { usual })
  quoted = cell.replace("\"", "\"\"")
  sim.one_of(["{cell}", "{cell}", " {cell}\t", "\"{quoted}\"", "\" {quoted} \""])
}

test "the quick reader agrees with the plain one, or leaves the file to it" (size: u8) {
  var text: Text = account_header
  for _ in 0..size % 5 {
    cells = [
      any_cell(["a", "b", "c", "d", "é", "a long id 1", "a long id 2"]),
      any_cell(["0", "-12.5", "89.9999999999999", "47.123456789012345678"]),
      any_cell(["180", "-0.00001", "{Sim.below(180)}.{Sim.below(999_999_999)}"]),
      any_cell(["0", "7", "0.5", "12.25"]),
      any_cell(["", "en", "FR", "de;"]),
      any_cell(["", "ann", "ann", "zed", "amy"]),
      any_cell(["", "", "yes", "No", "t", "F", "y", "n", "on", "OFF", "1", "0", "True", "false"]),
    ]
    text += cells.join(",") + sim.one_of(["\n", "\n", "\r\n", "\r\n", "\n\n", "\n,,,,,,\n", ""])
  }

  _ = is_read_quickly(text, Int(size) + 1)
}

// Each piece meets the languages and the departed owners in its own order, and has gaps to close.
test "many pieces are joined as the plain reader would read them" (piece_bytes: u8) {
  var text: Text = account_header
  for at in 0..300 {
    owner = sim.one_of(["ann", "gone {Sim.below(40)}"])
    text += "a{at},{at % 90},0,{at},tongue {Sim.below(150)},{owner},{sim.one_of(["yes", ""])}"
    text += sim.one_of(["\n", "\n", "\r\n", "\n\n\n", "\n,,,,,,\n"])
  }

  expect is_read_quickly(text, 4 * Int(piece_bytes) + 1)
}

// All that reading a file gives.
type Reading = team(List<Person>, Names) | accounts(List<Account>, Names) | refused(Text)

fn read_file_of(is_team: Bool, text: Str) -> Reading {
  {
    if is_team {
      (team, names) = team_from(text)
      Reading.team(team, names)
    } else {
      (accounts, names) = accounts_from(text, header: "")
      Reading.accounts(accounts, names)
    }
  } catch e {
    Reading.refused(e.message)
  }
}

// Draws a header and its rows, some of which are blank or have a mistake.
fn draw_rows(is_team: Bool) -> List<List<Text>> {
  header = if is_team { team_header } else { account_header }
  var rows: List<List<Text>> = [header.trim().split(',').map(heading => "{heading}")]
  for at in 0..Sim.below(5) {
    var cells: List<Text> = ["r{at}", "1", "-2.5", "7", sim.one_of(["", "en", "FR"])]
    if not is_team {
      cells += [sim.one_of(["ann", "zed"]), sim.one_of(["", "yes"])]
    }

    match Sim.below(8) {
      0 => cells = cells.map(_ => "")
      1 => cells = cells.map(_ => " ")
      2 => cells[Sim.below(5)] = "r0"
      else => {}
    }

    rows.push(cells)
  }

  rows
}

test "adding columns that aren't used never changes what's read" (is_team: Bool) {
  of_other_file = if is_team { "hours" } else { "capacity" }
  extras = ["notes", "Notes", " notes", "", " ", of_other_file, "id 2", "\"a,\"\"b\"", "\"id\nx\""]
  width = 1 + Sim.below(4)
  places = List.filled_by(width, _ => Sim.below(6 + 2 * Int(not is_team)))
  var narrow = "", wide = ""
  for row in draw_rows(is_team) {
    var cells = copy row
    for place in places { cells.insert(place, sim.one_of(extras)) }
    line = cells.join(",")
    wide += "{line}\n"

    // Blank lines make up for the cells' line breaks, so a message has to name the same line.
    narrow += row.join(",") + "\n".repeat(1 + line.count("\n"))
  }

  expect read_file_of(is_team, wide) == read_file_of(is_team, narrow)
}

test "every used heading is refused by name if it appears twice, however it's typed" {
  is_team = each(true, false)
  header = if is_team { team_header.trim() } else { account_header.trim() }
  for heading in header.split(',') {
    for again in ["{heading}", " {heading.upper_ascii()}\t", "\"{heading}\""] {
      for text in ["{again},{header}\n", "x,x,{header},{again}\n"] {
        expect read_file_of(is_team, text) == :refused("there's more than one {heading} column")
      }
    }
  }
}

// Each list spells one language in several ways.
const spellings: List<List<Text>> = [["en", "EN", " En "], ["võro", "VÕRO", "vo\u{303}ro"], ["fr"]]

type Mentions = List<Int> where it.size <= 5

test "an account is read by which languages it names, however often and however spelled" (
  mentions: Mentions,
) {
  named = mentions.map(mention => mention.floor_mod(spellings.size))
  cell = named.map(at => sim.one_of(spellings[at]) + sim.one_of([";", ",", "; ;"])).join("")
  text = account_header + "a,0,0,1,\"{cell}\",,"
  if named.any(at => at != named[0]) {
    expect read_file_of(false, text) == :refused("line 2: a has more than one language")
  } else {
    plain = if named.first() is some(at) { spellings[at][0] } else { "" }
    expect read_file_of(false, text) == read_file_of(false, account_header + "a,0,0,1,{plain},,")
    expect is_read_quickly(text, 9999)
  }
}

test "given hours are read just as an account's are" {
  text = each("7", "120.01", "120.500", "120.005", ".5", "-1", "1e3", "1e-2", "1\n2", "1,5", "")
  in_file: Work? = accounts_from("a,0,0,\"{text}\",,,").0[0].work catch _ { none }
  expect GivenHours.read(text).map(given => given.work()) == in_file
}

const two_people = "ann,48.5,2.0,200,fr\nbob,51.0,4.0,200,en\n"

const one_goal = "--within 10 --move-cost 0"

const two_accounts_report = """
  2 accounts with 200.0 h of work, for 2 salespeople with 400.0 h of capacity

  Plan  Move cost  Within  Widest gap  Uneven   Travel  Moved  Overload
  1          0 km     10%        0.0%   0.0 h  83.4 km      1       0 h

  """

test "unused columns may share a heading" with scenarios {
  accounts = """
    id,latitude,longitude,hours,language,owner,locked,notes,Notes
    a1,50.0,4.0,100,en,ann,,x,y
    a2,48.0,2.0,100,,ann,,x,y

    """
  team = """
    id,latitude,longitude,capacity,languages,region,region
    ann,48.5,2.0,200,fr,north,west
    bob,51.0,4.0,200,en,north,west

    """
  with_tool(() => {
    expect run_on(accounts, team, one_goal, headers: ("", ""))
      == CommandResult { stdout: two_accounts_report }
  })
}

test "a used heading that appears twice is refused by name" with scenarios {
  accounts = """
    id,latitude,longitude,hours,language,owner,locked,hours
    a1,50.0,4.0,100,en,ann,,5
    a2,48.0,2.0,100,,ann,,5

    """
  with_tool(() => {
    expect run_on(accounts, two_people, one_goal, headers: ("", team_header)) == CommandResult {
      exit_code: 1,
      stderr: "territories: accounts: there's more than one hours column\n",
    }
  })
}

test "a row with nothing but a note in an unused column is blank" with scenarios {
  accounts = """
    id,latitude,longitude,hours,language,owner,locked,notes
    a1,50.0,4.0,100,en,ann,,
    ,,,,,,,the south
    a2,48.0,2.0,100,,ann,,

    """
  with_tool(() => {
    expect run_on(accounts, two_people, one_goal, headers: ("", team_header))
      == CommandResult { stdout: two_accounts_report }
  })
}

test "an account's language may be written twice" with scenarios {
  accounts = "a1,50.0,4.0,100,en;EN,ann,\na2,48.0,2.0,100,,ann,\n"
  with_tool(() => {
    expect run_on(accounts, two_people, one_goal) == CommandResult { stdout: two_accounts_report }
  })
}

test "a lock may be spelled yes, y, true, t, 1 or on, in either case" with scenarios {
  accounts = """
    a1,53,9,10,,ann,yes
    a2,53,9,10,,ann,Y
    a3,53,9,10,,ann,true
    a4,53,9,10,,ann,T
    a5,53,9,10,,ann,1
    a6,53,9,10,,ann,On
    a7,53,9,10,,ann,no
    a8,53,9,10,,ann,N
    a9,53,9,10,,ann,FALSE
    a10,53,9,10,,ann,f
    a11,53,9,10,,ann,0
    a12,53,9,10,,ann,off
    """
  expected = """
    12 accounts with 120.0 h of work, for 2 salespeople with 3,200.0 h of capacity

    Plan  Move cost  Within  Widest gap  Uneven    Travel  Moved  Overload
    1          0 km    100%        0.0%   0.0 h  362.8 km      6       0 h

    Plan 1 moves 6 accounts
    Account  From  To    Hours   Distance  Reason
    a7       ann   bob  10.0 h  -725.6 km  nearer
    a8       ann   bob  10.0 h  -725.6 km  nearer
    a9       ann   bob  10.0 h  -725.6 km  nearer
    a10      ann   bob  10.0 h  -725.6 km  nearer
    a11      ann   bob  10.0 h  -725.6 km  nearer
    a12      ann   bob  10.0 h  -725.6 km  nearer

    """
  options = "--within 100 --move-cost 0 --moves 1"
  with_tool(() => {
    expect run_on(accounts, distant_pair, options) == CommandResult { stdout: expected }
  })
}

test "a file with any other spelling of a lock, or with a repeated id, is refused" with scenarios {
  (accounts, word) =
    each(("a1,47,5,10,,ann,x", "locked"), ("a1,47,5,10,,ann,\na1,53,9,10,,bob,", "twice"))
  with_tool(() => {
    refused = run_on(accounts, distant_pair, "")
    expect refused.exit_code == 1 and refused.stdout == "" and refused.stderr.contains(word)
  })
}

test "files as a spreadsheet saves them give a plan, even across the date line" with scenarios {
  accounts = "\u{feff}Owner, ID ,Hours,Locked,Language,Longitude,Latitude\r\n"
    + "ann,\"Reef, Ltd\",100,,FR,179.6,-17\r\n,,,,,,\r\n bob , Isle ,100.00,,En,-179.5,-17\r\n"
  team = "Languages,Capacity,Id,Latitude,Longitude\r\n"
    + "\"EN, fr\",400,ann,-17,-179\r\nen; FR,400,bob,-17,178\r\n"
  expected = """
    2 accounts with 200.0 h of work, for 2 salespeople with 800.0 h of capacity

    Plan  Move cost  Within  Widest gap  Uneven    Travel  Moved  Overload
    1          0 km      2%        0.0%   0.0 h  111.7 km      2       0 h

    Plan 1 moves 2 accounts
    Account    From  To     Hours   Distance  Reason
    Reef, Ltd  ann   bob  100.0 h   +21.3 km  balance
    Isle       bob   ann  100.0 h  -212.7 km  nearer

    """
  options = "--within 2 --move-cost 0 --moves 1"
  with_tool(() => {
    expect run_on(accounts, team, options, headers: ("", "")) == CommandResult { stdout: expected }
  })
}
