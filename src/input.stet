// Reads the two CSV files. Every column is required, even if its cells may be empty, so that a
// misspelled heading can't quietly drop the locks or the languages.
import csv
import ./earth { Latitude, Longitude }
import ./names { Names }
import ./quick_input
import ./sales { Account, Incumbent, Languages, Person, Work }

pub data InvalidInput { message: Text }

type Hundredths = Decimal(2)
type Hours = Hundredths where 0 <= it <= 1_000_000_000, "must be from 0 to 1,000,000,000"
type Id = Text where not it.is_empty(), "can't be blank"

data PersonRow {
  id: Id,
  latitude: Latitude,
  longitude: Longitude,
  capacity: Hours,
  languages: Text,
}

data AccountRow {
  id: Id,
  latitude: Latitude,
  longitude: Longitude,
  hours: Hours,
  language: Text,
  owner: Text,
  locked: Bool?,
}

PersonRow is csv.Csv
AccountRow is csv.Csv

// Checks that each used column is there once, and returns the text with the others' headings left
// empty, since `csv.named_reader` lets no other name be repeated. Each row stays on its line.
fn with_used_headings(text: Str, used: [Text]) -> Text {
  var reader = csv.reader(text, ',')
  _ = reader.next()
  headings = reader.row.map(cell => cell.trim().lower_ascii())
  if used.first_where(column => headings.count(heading => heading == column) > 1) is some(column) {
    fail InvalidInput { message: "there's more than one {column} column" }
  }

  if used.first_where(column => not headings.has(column)) is some(column) {
    fail InvalidInput { message: "there's no {column} column" }
  }

  // Blank lines may come before the header, and a quoted heading may have line breaks.
  header_lines = reader.line + reader.row.sum(cell => cell.count("\n"))
  var body = text
  for _ in 0..header_lines { body = body.cut('\n').1 else "" }
  header = headings.map(heading => if used.has(heading) { heading[..] } else { "" }).join(",")
  header + "\n".repeat(header_lines) + body
}

// Returns each row with the number of its line. It skips a row whose used cells are all blank.
fn numbered_rows<Row: csv.Csv + Owned>(text: Str) -> List<(Int, Row)> {
  var rows = List<(Int, Row)>()
  used = csv.column_names<Row>()
  {
    renamed = with_used_headings(text, used)
    var reader = csv.named_reader(renamed, ',')
    while reader.next() {
      if used.all(column => reader.get(column) is some(cell) and cell.is_blank()) { continue }
      rows.push((reader.line, reader.decode<Row>(csv.RecordOptions { trim_cells: true })))
    }
  } catch e {
    match e {
      InvalidInput(invalid) => fail invalid
      csv.ParseError(malformed) => fail InvalidInput { message: "{malformed}" }
      csv.RecordError(unfit) => fail InvalidInput { message: "{unfit}" }
    }
  }

  rows
}

fn invalid_line(line: Int, message: Str) -> InvalidInput {
  InvalidInput { message: "line {line}: {message}" }
}

fn to_work(hours: Hours) -> Work { hours.units }

// Hours that are given outside the files.
pub type GivenHours { hours: Hours }

data HoursRow { hours: Hours }

HoursRow is csv.Csv

pub fn GivenHours.work(self) -> Work { to_work(@hours) }

pub GivenHours is Shown {
  fn text(self) -> Text { @hours.text() }
}

pub GivenHours is FromText {
  misfit = "must be from 0 to 1,000,000,000, with up to two decimals"

  // It's read as a cell, since `Hours.read` takes spellings that the files refuse, such as 1e3.
  fn read(text: Str) -> GivenHours? {
    cell = text.replace("\"", "\"\"")
    rows = csv.decode<HoursRow>("hours\n\"{cell}\"", ',') catch _ { return none }
    rows.first().map(row => GivenHours { hours: row.hours })
  }
}

pub fn read_team(text: Str, edit names: Names) -> List<Person> {
  var team = List<Person>(), ids = Set<Text>()
  for (line, row) in numbered_rows<PersonRow>(text) {
    if not ids.add(row.id) { fail invalid_line(line, "{row.id} is listed twice") }
    team.push(Person {
      id: row.id,
      base: earth.place(row.latitude, row.longitude),
      capacity: to_work(row.capacity),
      languages: Languages(names.read_languages(row.languages)),
    })
  }

  team
}

fn find_incumbent(positions: Map<Text, u32>, owner: Str, edit names: Names) -> Incumbent {
  if owner.is_empty() { return :nobody }
  if positions.get(owner) is some(position) {
    :person(position)
  } else {
    :departed(names.departed.number(owner))
  }
}

pub fn read_accounts(text: Str, team: [Person], edit names: Names) -> List<Account> {
  var positions = Map<Text, u32>()
  for position, person in team { positions[person.id] = u32(position) }
  quick_input.read_accounts(text, positions, edit names)
    else read_any_accounts(text, positions, edit names)
}

fn read_any_accounts(text: Str, positions: Map<Text, u32>, edit names: Names) -> List<Account> {
  var accounts = List<Account>(), ids = Set<Text>()
  for (line, row) in numbered_rows<AccountRow>(text) {
    if not ids.add(row.id) { fail invalid_line(line, "{row.id} is listed twice") }

    is_locked = row.locked == true
    if is_locked and row.owner.is_empty() {
      fail invalid_line(line, "{row.id} is locked, but has no owner")
    }

    languages = names.read_languages(row.language)
    if languages.size > 1 {
      fail invalid_line(line, "{row.id} has more than one language")
    }

    names.accounts.push(row.id)
    accounts.push(Account {
      place: earth.place(row.latitude, row.longitude),
      work: to_work(row.hours),
      language: languages.first() else sales.any_language,
      incumbent: find_incumbent(positions, row.owner, edit names),
      is_locked,
    })
  }

  accounts
}
