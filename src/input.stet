// Reads the two CSV files. Every column is required, even if its cells may be empty, so that a
// misspelled heading can't quietly drop the locks or the languages.
import csv
import ./earth { Latitude, Longitude }
import ./names { Names }
import ./quick_input
import ./sales { Account, Incumbent, Languages, Person, Work }

pub data InvalidInput { message: Text }

type Hundredths = Decimal(2)
type Hours = Hundredths where 0 <= it <= 1_000_000_000, "must be from 0 to 1,000,000,000"
type Id = Text where not it.is_empty(), "can't be blank"

data PersonRow {
  id: Id,
  latitude: Latitude,
  longitude: Longitude,
  capacity: Hours,
  languages: Text,
}

data AccountRow {
  id: Id,
  latitude: Latitude,
  longitude: Longitude,
  hours: Hours,
  language: Text,
  owner: Text,
  locked: Bool?,
}

PersonRow is csv.Csv
AccountRow is csv.Csv

// Returns each row with the number of its line.
fn numbered_rows<Row: csv.Csv + Owned>(text: Str) -> List<(Int, Row)> {
  var rows = List<(Int, Row)>()
  {
    var reader = csv.named_reader(text, ',')
    reader.rename_columns(name => name.trim().lower_ascii())
    for column in csv.column_names<Row>() {
      if not reader.names.has(column) {
        fail InvalidInput { message: "there's no {column} column" }
      }
    }

    while reader.next() {
      if reader.row.all(cell => cell.is_blank()) { continue }
      rows.push((reader.line, reader.decode<Row>(csv.RecordOptions { trim_cells: true })))
    }
  } catch e {
    match e {
      InvalidInput(invalid) => fail invalid
      csv.ParseError(malformed) => fail InvalidInput { message: "{malformed}" }
      csv.RecordError(unfit) => fail InvalidInput { message: "{unfit}" }
    }
  }

  rows
}

fn invalid_line(line: Int, message: Str) -> InvalidInput {
  InvalidInput { message: "line {line}: {message}" }
}

fn to_work(hours: Hours) -> Work { hours.units }

pub fn read_team(text: Str, edit names: Names) -> List<Person> {
  var team = List<Person>(), ids = Set<Text>()
  for (line, row) in numbered_rows<PersonRow>(text) {
    if not ids.add(row.id) { fail invalid_line(line, "{row.id} is listed twice") }
    team.push(Person {
      id: row.id,
      base: earth.place(row.latitude, row.longitude),
      capacity: to_work(row.capacity),
      languages: Languages(names.read_languages(row.languages)),
    })
  }

  team
}

fn find_incumbent(positions: Map<Text, u32>, owner: Str, edit names: Names) -> Incumbent {
  if owner.is_empty() { return :nobody }
  if positions.get(owner) is some(position) {
    :person(position)
  } else {
    :departed(names.departed.number(owner))
  }
}

pub fn read_accounts(text: Str, team: [Person], edit names: Names) -> List<Account> {
  var positions = Map<Text, u32>()
  for position, person in team { positions[person.id] = u32(position) }
  quick_input.read_accounts(text, positions, edit names)
    else read_any_accounts(text, positions, edit names)
}

fn read_any_accounts(text: Str, positions: Map<Text, u32>, edit names: Names) -> List<Account> {
  var accounts = List<Account>(), ids = Set<Text>()
  for (line, row) in numbered_rows<AccountRow>(text) {
    if not ids.add(row.id) { fail invalid_line(line, "{row.id} is listed twice") }

    is_locked = row.locked == true
    if is_locked and row.owner.is_empty() {
      fail invalid_line(line, "{row.id} is locked, but has no owner")
    }

    languages = names.read_languages(row.language)
    if languages.size > 1 {
      fail invalid_line(line, "{row.id} has more than one language")
    }

    names.accounts.push(row.id)
    accounts.push(Account {
      place: earth.place(row.latitude, row.longitude),
      work: to_work(row.hours),
      language: languages.first() else sales.any_language,
      incumbent: find_incumbent(positions, row.owner, edit names),
      is_locked,
    })
  }

  accounts
}
