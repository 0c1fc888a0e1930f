// Reads a file of accounts on all cores, if it's correct and written in the usual way. For any
// other it returns none, and `input` then reads it a row at a time and says what's wrong.
import csv
import parallel
import csv/split
import sorted/numbers
import ./earth { Latitude, Longitude, Place }
import ./names { Labels, Names }
import ./sales { Account, Incumbent, Language, Work }

table Field | heading: Str {
  id        | "id"
  latitude  | "latitude"
  longitude | "longitude"
  hours     | "hours"
  language  | "language"
  owner     | "owner"
  locked    | "locked"
}

// Each field's position in a row, and the number of cells that a row has.
data Header { positions: List<Size>, width: Size }

fn read_header(line: Str) -> Header? {
  reader = csv.named_reader(line, ',') catch _ { return none }
  headings = reader.names.map(name => name.trim().lower_ascii())
  positions: List<Size> =
    Field.all.filter_map(field => headings.find_where(name => name == field.heading))
  if Set.of(headings).size < headings.size or positions.size < Field.all.size { return none }
  Header { positions, width: headings.size }
}

// Where a cell's text is, without its quotes.
data Cell { start: Size = 0, end: Size = 0 }

const blanks = ascii_set(" \t")
const cell_ends = ascii_set(",\r\n\"")

// Returns the cell that starts here, and the position after it.
inline fn scan_cell(bytes: [u8], start: Size) -> (Cell, Size)? {
  if bytes.get(start) != '"' {
    end = start + bytes[start..].find_in_or_end(cell_ends)
    return (Cell { start, end }, end)
  }

  var after = start
  while bytes.get(after) == '"' { after += 2 + (try bytes[after + 1..].find('"')) }
  (Cell { start: start + 1, end: after - 1 }, after)
}

// Returns the position after the line ending that's here, or after the last line.
fn after_line_end(bytes: [u8], at: Size) -> Size? {
  if at == bytes.size { return at }
  if bytes[at] == '\n' { return at + 1 }
  if bytes[at] == '\r' and bytes.get(at + 1) == '\n' { at + 2 } else { none }
}

// Fills in all the cells from the row that starts here, and returns where the next one starts.
fn scan_row(bytes: [u8], start: Size, edit cells: [Cell]) -> Size? {
  var at = start
  for index, edit cell in cells {
    if index > 0 {
      if bytes.get(at) != ',' { return none }
      at += 1
    }

    (cell, at) = try scan_cell(bytes, at)
  }

  after_line_end(bytes, at)
}

// A number with this many digits is exact as a float.
const max_exact_digits = 15
const powers_of_ten: List<F64> = List.filled_by(max_exact_digits + 1, power => F64(10.pow(power)))

// The digits of a number such as 12.50, of which `places` are after the point.
data Digits { value: Int, places: Size }

inline fn read_digits(bytes: [u8]) -> Digits? {
  if bytes.is_empty() or bytes.size > max_exact_digits { return none }
  var value = 0, places = 0
  for at, byte in bytes {
    if byte.is_digit() {
      value = value * 10 + (byte - '0')
    } else if byte == '.' and places == 0 and 0 < at < bytes.size - 1 {
      places = bytes.size - 1 - at
    } else {
      return none
    }
  }

  Digits { value, places }
}

// Dividing two exact numbers rounds just as reading the decimal does.
fn read_degrees(cell: Str) -> F64? {
  is_negative = cell.starts_with("-")
  digits = read_digits(cell.bytes[Int(is_negative)..]) else return cell.to_float()
  degrees = F64(digits.value) / powers_of_ten[digits.places]
  if is_negative { -degrees } else { degrees }
}

fn read_work(cell: Str) -> Work? {
  digits = try read_digits(cell)
  Work.of(digits.value * (try [100, 10, 1].get(digits.places)))
}

// Reads one piece of the file, and numbers its names by itself.
type Reader {
  text: Str,
  positions: [Size],
  people: read Map<Text, u32>,
  cells: List<Cell>,
  languages: Map<Text, Language> = Map(),  // by how they're spelled in the file
  names: Names = Names(),
  id_hashes: List<u64> = [],
}

inline fn Reader.trimmed(self, field: Field) -> Cell {
  var cell = copy @cells[@positions[Int(field)]]
  while cell.start < cell.end and blanks.has(@text[cell.start]) { cell.start += 1 }
  while cell.start < cell.end and blanks.has(@text[cell.end - 1]) { cell.end -= 1 }
  cell
}

inline fn Cell.within(self, text: Str) -> Str {
  text.slice(@start, @end) else panic("a cell is between ASCII characters")
}

fn unquoted(cell: Str) -> Text { cell.replace("\"\"", "\"") }

fn Reader.language(edit self, cell: Str) -> Language? {
  if @languages.get(cell) is some(known) { return known }
  found = @names.read_languages(unquoted(cell))
  if found.size > 1 { return none }
  @languages.get_or_insert(cell, found.first() else sales.any_language)
}

fn Reader.incumbent(edit self, cell: Str) -> Incumbent? {
  if cell.is_empty() { return :nobody }
  if cell.has('"') { return none }
  if @people.get(cell) is some(person) {
    :person(person)
  } else {
    :departed(@names.departed.number(cell))
  }
}

fn hash(bytes: [u8]) -> u64 {
  var mixed = u64(bytes.size)
  for at in 0..bytes.size by 8 {
    mixed = ((mixed ^ bytes[at..].load_le64_padded()) *% 0x9e37_79b9_7f4a_7c15).rotate_left(29)
      *% 0xbf58_476d_1ce4_e5b9
  }

  mixed
}

fn Reader.add_id(edit self, id: Str) {
  @id_hashes.push(hash(id))
  if id.has('"') { @names.accounts.push(unquoted(id)) } else { @names.accounts.push(id) }
}

fn Reader.account(edit self, text: Str) -> Account? {
  id = @trimmed(:id).within(text)
  latitude = try Latitude.of(try read_degrees(@trimmed(:latitude).within(text)))
  longitude = try Longitude.of(try read_degrees(@trimmed(:longitude).within(text)))
  work = try read_work(@trimmed(:hours).within(text))
  language = try @language(@trimmed(:language).within(text))
  incumbent = try @incumbent(@trimmed(:owner).within(text))
  locked = @trimmed(:locked).within(text)
  is_locked = not locked.is_empty() and try locked.to_bool()
  if id.is_empty() or (is_locked and incumbent is :nobody) { return none }

  @add_id(id)
  Account { place: earth.place(latitude, longitude), work, incumbent, language, is_locked }
}

// What a piece of the file has besides its accounts. There's a hash for each of those.
data Piece { names: Names, id_hashes: List<u64> }

// `accounts` has room for as many as the text could have.
fn read_piece(
  text: Str,
  header: Header,
  people: Map<Text, u32>,
  edit accounts: [Account],
) -> Piece? {
  cells = List.filled(header.width, Cell {})
  var reader = Reader { text, positions: header.positions, people, cells }, at = 0
  while at < text.size {
    if after_line_end(text, at) is some(next) {
      at = next
      continue
    }

    at = try scan_row(text, at, edit reader.cells)
    if reader.cells.all(cell => cell.start == cell.end) { continue }
    account = try reader.account(text)
    accounts[reader.id_hashes.size - 1] = account
  }

  Piece { names: take reader.names, id_hashes: take reader.id_hashes }
}

// What a piece's numbers stand for among the whole file's names.
data Renumbering { languages: List<Language>, departed: List<u32> }

fn Renumbering.apply(self, edit accounts: [Account]) {
  for edit account in accounts {
    account.language = @languages[account.language]
    if account.incumbent is :departed(number) { account.incumbent = :departed(@departed[number]) }
  }
}

fn may_repeat_an_id(pieces: [Piece]) -> Bool {
  var hashes = List<u64>()
  hashes.reserve_exact(pieces.sum(piece => piece.id_hashes.size))
  for piece in pieces { hashes.extend(piece.id_hashes) }
  numbers.sort_u64s(edit hashes)
  count = hashes.size
  hashes.dedup()
  hashes.size < count
}

// Adds the pieces' names to the file's, and closes the gaps that are left by lines with no account.
fn join(take pieces: List<Piece>, bounds: [Int], edit accounts: List<Account>, edit names: Names) {
  renumberings = pieces.map(piece => Renumbering {
    languages: piece.names.languages.texts.map(text => names.languages.number(text)),
    departed: piece.names.departed.texts.map(text => names.departed.number(text)),
  })

  parallel.parts(edit accounts, bounds, (at, edit part) => renumberings[at].apply(edit part))
  names.accounts.reserve(
    pieces.sum(piece => piece.id_hashes.size),
    pieces.sum(piece => piece.names.accounts.byte_count()),
  )
  var count = 0
  for at, piece in take pieces {
    if count < bounds[at] { accounts.copy_items(bounds[at], count, piece.id_hashes.size) }
    count += piece.id_hashes.size
    names.accounts.append(piece.names.accounts)
  }

  accounts.truncate(count)
}

fn cut_between_rows(text: Str, piece_bytes: Size) -> List<Str> {
  var pieces = List<Str>(), start = 0
  for end in split.split_offsets(text, piece_bytes) + [text.size] {
    pieces.push(text.slice(start, end) else panic("a row ends with an ASCII character"))
    start = end
  }

  pieces
}

// An account takes a line, and at least its four values and six commas.
simd fn most_accounts(bytes: [u8]) -> Int {
  var lines = Int(bytes.last() != '\n')
  for byte in bytes { lines += Int(byte == '\n') }
  min(lines, bytes.size / 10)
}

// `people` has each person's position by their id. `names` is only changed if this succeeds.
pub fn read_accounts(
  text: Str,
  people: Map<Text, u32>,
  edit names: Names,
  piece_bytes: Size = 128 * 1024,
) -> List<Account>? {
  first_line = text.first_bytes((try text.find('\n')) + 1)
  header = try read_header(first_line)
  texts = cut_between_rows(text.trim_prefix(first_line), piece_bytes)
  var bounds: List<Int> = [0], room = 0
  for count in parallel.map(texts, piece => most_accounts(piece)) {
    room += count
    bounds.push(room)
  }

  var accounts = List.filled(room, Account { place: Place { x: 0.0, y: 0.0, z: 0.0 }, work: 0 })
  attempts = parallel.map_parts(
    edit accounts,
    bounds,
    (at, edit part) => read_piece(texts[at], header, people, edit part),
  )
  var pieces = List<Piece>()
  for attempt in take attempts { pieces.push(try attempt) }
  if may_repeat_an_id(pieces) { return none }

  join(pieces, bounds, edit accounts, edit names)
  accounts
}
