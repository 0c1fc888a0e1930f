// Reads a file of accounts on all cores, if it's correct and written in the usual way. For any
// other it returns none, and `input` then reads it a row at a time and says what's wrong.
import csv
import parallel
import csv/split
import sorted/numbers
import ./earth { Latitude, Longitude, Place }
import ./names { Names, language_keys }
import ./sales { Account, Incumbent, Language, Work }

table Field | heading: Str {
  id        | "id"
  latitude  | "latitude"
  longitude | "longitude"
  hours     | "hours"
  language  | "language"
  owner     | "owner"
  locked    | "locked"
}

// Each field's position in a row, and the number of cells that a row has.
data Header { positions: List<Size>, width: Size }

inline fn Header.position(self, field: Field) -> Size { @positions[Int(field)] }

fn read_header(line: Str) -> Header? {
  rows = csv.rows(line, ',') catch _ { return none }
  headings = (try rows.first()).map(name => name.trim().lower_ascii())
  var positions = List<Size>()
  for field in Field.all {
    if headings.count(name => name == field.heading) > 1 { return none }
    positions.push(try headings.find_where(name => name == field.heading))
  }

  Header { positions, width: headings.size }
}

// Where a cell's text is, without its quotes.
data Cell { start: Size = 0, end: Size = 0 }

const blanks = ascii_set(" \t")
const cell_ends = ascii_set(",\r\n\"")

// Returns the cell that starts here, and the position after it.
inline fn scan_cell(bytes: [u8], start: Size) -> (Cell, Size)? {
  if bytes.get(start) != '"' {
    end = start + bytes[start..].find_in_or_end(cell_ends)
    return (Cell { start, end }, end)
  }

  var after = start
  while bytes.get(after) == '"' { after += 2 + (try bytes[after + 1..].find('"')) }
  (Cell { start: start + 1, end: after - 1 }, after)
}

// Returns the position after the line ending that's here, or after the last line.
fn after_line_end(bytes: [u8], at: Size) -> Size? {
  if at == bytes.size { return at }
  if bytes[at] == '\n' { return at + 1 }
  if bytes[at] == '\r' and bytes.get(at + 1) == '\n' { at + 2 } else { none }
}

// Fills in all the cells from the row that starts here, and returns where the next one starts.
fn scan_row(bytes: [u8], start: Size, edit cells: [Cell]) -> Size? {
  var at = start
  for index, edit cell in cells {
    if index > 0 {
      if bytes.get(at) != ',' { return none }
      at += 1
    }

    (cell, at) = try scan_cell(bytes, at)
  }

  after_line_end(bytes, at)
}

// A number with this many digits is exact as a float.
const max_exact_digits = 15
const powers_of_ten: List<F64> = List.filled_by(max_exact_digits + 1, power => F64(10.pow(power)))

// The digits of a number such as 12.50, of which `places` are after the point.
data Digits { value: Int, places: Size }

inline fn read_digits(bytes: [u8]) -> Digits? {
  if bytes.is_empty() or bytes.size > max_exact_digits { return none }
  var value = 0, places = 0
  for at, byte in bytes {
    if byte.is_digit() {
      value = value * 10 + (byte - '0')
    } else if byte == '.' and places == 0 and 0 < at < bytes.size - 1 {
      places = bytes.size - 1 - at
    } else {
      return none
    }
  }

  Digits { value, places }
}

// Dividing two exact numbers rounds just as reading the decimal does.
fn read_degrees(cell: Str) -> F64? {
  is_negative = cell.starts_with("-")
  digits = read_digits(cell.bytes[Int(is_negative)..]) else return cell.to_float()
  degrees = F64(digits.value) / powers_of_ten[digits.places]
  if is_negative { -degrees } else { degrees }
}

fn read_work(cell: Str) -> Work? {
  digits = try read_digits(cell)
  Work.of(digits.value * (try [100, 10, 1].get(digits.places)))
}

inline fn Cell.trimmed(self, text: Str) -> Str {
  var start = @start, end = @end
  while start < end and blanks.has(text[start]) { start += 1 }
  while start < end and blanks.has(text[end - 1]) { end -= 1 }
  text.slice(start, end) else panic("a cell is between ASCII characters")
}

fn unquoted(cell: Str) -> Text { cell.replace("\"\"", "\"") }

// The cells of one row, as they're spelled in the file.
data Row {
  id: Str,
  latitude: Str,
  longitude: Str,
  hours: Str,
  language: Str,
  owner: Str,
  locked: Str,
}

inline fn Row.new(text: Str, cells: [Cell], header: Header) -> Row {
  Row {
    id: cells[header.position(:id)].trimmed(text),
    latitude: cells[header.position(:latitude)].trimmed(text),
    longitude: cells[header.position(:longitude)].trimmed(text),
    hours: cells[header.position(:hours)].trimmed(text),
    language: cells[header.position(:language)].trimmed(text),
    owner: cells[header.position(:owner)].trimmed(text),
    locked: cells[header.position(:locked)].trimmed(text),
  }
}

// Returns the cell's one language, or an empty text if it has none.
fn language_key(cell: Str) -> Text? {
  keys = language_keys(unquoted(cell))
  if keys.size > 1 { none } else { keys.first() else "" }
}

spec fn Row.has_id(self, id: [u8]) -> Bool {
  id == if @id.has('"') { @id.bytes.replace("\"\"", "\"") } else { @id.bytes }
}

spec fn is_language(cell: Str, language: Language, texts: [Text]) -> Bool {
  language_key(cell) is some(key) and texts.get(language) == key
}

spec fn is_owner(
  cell: Str,
  incumbent: Incumbent,
  people: Map<Text, u32>,
  departed: [Text],
) -> Bool {
  match incumbent {
    :nobody => cell.is_empty()
    :person(position) => people.get(cell) == position
    :departed(number) =>
      not cell.is_empty() and not people.has(cell) and departed.get(number) == cell
  }
}

// Whether the account has this row's hours, language, owner and lock, going by these names.
spec fn Row.describes(self, account: Account, names: Names, people: Map<Text, u32>) -> Bool {
  read_work(@hours) == account.work
    and is_language(@language, account.language, names.languages.texts)
    and is_owner(@owner, account.incumbent, people, names.departed.texts)
    and account.is_locked == (not @locked.is_empty() and @locked.to_bool() == true)
}

// Whether there's an id for each row, and the accounts from `first` on are those rows', in order.
spec fn are_read(
  rows: [Row],
  accounts: [Account],
  first: Int,
  names: Names,
  people: Map<Text, u32>,
) -> Bool {
  names.accounts.count() == rows.size
    and 0 <= first <= accounts.size - rows.size
    and (every at, row in rows { row.has_id(names.accounts.label(at)) })
    and every at, row in rows { row.describes(accounts[first + at], names, people) }
}

// Reads one piece of the file, and numbers its names by itself.
type Reader {
  languages: Map<Text, Language> = Map(),  // by how they're spelled in the file
  names: Names = Names(),
  id_hashes: List<u64> = [],
}
  claim every cell, language in @languages { is_language(cell, language, @names.languages.texts) }
  claim @id_hashes.size == @names.accounts.count()

fn Reader.language(edit self, cell: Str) -> Language? {
  claim @names.extends(old @names) and @id_hashes == old @id_hashes
  claim if result is some(language) { is_language(cell, language, @names.languages.texts) }

  if @languages.get(cell) is some(known) { return known }
  language = @names.languages.number(try language_key(cell))
  @languages.get_or_insert(cell, language)
}

fn Reader.incumbent(edit self, cell: Str, people: Map<Text, u32>) -> Incumbent? {
  claim @names.extends(old @names) and @id_hashes == old @id_hashes
  claim if result is some(incumbent) { is_owner(cell, incumbent, people, @names.departed.texts) }

  if cell.is_empty() { return :nobody }
  if cell.has('"') { return none }
  if people.get(cell) is some(person) {
    :person(person)
  } else {
    :departed(@names.departed.number(cell))
  }
}

fn hash(bytes: [u8]) -> u64 {
  var mixed = u64(bytes.size)
  for at in 0..bytes.size by 8 {
    mixed = ((mixed ^ bytes[at..].load_le64_padded()) *% 0x9e37_79b9_7f4a_7c15).rotate_left(29)
      *% 0xbf58_476d_1ce4_e5b9
  }

  mixed
}

fn Reader.add_id(edit self, id: Str) {
  @id_hashes.push(hash(id))
  if id.has('"') { @names.accounts.push(unquoted(id)) } else { @names.accounts.push(id) }
}

fn Reader.account(edit self, row: Row, people: Map<Text, u32>) -> Account? {
  claim if result is some(account) {
    @names.extends(old @names)
      and @id_hashes.size == old @id_hashes.size + 1
      and row.has_id(@names.accounts.label(old @id_hashes.size))
      and row.describes(account, @names, people)
  }

  latitude = try Latitude.of(try read_degrees(row.latitude))
  longitude = try Longitude.of(try read_degrees(row.longitude))
  work = try read_work(row.hours)
  language = try @language(row.language)
  incumbent = try @incumbent(row.owner, people)
  is_locked = not row.locked.is_empty() and try row.locked.to_bool()
  if row.id.is_empty() or (is_locked and incumbent is :nobody) { return none }

  @add_id(row.id)
  Account { place: earth.place(latitude, longitude), work, incumbent, language, is_locked }
}

// What a piece of the file has besides its accounts. There's a hash for each of those.
data Piece { names: Names, id_hashes: List<u64>, rows: ProofOnly<List<Row>> }

spec fn Piece.is_at(self, accounts: [Account], first: Int, people: Map<Text, u32>) -> Bool {
  @id_hashes.size == @rows.size and are_read(@rows, accounts, first, @names, people)
}

// `accounts` has room for as many as the text could have.
fn read_piece(
  text: Str,
  header: Header,
  people: Map<Text, u32>,
  edit accounts: [Account],
) -> Piece? {
  claim if result is some(piece) { piece.is_at(accounts, 0, people) }

  var cells = List.filled(header.width, Cell {}), reader = Reader {}, at = 0
  spec var rows: List<Row> = []
  while at < text.size {
    invariant are_read(rows, accounts, 0, reader.names, people)

    if after_line_end(text, at) is some(next) {
      at = next
      continue
    }

    at = try scan_row(text, at, edit cells)
    if header.positions.all(used => cells[used].start == cells[used].end) { continue }
    row = Row(text, cells, header)
    account = try reader.account(row, people)
    accounts[reader.id_hashes.size - 1] = account
    spec rows = rows + [row]
  }

  Reader { names, id_hashes, .. } = take reader
  Piece { names, id_hashes, rows: proof_only(rows) }
}

// Whether each piece's accounts are at the start of its own part of the list.
spec fn are_in_parts(
  pieces: [Piece],
  bounds: [Int],
  accounts: [Account],
  people: Map<Text, u32>,
) -> Bool {
  every at, piece in pieces {
    at + 1 < bounds.size
      and piece.is_at(accounts, bounds[at], people)
      and bounds[at] + piece.rows.size <= bounds[at + 1]
  }
}

fn read_pieces(
  texts: [Str],
  bounds: [Int],
  header: Header,
  people: Map<Text, u32>,
  edit accounts: [Account],
) -> List<Piece>? {
  claim if result is some(found) { are_in_parts(found, bounds, accounts, people) }

  attempts = parallel.map_parts(
    edit accounts,
    bounds,
    (at, edit part) => read_piece(texts[at], header, people, edit part),
  )
  prove every at, attempt in attempts {
    if attempt is some(piece) { piece.is_at(accounts[bounds[at]..bounds[at + 1]], 0, people) }
  }

  var pieces = List<Piece>()
  for attempt in take attempts { pieces.push(try attempt) }
  pieces
}

// What a piece's numbers stand for among the whole file's names.
data Renumbering { languages: List<Language>, departed: List<u32> }

fn Renumbering.new(own: Names, edit names: Names) -> Renumbering {
  claim names.extends(old names) and identical(names.accounts, old names.accounts)
  claim result.translates(own, names)

  Renumbering {
    languages: names.languages.number_all(own.languages.texts),
    departed: names.departed.number_all(own.departed.texts),
  }
}

spec fn Renumbering.translates(self, own: Names, names: Names) -> Bool {
  names.languages.spells(@languages, own.languages.texts)
    and names.departed.spells(@departed, own.departed.texts)
}

inline fn Renumbering.renumbered(self, take account: Account) -> Account {
  account.language = @languages[account.language]
  if account.incumbent is :departed(number) { account.incumbent = :departed(@departed[number]) }
  account
}

// Moves the piece's accounts down from `first`, to follow those whose ids are in `names`, and gives
// them its numbers.
fn Piece.move_accounts(
  self,
  first: Size,
  edit accounts: [Account],
  edit names: Names,
  people: ProofOnly<Map<Text, u32>>,
) {
  proved require @is_at(accounts, first, people) and names.accounts.count() <= first
  spec start = (old names).accounts.count()
  claim names.extends(old names) and identical(names.accounts, old names.accounts)
  claim every at, row in @rows { row.describes(accounts[start + at], names, people) }
  claim every at in 0..accounts.size {
    start <= at < start + @rows.size or identical(accounts[at], (old accounts)[at])
  }

  renumbering = Renumbering(@names, edit names)
  for at in 0..@id_hashes.size {
    accounts[names.accounts.count() + at] = renumbering.renumbered(accounts[first + at])
  }
}

fn may_repeat_an_id(pieces: [Piece]) -> Bool {
  var hashes = List<u64>()
  hashes.reserve_exact(pieces.sum(piece => piece.id_hashes.size))
  for piece in pieces { hashes.extend(piece.id_hashes) }
  numbers.sort_u64s(edit hashes)
  count = hashes.size
  hashes.dedup()
  hashes.size < count
}

spec fn all_rows(pieces: [Piece]) -> [Row] { pieces.flat_map(piece => piece.rows) }

// Adds the pieces' names to the file's, and closes the gaps that are left by lines with no account.
fn join(
  pieces: [Piece],
  bounds: [Int],
  edit accounts: List<Account>,
  edit names: Names,
  people: ProofOnly<Map<Text, u32>>,
) {
  require names.accounts.count() == 0
  proved require are_in_parts(pieces, bounds, accounts, people)
  claim accounts.size == all_rows(pieces).size
  claim are_read(all_rows(pieces), accounts, 0, names, people)

  names.accounts.reserve(
    pieces.sum(piece => piece.id_hashes.size),
    pieces.sum(piece => piece.names.accounts.byte_count()),
  )
  for at, piece in pieces {
    invariant are_read(all_rows(pieces[..at]), accounts, 0, names, people)
    invariant every later in at..pieces.size {
      names.accounts.count() <= bounds[later]
        and pieces[later].is_at(accounts, bounds[later], people)
    }

    piece.move_accounts(bounds[at], edit accounts, edit names, people)
    names.accounts.append(piece.names.accounts)
  }

  accounts.truncate(names.accounts.count())
}

fn cut_between_rows(text: Str, piece_bytes: Size) -> List<Str> {
  var pieces = List<Str>(), start = 0
  for end in split.split_offsets(text, piece_bytes) + [text.size] {
    pieces.push(text.slice(start, end) else panic("a row ends with an ASCII character"))
    start = end
  }

  pieces
}

// An account takes a line, and at least its four values and six commas.
simd fn most_accounts(bytes: [u8]) -> Int {
  var lines = Int(bytes.last() != '\n')
  for byte in bytes { lines += Int(byte == '\n') }
  min(lines, bytes.size / 10)
}

// `people` has each person's position by their id. `names` is only changed if this succeeds.
pub fn read_accounts(
  text: Str,
  people: Map<Text, u32>,
  edit names: Names,
  piece_bytes: Size = 128 * 1024,
) -> List<Account>? {
  // Each account has the id, hours, language, owner and lock of one row that a piece found.
  claim if result is some(found) {
    any join(joined, _, _, _, _) returned _ {
      found.size == all_rows(joined).size and are_read(all_rows(joined), found, 0, names, people)
    }
  } else {
    identical(names, old names)
  }

  first_line = text.first_bytes((try text.find('\n')) + 1)
  header = try read_header(first_line)
  texts = cut_between_rows(text.trim_prefix(first_line), piece_bytes)
  var bounds: List<Int> = [0], room = 0
  for count in parallel.map(texts, piece => most_accounts(piece)) {
    room += count
    bounds.push(room)
  }

  var accounts = List.filled(room, Account { place: Place { x: 0.0, y: 0.0, z: 0.0 }, work: 0 })
  pieces = try read_pieces(texts, bounds, header, people, edit accounts)
  if may_repeat_an_id(pieces) { return none }

  join(pieces, bounds, edit accounts, edit names, proof_only(people))
  accounts
}
