// The spreadsheet that `--out` saves, with a line for each account and its owner in each plan.
import csv
import ./names { Names }
import ./planner { Planner }
import ./report
import ./row { Row }
import ./sales { Incumbent, nobody }

// An id is copied in one step if it fits in this many bytes, with the comma before it.
const stamp_size = 32

// A cell that's ready to be copied. Its size is 0 if it has to be written the general way.
data Stamp { bytes: [u8; stamp_size] = [0; stamp_size], size: u8 = 0 }

pub type Sheet {
  planner: read Planner,
  names: read Names,
  rows: [Row],
  stamps: List<Stamp>,            // for each person
  incumbent_stamps: List<Stamp>,  // for nobody, each person, and each owner who has departed
}

const word_bytes = ascii_set_where(c => c is 'a'..='z' | 'A'..='Z' | '0'..='9')
const joiners = ascii_set("_-. ")

// Whether csv.Writer is sure to leave an id as it is, because it's just words with one joiner
// between each two. It quotes any that starts with ID, which Excel takes for another format.
fn is_plain(id: [u8]) -> Bool {
  var is_in_word = false
  for byte in id {
    if not (word_bytes.has(byte) | (is_in_word & joiners.has(byte))) { return false }
    is_in_word = word_bytes.has(byte)
  }

  (is_in_word or id.is_empty()) and not id.starts_with("ID")
}

fn Stamp.new(id: Str) -> Stamp {
  var stamp = Stamp {}
  if id.size >= stamp_size or not is_plain(id) { return stamp }
  stamp.size = u8(id.size + 1)
  stamp.bytes[..id.size + 1].copy_from(",{id}")
  stamp
}

pub fn Sheet.new(planner: Planner, names: Names, rows: [Row]) -> Sheet {
  proved require every row in rows { row.is_sound(planner) }

  stamps = planner.team.map(person => Stamp(person.id))
  incumbent_stamps = [Stamp("")] + stamps + names.departed.texts.map(id => Stamp(id))
  Sheet { planner, names, rows, stamps, incumbent_stamps }
}

fn Sheet.stamp_number(self, incumbent: Incumbent) -> Int {
  match incumbent {
    :nobody => 0
    :person(holder) => 1 + Int(holder)
    :departed(number) => 1 + @stamps.size + number
  }
}

fn Sheet.write_header(self, edit writer: csv.Writer) {
  writer.write_row(["id", "owner"] + @rows.map(row => "plan {row.number}") + ["unassignable"])
}

fn Sheet.write_line(self, index: Size, edit writer: csv.Writer) {
  account = @planner.accounts[index]
  writer.write_cell(@names.accounts.at(index))
  writer.write_cell(report.incumbent_id(@planner, @names, account))
  for row in @rows {
    owner = row.plan.owners[index]
    writer.write_cell(if owner == nobody { "" } else { @planner.team[owner].id })
  }

  is_unassignable = @rows.any(row => row.plan.owners[index] == nobody)
  writer.write_cell(if is_unassignable { report.explain(@planner, @names, account) } else { "" })
  writer.end_row()
}

// Some of the lines. The bytes past `size` are spare.
type Page { bytes: List<u8> = [], size: Size = 0 }

fn Page.make_room(edit self, more: Size) {
  if @size + more > @bytes.size { @bytes.grow_to(2 * @size + more, 0) }
}

fn Page.add(edit self, text: Str) {
  @make_room(text.size)
  @bytes[@size..@size + text.size].copy_from(text)
  @size += text.size
}

// Adds a line if it has owners and all its ids are plain. Returns whether it did.
inline fn Sheet.add_plain_line(self, index: Size, owners: [[u32]], edit page: Page) -> Bool {
  id = @names.accounts.at(index)
  incumbent = @incumbent_stamps[@stamp_number(@planner.accounts[index].incumbent)]
  if incumbent.size == 0 or not is_plain(id) { return false }

  page.make_room(id.size + (owners.size + 2) * stamp_size)
  edit line = page.bytes[page.size..]
  line[..id.size].copy_from(id)
  line[id.size..id.size + stamp_size].copy_from(incumbent.bytes)
  var end = id.size + incumbent.size
  for in_plan in owners {
    stamp = @stamps.get(in_plan[index]) else return false
    if stamp.size == 0 { return false }
    line[end..end + stamp_size].copy_from(stamp.bytes)
    end += stamp.size
  }

  line[end..end + 3].copy_from(",\r\n")
  page.size += end + 3
  true
}

simd fn Sheet.fill(self, first: Size, count: Size, edit page: Page) {
  // A writer treats its first line specially, so each one is given the header.
  var writer = csv.Writer.for_people(',')
  @write_header(edit writer)
  header = writer.take_text()
  page.size = 0
  if first == 0 { page.add(header) }

  owners = @rows.map(row => row.plan.owners[..])
  for index in first..min(first + count, @planner.accounts.size) {
    if not @add_plain_line(index, owners, edit page) {
      @write_line(index, edit writer)
      page.add(writer.take_text())
    }
  }
}

const pages_at_once = 16

// Passes the sheet to `add` a page at a time. The pages are filled on all cores.
pub fn Sheet.write<E>(self, add: fn([u8]) fails E, lines_per_page: Size = 1024) {
  add("\u{feff}")  // Without this mark, Excel garbles letters that aren't ASCII.
  var pages = List.filled(pages_at_once, Page {})
  for batch in 0..=@planner.accounts.size / (pages_at_once * lines_per_page) {
    pages.parallel_each((at, edit page) => {
      @fill((batch * pages_at_once + at) * lines_per_page, lines_per_page, edit page)
    })

    for page in pages { add(page.bytes[..page.size]) }
  }
}
