// The texts that accounts refer to by number. Keeping them apart makes an account small and plain.
import unicode
import ./sales { Language }

// Many short texts, stored end to end.
pub type Labels { text: Text = "", ends: List<Size> = [] }
  claim every at, end in @ends { start_of(@ends, at) <= end <= @text.size }
  claim @text.size == start_of(@ends, @ends.size)

spec fn start_of(ends: [Size], index: Int) -> Int { ends.get(index - 1) else 0 }

pub fn Labels.count(self) -> Size { @ends.size }

pub spec fn Labels.label(self, index: Int) -> [u8] {
  if 0 <= index < @ends.size { @text.bytes[start_of(@ends, index)..@ends[index]] } else { [] }
}

// Whether all of `part` is here, in order, starting at the label `first`.
pub spec fn Labels.has_at(self, first: Int, part: Labels) -> Bool {
  0 <= first <= @count() - part.count()
    and every at in 0..part.count() { @label(first + at) == part.label(at) }
}

pub Labels is Equal

pub fn Labels.new() -> Labels { Labels {} }

pub fn Labels.push(edit self, label: Str) {
  claim @count() == (old self).count() + 1
  claim @has_at(0, old self) and @label((old self).count()) == label.bytes

  @text.add(label)
  @ends.push(@text.size)
}

pub fn Labels.byte_count(self) -> Size { @text.size }

pub fn Labels.reserve(edit self, count: Size, byte_count: Size) {
  @text.reserve(byte_count)
  @ends.reserve_exact(count)
}

pub fn Labels.append(edit self, part: Labels) {
  claim @count() == (old self).count() + part.count()
  claim @has_at(0, old self) and @has_at((old self).count(), part)

  offset = @text.size
  @text.add(part.text)
  for end in part.ends { @ends.push(offset + end) }
}

pub fn Labels.at(self, index: Size) -> Str {
  claim result.bytes == @label(index)

  start = if index == 0 { 0 } else { @ends[index - 1] }
  @text.slice(start, @ends[index]) else panic("a label is whole characters")
}

// Different texts, numbered in the order in which they were first seen.
pub type Numbering { numbers: Map<Text, u32> = Map(), pub readonly texts: List<Text> = [] }
  claim every text, number in @numbers { @texts.get(number) == text }
  claim every at, text in @texts { @numbers.get(text) is some(number) and number == at }

pub Numbering is Equal

pub fn Numbering.new() -> Numbering { Numbering {} }

pub fn Numbering.number(edit self, text: Str) -> u32 {
  claim @texts.get(result) == text and (old @texts).is_prefix_of(@texts)
  claim every at, known in @texts { (known == text) == (at == result) }

  if @numbers.get(text) is some(known) { return known }
  @texts.push(text)
  @numbers[text] = u32(@texts.size - 1)
  u32(@texts.size - 1)
}

pub spec fn Numbering.spells(self, numbers: [u32], texts: [Text]) -> Bool {
  numbers.size == texts.size and every at, text in texts { @texts.get(numbers[at]) == text }
}

pub fn Numbering.number_all(edit self, texts: [Text]) -> List<u32> {
  claim @spells(result, texts) and (old @texts).is_prefix_of(@texts)

  var numbers = List<u32>()
  for text in texts { numbers.push(@number(text)) }

  numbers
}

pub data Names {
  accounts: Labels,
  languages: Numbering,  // The empty text is `sales.any_language`.
  departed: Numbering,   // the owners who aren't on the team
}

pub fn Names.new() -> Names {
  var languages = Numbering()
  _ = languages.number("")
  Names { accounts: Labels(), languages, departed: Numbering() }
}

// Whether every number still stands for what it did.
pub spec fn Names.extends(self, earlier: Names) -> Bool {
  @accounts.has_at(0, earlier.accounts)
    and earlier.languages.texts.is_prefix_of(@languages.texts)
    and earlier.departed.texts.is_prefix_of(@departed.texts)
}

// Reads a list such as "English; French", ignoring case. Each language is returned once.
pub fn language_keys(cell: Str) -> List<Text> {
  keys = cell.replace(",", ";").split(';').map(name => unicode.name_key(name))
  Set.of(keys.filter(key => not key.is_empty())).keys()
}

pub fn Names.read_languages(edit self, cell: Str) -> List<Language> {
  language_keys(cell).map(key => @languages.number(key))
}
