// The texts that accounts refer to by number. Keeping them apart makes an account small and plain.
import unicode
import ./sales { Language }

// Many short texts, stored end to end.
pub type Labels { text: Text = "", ends: List<Size> = [] }

pub Labels is Equal

pub fn Labels.new() -> Labels { Labels {} }

pub fn Labels.push(edit self, label: Str) {
  @text.add(label)
  @ends.push(@text.size)
}

pub fn Labels.append(edit self, take parts: List<Labels>) {
  @text.reserve(parts.sum(part => part.text.size))
  @ends.reserve_exact(parts.sum(part => part.ends.size))
  for part in take parts {
    offset = @text.size
    @text.add(part.text)
    for end in part.ends { @ends.push(offset + end) }
  }
}

pub fn Labels.at(self, index: Size) -> Str {
  start = if index == 0 { 0 } else { @ends[index - 1] }
  @text.slice(start, @ends[index]) else panic("a label is whole characters")
}

// Different texts, numbered in the order in which they were first seen.
pub type Numbering { numbers: Map<Text, u32> = Map(), pub readonly texts: List<Text> = [] }

pub Numbering is Equal

pub fn Numbering.new() -> Numbering { Numbering {} }

pub fn Numbering.number(edit self, text: Str) -> u32 {
  if @numbers.get(text) is some(known) { return known }
  @texts.push(text)
  @numbers[text] = u32(@texts.size - 1)
  u32(@texts.size - 1)
}

pub data Names {
  accounts: Labels,
  languages: Numbering,  // The empty text is `sales.any_language`.
  departed: Numbering,   // the owners who aren't on the team
}

pub fn Names.new() -> Names {
  var languages = Numbering()
  _ = languages.number("")
  Names { accounts: Labels(), languages, departed: Numbering() }
}

// Reads a list such as "English; French", ignoring case.
pub fn Names.read_languages(edit self, cell: Str) -> List<Language> {
  keys = cell.replace(",", ";").split(';').map(name => unicode.name_key(name))
  keys.filter(key => not key.is_empty()).map(key => @languages.number(key))
}
