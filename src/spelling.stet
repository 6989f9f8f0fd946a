// Makes one name of the several ways to type it, which a reader of the files couldn't tell apart.
import unicode

const micro_sign = "\u{b5}"
const greek_mu = "\u{3bc}"

// The last three are the no-break spaces.
const spaces: List<Text> = [" ", "\t", "\u{a0}", "\u{2007}", "\u{202f}"]

// Drops the spaces at either end. Unlike `unicode.trim`, it keeps line breaks.
pub fn trim(cell: Str) -> Str {
  var rest = cell
  while spaces.first_where(each => rest.starts_with(each)) is some(space) {
    rest = rest.trim_prefix(space)
  }

  while spaces.first_where(each => rest.ends_with(each)) is some(space) {
    rest = rest.trim_suffix(space)
  }

  rest
}

// Drops invisible characters and spare spaces, and picks one form of µ, Ω and accented letters. It
// keeps case and superscripts, since mN isn't MN, and 10³ isn't 103.
pub fn standard(name: Str) -> Text {
  var visible = ""
  for character in name.chars {
    if not unicode.is_default_ignorable(character) { visible.push_char(character) }
  }

  unicode.nfc(unicode.words(visible).join(" ")).replace(greek_mu, micro_sign)
}

// Its `standard` form would be empty.
pub fn looks_blank(cell: Str) -> Bool {
  for character in cell.chars {
    if not character.is_space() and not unicode.is_default_ignorable(character) { return false }
  }

  true
}

// Also spells out the single characters for degrees Celsius and Fahrenheit.
pub fn standard_unit(unit: Str) -> Text {
  standard(unit.replace("\u{2103}", "°C").replace("\u{2109}", "°F"))
}

// For comparing names whose case doesn't matter.
pub fn key(name: Str) -> Text { unicode.name_key(standard(name)) }

// Like `key`, this takes ß for ss and a ligature for its letters, but it keeps capitals.
pub fn cased_key(name: Str) -> Text {
  var cased = ""
  for character in standard(name).chars {
    is_capital = unicode.lower_char(character) != character
    if is_capital { cased.push_char(character) } else { cased += unicode.fold_full("{character}") }
  }

  cased
}

test "a character looks blank just if its standard form is empty" {
  for code in 0..0x110000 {
    character = Char.of(u32(code)) else continue
    expect looks_blank(" {character}") == standard(" {character}").is_empty()
  }
}
