// Keeps each kind of gauge, and each of its units, to one set of capitals throughout the two files.
import ./spelling

// `place` is a file and a line.
type Mention { name: Text, place: Text }

pub type Kinds {
  first_by_key: Map<Text, Mention>,
  first_units: Map<(Text, Text), Mention>,  // by the kind's key and the unit's
}

pub data Clash { message: Text }

pub fn Kinds.new() -> Kinds { Kinds { first_by_key: Map(), first_units: Map() } }

// Returns the kind as it was first spelled. It fails if that had other capitals, or if the kind has
// had this unit with other capitals, since the files can't tell a different gauge from a slip of
// the shift key.
pub fn Kinds.admit(edit self, kind: Str, unit: Str, place: Str) -> Text {
  key = spelling.key(kind)
  first = @first_by_key.get_or_insert(key, Mention { name: kind, place })
  if first.clash_with(kind) is some(clash) { fail Clash { message: "{place}: the kind {clash}" } }

  first_unit = @first_units.get_or_insert((key, spelling.key(unit)), Mention { name: unit, place })
  if first_unit.clash_with(unit) is some(clash) {
    fail Clash { message: "{place}: the unit {clash}, for the same kind" }
  }

  first.name
}

// `name` has the same key as the one that was mentioned.
fn Mention.clash_with(self, name: Str) -> Text? {
  if spelling.cased_key(name) == spelling.cased_key(@name) { return none }
  "\"{name}\" differs only in case from \"{@name}\" ({@place})"
}

test "a ligature or an ß doesn't make another kind" {
  (a, b) = each(("Profile gauge", "Pro\u{fb01}le gauge"), ("Maßband", "Massband"))
  var kinds = Kinds()
  expect kinds.admit(a, "mm", "here") == a
  expect kinds.admit(b, "mm", "there") == a
}
