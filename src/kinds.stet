// Keeps each kind of gauge, and each of its units, to one set of capitals throughout the two files.
// The files can't tell a different gauge from a slip of the shift key.
import ./refusals { Refusal }
import ./spelling

// `place` is a file and a line.
type Mention { name: Text, place: Text }

pub type Kinds {
  first_by_key: Map<Text, Mention>,
  first_units: Map<(Text, Text), Mention>,  // by the kind's first spelling and the unit's key
}

pub fn Kinds.new() -> Kinds { Kinds { first_by_key: Map(), first_units: Map() } }

// Refuses the kind if it has had other capitals, and otherwise returns it as it was first spelled.
pub fn Kinds.check_kind(edit self, kind: Str, place: Str) -> Text {
  first = @first_by_key.get_or_insert(spelling.key(kind), Mention { name: kind, place })
  if first.clash_with(kind) is some(clash) { fail Refusal { message: "{place}: the kind {clash}" } }
  first.name
}

// Refuses the unit if the kind has had it with other capitals. `kind` is from `check_kind`.
pub fn Kinds.check_unit(edit self, kind: Str, unit: Str, place: Str) {
  first = @first_units.get_or_insert((kind, spelling.key(unit)), Mention { name: unit, place })
  if first.clash_with(unit) is some(clash) {
    fail Refusal { message: "{place}: the unit {clash}, for the same kind" }
  }
}

// `name` has the same key as the one that was mentioned.
fn Mention.clash_with(self, name: Str) -> Text? {
  if spelling.cased_key(name) == spelling.cased_key(@name) { return none }
  "\"{name}\" differs only in case from \"{@name}\" ({@place})"
}

test "a ligature or an ß doesn't make another kind" {
  (a, b) = each(("Profile gauge", "Pro\u{fb01}le gauge"), ("Maßband", "Massband"))
  var kinds = Kinds()
  expect kinds.check_kind(a, "here") == a
  expect kinds.check_kind(b, "there") == a
}
