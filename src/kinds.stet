// Keeps each kind of gauge to one spelling throughout the two files.
import ./spelling

// `place` is a file and a line.
type Mention { kind: Text, place: Text }

pub type Kinds { first_by_key: Map<Text, Mention> }

pub data Clash { message: Text }

pub fn Kinds.new() -> Kinds { Kinds { first_by_key: Map() } }

// Returns the kind as it was first spelled. It fails if that had other capitals, since the files
// can't tell a different gauge from a slip of the shift key.
pub fn Kinds.admit(edit self, kind: Str, place: Str) -> Text {
  first = @first_by_key.get_or_insert(spelling.key(kind), Mention { kind, place })
  if spelling.cased_key(kind) != spelling.cased_key(first.kind) {
    fail Clash {
      message: "{place}: the kind \"{kind}\" differs only in case from "
        + "\"{first.kind}\" ({first.place})",
    }
  }

  first.kind
}

test "a ligature or an ß doesn't make another kind" {
  (a, b) = each(("Profile gauge", "Pro\u{fb01}le gauge"), ("Maßband", "Massband"))
  var kinds = Kinds()
  expect kinds.admit(a, "here") == a
  expect kinds.admit(b, "there") == a
}
