// What people may enter. A form shows the message that follows each `where`.

pub type Name = Text
  where not it.is_blank() and it.char_count() <= 60, "Enter a name of up to 60 characters."

pub type Note = Text where it.char_count() <= 300, "Keep the note to 300 characters."

// How much a place holds, in spaces.
pub type Capacity = Int where 1 <= it <= 200, "Enter a number from 1 to 200."

// Each size divides the next, which is what lets the planner pack places without searching.
pub table Bulk | spaces: Size | label: Str | example: Str {
  small        | 1            | "Small"    | "a bottle or a bowl"
  medium       | 2            | "Medium"   | "a towel or a cereal box"
  large        | 4            | "Large"    | "a baby tub or a kettle"
}

pub table PlaceKind | label: Str {
  ordinary          | "Ordinary"
  cold              | "Cold"
  childproof        | "Childproof"
}

pub table Mark | label: Str {
  unmarked     | "No mark"
  cold         | "Keep cold"
  dangerous    | "Keep from the child"
}

pub table goes_in(mark: Mark, kind: PlaceKind) -> Bool {
  :unmarked  | :ordinary or :childproof => true
  :cold      | :cold                    => true
  :dangerous | :childproof              => true
  _          | _                        => false
}
