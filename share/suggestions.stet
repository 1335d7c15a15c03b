// Common routines, which a parent can start from and then change.
import unicode
import ./entries { Bulk, Name }

pub data Suggestion { key name: Name, things: List<(Text, Bulk)> }

pub const all: List<Suggestion> = [
  Suggestion {
    name: "Baby's bath",
    things: [("Baby tub", :large), ("Hooded towel", :medium), ("Baby wash", :small)],
  },
  Suggestion {
    name: "Breakfast",
    things: [("Cereal", :medium), ("Baby bowl", :small), ("Soft spoon", :small), ("Bib", :small)],
  },
  Suggestion {
    name: "Bottle feed",
    things: [("Bottle", :small), ("Formula", :medium), ("Kettle", :large), ("Bib", :small)],
  },
  Suggestion {
    name: "Nappy change",
    things: [("Nappies", :medium), ("Wipes", :small), ("Barrier cream", :small)],
  },
  Suggestion {
    name: "Bedtime",
    things: [("Sleep bag", :medium), ("Nappies", :medium), ("Story book", :small)],
  },
]

// The size that a new thing starts with.
pub fn bulk_of(name: Str) -> Bulk {
  key = unicode.name_key(name)
  things = all.flat_map(it => it.things)
  things.first_where(((known, _)) => unicode.name_key(known) == key)?.1 else :small
}
