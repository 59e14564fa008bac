// Where a declaration is, and how an error points to it.
import ./fault { Fault, Remark }

// `at` is a byte offset in the file. Inside a part, it takes the uses to tell one copy from
// another.
pub data Origin { at: Size, uses: Uses }

// The uses of parts that a declaration came from. All that come from one use share them, since
// there may be a thousand.
pub type Uses = outside | inside(note: Frozen<Remark>, outer: Frozen<Uses>)

// Returns a note for each, innermost first.
fn Uses.notes(self) -> List<Remark> {
  var notes = List<Remark>(), rest = copy self
  while rest is :inside(note, outer) {
    notes.push(note.value)
    rest = copy outer.value
  }

  notes
}

// Returns a note that points to the declaration, and then one for each of its uses.
pub fn Origin.notes(self, message: Str) -> List<Remark> {
  [Remark { at: @at, message }] + @uses.notes()
}

// Returns a fault at the declaration. Its uses come first, and then the notes that point to
// whatever else is involved.
pub fn Origin.fault(self, message: Str, others: [Remark]) -> Fault {
  Fault { at: @at, message, notes: @uses.notes() + others }
}

// This is for a crease that joins pieces. Its notes point to those pieces, or to another crease
// between them, and those came from the crease's own uses and maybe from more inside them. A use is
// noted just once, so putting the crease's first would break up that chain of uses.
pub fn Origin.fault_with_uses_last(self, message: Str, others: [Remark]) -> Fault {
  Fault { at: @at, message, notes: others + @uses.notes() }
}
