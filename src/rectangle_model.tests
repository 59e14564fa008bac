// Checks the whole program against a model on squared paper. The model lays rectangles out square
// by square, describes them in the language, and then reads the SVG back one square's edge at a
// time.
import ./carton
import ./fault { Fault }
import ./testing { lines_in }

type Little = Int where 0 <= it <= 2
type Quarter = Int where 0 <= it <= 3
type Rarely = Int where 0 <= it <= 19

// Adds a rectangle to one that's there. Sides count from the bottom, counterclockwise.
data Addition {
  parent: u8,
  paper_side: Quarter,
  turn: Quarter,
  offset: Little,
  length: Little,
  overhang: (Little, Little),
  depth: Little,
  allowance: Little,
  is_named_first: Bool,
  mistake: Rarely,
}

// Each is a half-open range of squares. `turn` is how far the piece is turned from its own frame.
data Rectangle { across: (Int, Int), up: (Int, Int), turn: Int }

// One edge of a square, by its midpoint in half squares.
type Mark = (Int, Int)

fn Rectangle.has(self, x: Int, y: Int) -> Bool { @across.0 <= x < @across.1 and @up.0 <= y < @up.1 }

fn Rectangle.shares_a_square(self, other: Rectangle) -> Bool {
  for x in @across.0..@across.1 {
    for y in @up.0..@up.1 {
      if other.has(x, y) { return true }
    }
  }

  false
}

fn Rectangle.declaration(self, number: Int, allowance: Int) -> Text {
  (across, up) = (@across.1 - @across.0, @up.1 - @up.0)
  (width, height) = if @turn % 2 == 0 { (across, up) } else { (up, across) }
  allowed = if allowance > 0 { " allow " + List.filled(allowance, "third").join(" + ") } else { "" }
  "panel p{number} \{ width: {width} - {allowance} / 3{allowed}, height: {height} }"
}

// Names the stretch from..to of the side that faces `paper_side`.
fn Rectangle.edge(self, number: Int, paper_side: Int, from: Int, to: Int) -> Text {
  side = (paper_side + 4 - @turn) % 4
  (low, high) = if paper_side % 2 == 0 { @across } else { @up }
  is_backward = (side % 2 + @turn) % 4 >= 2
  (first, second) = if is_backward { (high - to, from - low) } else { (from - low, high - to) }
  "p{number}.{["bottom", "right", "top", "left"][side]} inset [{first}, {second}]"
}

data Paper { rectangles: List<Rectangle>, creases: List<Mark> = [], lines: List<Text> }

// Piece n is declared on line 2n + 2, since its crease comes between it and the next.
fn Paper.new() -> Paper {
  first = Rectangle { across: (0, 4), up: (0, 3), turn: 0 }
  Paper { rectangles: [first], lines: ["allowance third = 1 / 3", first.declaration(0, 0), ""] }
}

// If the addition makes a mistake, returns what the error has to say, and the pieces that it names.
fn Paper.add(edit self, addition: Addition) -> (Text, Int, Int)? {
  (number, parent_number) = (@rectangles.size, Int(addition.parent) % @rectangles.size)
  parent = @rectangles[parent_number]
  side = addition.paper_side
  (span, other) = if side % 2 == 0 {
    (parent.across, parent.up)
  } else {
    (parent.up, parent.across)
  }

  from = min(span.0 + addition.offset, span.1 - 1)
  to = min(from + 1 + addition.length, span.1)

  is_outward = side is 1 | 2
  level = if is_outward { other.1 } else { other.0 }
  along = (from - addition.overhang.0, to + addition.overhang.1)
  away = if is_outward {
    (level, level + 1 + addition.depth)
  } else {
    (level - 1 - addition.depth, level)
  }

  (across, up) = if side % 2 == 0 { (along, away) } else { (away, along) }
  added = Rectangle { across, up, turn: addition.turn }

  // Most additions that would overlap are dropped, so that cartons get large.
  under = @rectangles.find_where(rectangle => rectangle.shares_a_square(added))
  if under is not none and addition.mistake != 7 { return none }

  is_too_long = addition.mistake == 11 and to < along.1
  held = parent.edge(parent_number, side, from, to)
  free = added.edge(number, (side + 2) % 4, from, if is_too_long { to + 1 } else { to })
  @rectangles.push(added)
  @lines.push(added.declaration(number, addition.allowance))
  @lines.push(
    if addition.is_named_first { "crease {free} to {held}" } else { "crease {held} to {free}" }
  )
  for at in from..to {
    @creases.push(if side % 2 == 0 { (2 * at + 1, 2 * level) } else { (2 * level, 2 * at + 1) })
  }

  if is_too_long { return ("different lengths", parent_number, number) }
  ("overlaps", try under, number)
}

// The knife goes wherever two neighboring squares have different owners, unless that's a crease.
fn Paper.cuts(self) -> List<Mark> {
  var cuts = Set<Mark>()
  for piece in @rectangles {
    for x in piece.across.0..piece.across.1 {
      for y in piece.up.0..piece.up.1 {
        for (dx, dy) in [(1, 0), (-1, 0), (0, 1), (0, -1)] {
          mark = (2 * x + 1 + dx, 2 * y + 1 + dy)
          if not piece.has(x + dx, y + dy) and not @creases.has(mark) { _ = cuts.add(mark) }
        }
      }
    }
  }

  cuts.keys()
}

// Returns each square's edge that a group's paths pass along, as many times as they do.
fn Paper.marks_in(self, svg: Str, group: Str) -> List<Mark> {
  left = @rectangles.map(piece => piece.across.0).min() else panic("there's a piece")
  top = @rectangles.map(piece => piece.up.1).max() else panic("there's a piece")
  lines = lines_in(svg, group, (x, y) => (whole(x) - 5 + left, top + 5 - whole(y)))

  var marks = List<Mark>()
  for ((x1, y1), (x2, y2)) in lines {
    for x in min(x1, x2)..max(x1, x2) { marks.push((2 * x + 1, y1 + y2)) }
    for y in min(y1, y2)..max(y1, y2) { marks.push((x1 + x2, 2 * y + 1)) }
  }

  marks
}

fn whole(number: Str) -> Int { number.to_int() else panic("'{number}' is a whole number") }

fn starts_line(source: Str, at: Size, line: Int) -> Bool {
  source[..at].count("\n") + 1 == line and source[..at].ends_with("\n")
}

test "cuts, creases and faults are as they are on squared paper" (additions: List<Addition>) {
  var paper = Paper()
  for addition in additions {
    (words, first, second) = paper.add(addition) else continue
    source = paper.lines.join("\n")
    _ = carton.draw(source) catch Fault(fault) {
      expect fault.message.contains(words)
      for piece in [first, second] {
        expect fault.remarks().any(remark => starts_line(source, remark.at, 2 * piece + 2))
      }

      return
    }

    panic("a faulty carton was drawn")
  }

  svg = carton.draw(paper.lines.join("\n"))
  expect paper.marks_in(svg, "creases").sorted() == paper.creases.sorted()
  expect paper.marks_in(svg, "cuts").sorted() == paper.cuts().sorted()
}
