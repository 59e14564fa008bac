// Helpers that several modules' tests share.
import scan
import ./blank { Blank }
import ./carton
import ./design { Design }
import ./drawing { Drawing }
import ./expansion
import ./fault { Fault }
import ./geometry { Point, Segment }
import ./grid { Grid }
import ./outline { Outline }
import ./region { Region }
import ./sheet { Sheet }
import ./syntax

pub fn design_of(source: Str) -> Design { expansion.evaluate(syntax.parse(source)) }

pub fn design_and_grid(source: Str) -> (Design, Grid) {
  design = design_of(source)
  (design, Grid.fitting(design))
}

// Returns the exact lines, before they're rounded and written.
pub fn drawing_of(source: Str) -> Drawing {
  (design, grid) = design_and_grid(source)
  Drawing(Blank(design, Sheet(design, grid)))
}

// Gives a fault and its notes a line each, as LINE:COLUMN and the message.
pub fn summary(fault: Fault, source: Str) -> Text {
  fault.remarks().map(remark => "{place(source, remark.at)} {remark.message}").join("\n")
}

fn place(source: Str, at: Size) -> Text {
  position = scan.position(source, at)
  "{position.line}:{position.column}"
}

pub fn refusal(source: Str, settings: [Text] = []) -> Text {
  _ = carton.draw(source, settings) catch Fault(fault) { return summary(fault, source) }
  "accepted"
}

// Returns each path in a group, as its `d` attribute.
pub fn paths(svg: Str, group: Str) -> List<Text> {
  rest = svg.cut_text("<g id=\"{group}\"").1 else panic("the group is there")
  rest.cut_text("</g>").0
    .lines()
    .filter_map(line => { copy (try line.trim().strip_prefix("<path d=\"")).cut('"').0 })
}

// Returns each straight line of a group's paths in order, including any that closes a path.
// `read_point` is given a point's two numbers as they're written, so that a model can keep its own
// geometry.
pub fn lines_in<P: Copy + Owned>(
  svg: Str,
  group: Str,
  read_point: fn(Str, Str) -> P,
) -> List<(P, P)> {
  var lines = List<(P, P)>()
  for path in paths(svg, group) {
    pairs = path.strip_prefix("M ") else panic("a path starts with a move")
    var points = List<P>()
    for pair in pairs.trim_suffix(" Z").split_text(" L ") {
      (x, some(y)) = pair.cut(' ') else panic("a point has two numbers")
      points.push(read_point(x, y))
    }

    if path.ends_with(" Z") { points.push(points[0]) }
    for i in 1..points.size { lines.push((points[i - 1], points[i])) }
  }

  lines
}

pub fn float(number: Str) -> F64 { number.to_float() else panic("'{number}' is a number") }

test "a path is read as its lines, and a closed one leads back to its start" {
  svg = `
    <g id="creases">
      <path d="M 1 2 L 3 4"/>
    </g>
    <g id="cuts">
      <path d="M 0 0 L 5.5 0 L 0 6 Z"/>
    </g>
    `
  expect lines_in(svg, "creases", (x, y) => "{x},{y}").map(((from, to)) => "{from}-{to}")
    == ["1,2-3,4"]
  expect lines_in(svg, "cuts", (x, y) => "{x},{y}").map(((from, to)) => "{from}-{to}")
    == ["0,0-5.5,0", "5.5,0-0,6", "0,6-0,0"]
}

pub fn segment(x1: Int, y1: Int, x2: Int, y2: Int) -> Segment {
  Segment { from: Point.of(x1, y1), to: Point.of(x2, y2) }
}

pub fn region_of(corners: [(Int, Int)]) -> Region {
  Region(Outline(corners.map(((x, y)) => Point.of(x, y))))
}

pub fn rectangle(left: Int, bottom: Int, right: Int, top: Int) -> Region {
  region_of([(left, bottom), (right, bottom), (right, top), (left, top)])
}
