// Writes a drawing as an SVG file at full size, in millimeters.
import big { Integer }
import markup
import ./drawing as drawings { Drawing }
import ./fraction
import ./geometry { Point, Segment }
import ./strokes

const margin_mm = 5

// `low` and `high` are the page's bottom left and top right corners, in the drawing's steps.
data Page { steps_per_mm: Integer, places: Size, low: Point, high: Point }

fn Page.around(drawing: Drawing) -> Page {
  var low = drawing.cuts[0].from, high = low
  for cut in drawing.cuts {
    low = low.lowest(cut.from).lowest(cut.to)
    high = high.highest(cut.from).highest(cut.to)
  }

  steps_per_mm = drawing.grid.steps_per_mm()
  margin = steps_per_mm.mul_int(margin_mm)
  diagonal = Point { x: margin, y: margin }
  places = places_needed(drawing, steps_per_mm)
  var page = Page { steps_per_mm, places, low: low.sub(diagonal), high: high.add(diagonal) }

  // This ends, since no score runs along a cut before they're rounded.
  while page.rounds_a_score_onto_a_cut(drawing) { page.places += 1 }

  page
}

// Different coordinates stay different, so only slanted lines can be rounded onto each other.
fn Page.rounds_a_score_onto_a_cut(self, drawing: Drawing) -> Bool {
  scores = @rounded_slants(drawing.scores)
  not scores.is_empty() and drawings.any_run_along(@rounded_slants(drawing.cuts), scores)
}

// Returns the slanted lines as they're written, in units of the last place.
fn Page.rounded_slants(self, lines: [Segment]) -> List<Segment> {
  lines.filter_map(line => {
    if line.is_level_or_upright() { return none }
    Segment { from: @rounded(line.from), to: @rounded(line.to) }
  })
}

fn Page.rounded(self, point: Point) -> Point {
  Point { x, y } = @offset(point)
  Point {
    x: fraction.rounded(x, @steps_per_mm, @places),
    y: fraction.rounded(y, @steps_per_mm, @places),
  }
}

// The drawing's steps can be far finer than any two of its points are close, so they aren't what
// decides the number of places.
fn places_needed(drawing: Drawing, steps_per_mm: Integer) -> Size {
  groups: List<[Segment]> = [drawing.cuts[..], drawing.creases[..], drawing.scores[..]]
  gap = least_gap(groups, drawing.grid.scale)
  fraction.places_for(steps_per_mm.div_rounded(gap, :floor) else panic("a gap isn't zero"))
}

// Returns one step of a grid, or less if two of the lines' coordinates are closer.
fn least_gap(groups: [[Segment]], grid_step: Integer) -> Integer {
  // If every point is on the grid, then none are closer.
  if grid_step == Integer.from_int(1) { return grid_step }

  var xs = List<Integer>(), ys = List<Integer>()
  for lines in groups {
    for line in lines {
      xs += [line.from.x, line.to.x]
      ys += [line.from.y, line.to.y]
    }
  }

  narrowed(narrowed(grid_step, xs), ys)
}

fn narrowed(take gap: Integer, take coordinates: List<Integer>) -> Integer {
  coordinates.sort_with((a, b) => a.compare(b) < 0)
  coordinates.dedup()
  for i in 1..coordinates.size {
    between = coordinates[i].sub(coordinates[i - 1])
    if between.compare(gap) < 0 { gap = between }
  }

  gap
}

fn Page.mm(self, steps: Integer) -> Text { fraction.rounded_text(steps, @steps_per_mm, @places) }

// SVG measures down from the top left corner.
fn Page.offset(self, point: Point) -> Point {
  Point { x: point.x.sub(@low.x), y: @high.y.sub(point.y) }
}

fn Page.coordinates(self, point: Point) -> Text {
  Point { x, y } = @offset(point)
  "{@mm(x)} {@mm(y)}"
}

fn Page.path(self, points: [Point]) -> Html {
  is_closed = points[0] == points[points.size - 1]
  open = if is_closed { points[..points.size - 1] } else { points }
  steps = "M "
    + open.map(point => @coordinates(point)).join(" L ")
    + if is_closed { " Z" } else { "" }
  "    <path d=\"{steps}\"/>\n"
}

// The creases come first, since a machine has to score the board while the sheet still holds it.
// So do the inner cuts. They meet no others, so a stroke that starts on one has only those.
pub fn write(drawing: Drawing) -> Text {
  page = Page.around(drawing)
  size = page.high.sub(page.low)
  (width, height) = (page.mm(size.x), page.mm(size.y))
  creases = drawing.creases.map(crease => page.path([crease.from, crease.to]))
    + drawing.scores.map(score => page.path([score.from, score.to]))
  cuts = strokes.chain(drawing.cuts)
    .sorted_by(points => not drawing.inner_points.has(points[0]))
    .map(points => page.path(points))

  document: Html = """
    <svg xmlns="http://www.w3.org/2000/svg" width="{width}mm" height="{height}mm" viewBox="0 0 {width} {height}">
      <g id="creases" fill="none" stroke="#0000ff" stroke-width="0.25" stroke-dasharray="2 1">
    {creases}  </g>
      <g id="cuts" fill="none" stroke="#ff0000" stroke-width="0.25">
    {cuts}  </g>
    </svg>

    """
  document.xml()
}
