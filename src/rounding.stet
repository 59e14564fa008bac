// How a drawing's steps are written as millimeters. The whole page gets one number of places, so
// one point always has the same numbers.
import big { Integer }
import ./drawing as drawings { Drawing }
import ./fraction
import ./geometry { Point, Segment }
import ./page as pages { Page }

pub type Rounding { steps_per_mm: Integer, places: Size }

// The page gets six places or more: enough to tell apart any two of the carton's sizes, and any two
// coordinates of its lines' ends. Then it gets as many more as it takes to keep each score off the
// cuts.
pub fn Rounding.new(drawing: Drawing, page: Page) -> Rounding {
  steps_per_mm = drawing.grid.steps_per_mm()
  gaps_per_mm = steps_per_mm.div_rounded(least_gap(drawing), :floor) else panic("a gap isn't zero")
  var rounding = Rounding { steps_per_mm, places: fraction.places_for(gaps_per_mm) }

  // This ends, since no score runs along a cut before they're rounded.
  while rounding.puts_a_score_on_a_cut(drawing, page) { rounding.places += 1 }

  rounding
}

pub fn Rounding.mm(self, steps: Integer) -> Text {
  fraction.rounded_text(steps, @steps_per_mm, @places)
}

// Returns one step of the coarse grid, which the carton's sizes are on, or less if two coordinates
// are closer. A step of the fine grid can be far less than any gap, and would ask for needless
// places.
fn least_gap(drawing: Drawing) -> Integer {
  var least = drawing.grid.scale

  // If every point is on the coarse grid, then none are closer.
  if least == Integer.from_int(1) { return least }

  for axis in Axis.all {
    coordinates = sorted_coordinates(drawing, axis)
    for i in 1..coordinates.size {
      gap = coordinates[i].sub(coordinates[i - 1])
      if gap.compare(least) < 0 { least = gap }
    }
  }

  least
}

type Axis = x | y

// Returns each different coordinate that a line ends at.
fn sorted_coordinates(drawing: Drawing, axis: Axis) -> List<Integer> {
  all_lines: List<[Segment]> = [drawing.cuts[..], drawing.folds[..], drawing.scores[..]]
  var coordinates = List<Integer>()
  for lines in all_lines {
    for line in lines {
      coordinates += match axis {
        :x => [line.from.x, line.to.x]
        :y => [line.from.y, line.to.y]
      }
    }
  }

  coordinates.sort_with((a, b) => a.compare(b) < 0)
  coordinates.dedup()
  coordinates
}

// Different coordinates stay different, so only slanted lines can be rounded onto each other.
fn Rounding.puts_a_score_on_a_cut(self, drawing: Drawing, page: Page) -> Bool {
  scores = @slants(drawing.scores, page)
  not scores.is_empty() and drawings.any_run_along(@slants(drawing.cuts, page), scores)
}

// Returns the slanted lines as they're written, in units of the last place.
fn Rounding.slants(self, lines: [Segment], page: Page) -> List<Segment> {
  lines.filter_map(line => {
    if line.is_level_or_upright() { return none }
    Segment { from: @point(page.offset(line.from)), to: @point(page.offset(line.to)) }
  })
}

fn Rounding.point(self, offset: Point) -> Point {
  Point {
    x: fraction.rounded(offset.x, @steps_per_mm, @places),
    y: fraction.rounded(offset.y, @steps_per_mm, @places),
  }
}
