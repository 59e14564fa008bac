// Checks borders and bits against a model, for features whose edges have any slope. The model
// slices the plane upright at every corner and crossing, so that no lines cross within a slice. It
// shears the plane first, so that none of them is upright.
import graph { UnionFind }
import ./bits
import ./border { Place }
import ./fraction { Fraction }
import ./polygons { Spot, sides_of }
import ./testing { region_of }

type Coordinate = Int where 0 <= it <= 8
type Corner = (Coordinate, Coordinate)

// It's a slit if it has no third corner.
data Cut { first: Corner, second: Corner, third: Corner? }

// Returns its corners counterclockwise, or none if it has no length or area.
fn Cut.corners(self) -> List<Spot>? {
  (a, b) = (@first, @second)
  c = @third else return if a == b { none } else { [a, b] }
  area = (b.0 - a.0) * (c.1 - a.1) - (b.1 - a.1) * (c.0 - a.0)
  if area == 0 { none } else if area > 0 { [a, b, c] } else { [a, c, b] }
}

const shear = 9

// A line in the sheared plane, from left to right.
data Slope { left: Fraction, right: Fraction, rise: Fraction, base: Fraction }

fn Slope.between(a: Place, b: Place) -> Slope {
  rise = b.y.sub(a.y).div(across(b).sub(across(a))) else panic("no line is upright")
  (left, right) = (across(a).lesser(across(b)), across(a).greater(across(b)))
  Slope { left, right, rise, base: a.y.sub(rise.mul(across(a))) }
}

fn across(place: Place) -> Fraction { place.x.mul(Fraction.whole(shear)).add(place.y) }

fn Slope.height(self, x: Fraction) -> Fraction { @base.add(@rise.mul(x)) }

fn Slope.spans(self, x: Fraction) -> Bool { @left.is_less_than(x) and x.is_less_than(@right) }

fn slopes_of(corners: [Spot]) -> List<Slope> {
  sides_of(corners).map(((from, to)) => Slope.between(place_of(from), place_of(to)))
}

fn place_of(spot: Spot) -> Place {
  Place { x: Fraction.whole(spot.0), y: Fraction.whole(spot.1) }
}

fn is_inside(sides: [Slope], x: Fraction, y: Fraction) -> Bool {
  sides.count(side => side.spans(x) and side.height(x).is_less_than(y)) == 1
}

fn slice_limits(lines: [Slope]) -> List<Fraction> {
  var limits = lines.map(line => line.left) + lines.map(line => line.right)
  for a in lines {
    for b in lines {
      x = b.base.sub(a.base).div(a.rise.sub(b.rise)) else continue
      if a.spans(x) and b.spans(x) { limits.push(x) }
    }
  }

  limits.sort_with((a, b) => a.is_less_than(b))
  limits.dedup()
  limits
}

// The board between two lines in one slice.
data Cell { floor: Slope, ceiling: Slope }

fn cells_at(x: Fraction, piece: [Slope], features: [List<Slope>]) -> List<Cell> {
  var lines = (piece + features.join([])).filter(line => line.spans(x))
  lines.sort_with((a, b) => a.height(x).is_less_than(b.height(x)))

  var cells = List<Cell>()
  for i in 1..lines.size {
    (low, high) = (lines[i - 1].height(x), lines[i].height(x))
    y = low.add(high).half()
    if low != high
        and is_inside(piece, x, y)
        and not features.any(sides => is_inside(sides, x, y)) {
      cells.push(Cell { floor: lines[i - 1], ceiling: lines[i] })
    }
  }

  cells
}

fn Cell.joins(self, next: Cell, x: Fraction) -> Bool {
  floor = @floor.height(x).greater(next.floor.height(x))
  floor.is_less_than(@ceiling.height(x).lesser(next.ceiling.height(x)))
}

const pentagon: List<Spot> = [(1, 1), (7, 1), (8, 4), (4, 8), (1, 6)]

test "the border and the bits are those of the slices" (cuts: [Cut; 5], count: Coordinate) {
  shapes = cuts.first_items(count).filter_map(cut => cut.corners())
  (piece, features) = (region_of(pentagon), shapes.map(corners => region_of(corners)))
  traced = border.trace(piece, features)

  (outline, holes) = (slopes_of(pentagon), shapes.map(corners => slopes_of(corners)))
  limits = slice_limits(outline + holes.join([]))
  var joined = UnionFind.new(), cells = List<Cell>(), previous = 0
  for i in 1..limits.size {
    x = limits[i - 1].add(limits[i]).half()
    (start, slice) = (cells.size, cells_at(x, outline, holes))
    for k, cell in slice {
      for earlier in previous..start {
        if cells[earlier].joins(cell, limits[i - 1]) { _ = joined.union(earlier, start + k) }
      }
    }

    cells += slice
    previous = start

    // With board on its left, a floor runs to the right and a ceiling runs back.
    wanted = slice.map(cell => "{cell.floor.height(x)} true")
      + slice.map(cell => "{cell.ceiling.height(x)} false")
    found = traced.filter_map(stretch => {
      line = Slope.between(stretch.from, stretch.to)
      if not line.spans(x) { return none }
      "{line.height(x)} {across(stretch.from) == line.left}"
    })

    expect found.sorted() == wanted.sorted()
  }

  loops = bits.loops(traced)
  bit_count = Set.of(joined.labels(cells.size)).size
  expect loops.count(each_loop => not each_loop.is_hole()) == bit_count
  if bit_count > 1 {
    blamed = bits.find_breaker(loops, piece, features)
    expect traced.any(stretch => stretch.features.has(blamed))
  }
}
