import ./testing { drawing_of, segment }

fn listed(segments: [Segment]) -> Text {
  segments.map(s => "{s.from.x},{s.from.y}-{s.to.x},{s.to.y}").sorted().join(" ")
}

test "a wall is cut on both sides of a narrower flap's crease" {
  drawing = drawing_of(`
    panel wall { width: 6, height: 2 }
    flap tab { width: 3, height: 1 }
    crease wall.top inset [1, 2] to tab.bottom
    `)
  expect listed(drawing.folds) == "4,2-1,2"
  expect listed(drawing.cuts) == "0,0-0,2 0,0-6,0 0,2-1,2 1,2-1,3 1,3-4,3 4,2-4,3 4,2-6,2 6,0-6,2"
}

test "flaps that touch are parted by one cut, which stops at the crease below it" {
  drawing = drawing_of(`
    panel a { width: 2, height: 2 }
    panel b { width: 2, height: 2 }
    flap short { width: 2, height: 1 }
    flap tall { width: 2, height: 3 }
    crease a.right to b.left
    crease a.top to short.bottom
    crease b.top to tall.bottom
    `)
  expect listed(drawing.folds) == "2,0-2,2 2,2-0,2 4,2-2,2"
  expect listed(drawing.cuts) == "0,0-0,3 0,0-4,0 0,3-2,3 2,2-2,5 2,5-4,5 4,0-4,5"
}

test "slanted edges are merged too, but only if they meet on one line" {
  edges = [segment(6, 3, 2, 1), segment(0, 0, 4, 2), segment(8, 4, 10, 5), segment(0, 1, 4, 3)]
  expect listed(merge(edges)) == "0,0-6,3 0,1-4,3 8,4-10,5"
}

test "a cut that only meets a crease is left whole" {
  cut = each(segment(0, 0, 4, 4), segment(0, 0, 0, 4), segment(4, 0, 6, 0), segment(0, 1, 4, 1))
  expect all_without([cut], [segment(0, 0, 4, 0)]) == [cut]
}

test "slanted edges of different lengths are merged, at any slope" {
  (dx, dy) = (each(1..=3), each(-3..=3))
  (short, long) = (segment(dx, dy, 3 * dx, 3 * dy), segment(5 * dx, 5 * dy, 0, 0))
  expect merge([short, long]) == [long.reversed()]
}

test "mitred flaps of different heights are parted by one cut" {
  drawing = drawing_of(`
    panel base { width: 4, height: 4 }
    panel back { width: 4, height: 6 }
    panel side { width: 4, height: 6 }
    flap a { width: 6, height: 2, taper: [0, 2] }
    flap b { width: 6, height: 3, taper: [3, 0] }
    crease base.top to back.bottom
    crease base.right to side.bottom
    crease back.right to a.bottom
    crease side.left to b.bottom
    `)
  expect listed(drawing.cuts.filter(cut => not cut.is_level_or_upright())) == "4,4-7,7"
}
