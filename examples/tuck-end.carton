# A reverse tuck end carton: a glued tube of four walls, with a lid at each end.

# The inside of the box, in millimeters.
param length = 80
param width = 50
param height = 120
param thickness = 0.5

# A wall loses half the board's thickness to the fold at each of its ends.
allowance fold = thickness / 2
# A lid has to reach over the dust flaps too.
allowance cover = thickness
# A tuck has to slide in between two walls.
allowance clearance = 1.5 * thickness

part wall(span) {
  panel face { width: span allow fold + fold, height: height allow fold + fold }
}

part closure() {
  let depth = min(15, height / 3)
  panel lid { width: length allow fold + fold, height: width allow cover }
  flap tuck {
    width: length + 2 * fold - 2 * clearance
    height: depth
    round: min(depth / 2, length / 4)
  }

  # Slit locks, which catch on the dust flaps. The fold stops short at each end, where the tuck is
  # cut free of the lid, and a slit turns that cut into the lid.
  let lock = min(8, length / 10)
  let end = clearance + lock
  let drop = min(2, width / 10)
  crease lid.top inset end to tuck.bottom inset lock
  slit in lid { from: [end, lid.height], to: [end, lid.height - drop] }
  slit in lid { from: [lid.width - end, lid.height], to: [lid.width - end, lid.height - drop] }
}

part dust() {
  flap tab {
    width: width allow fold + fold
    height: min(length / 2, width * 0.6)
    taper: width / 10
  }
}

use front = wall(length)
use right = wall(width)
use back = wall(length)
use left = wall(width)
flap glue { width: height allow fold + fold, height: min(12, width / 2), taper: height / 30 }

crease front.face.right to right.face.left
crease right.face.right to back.face.left
crease back.face.right to left.face.left
crease front.face.left to glue.bottom

# A thumb notch, where the top lid tucks in.
let thumb = min(20, length / 3, height / 2)
cutout in front.face {
  center: [front.face.width / 2, front.face.height]
  width: thumb
  height: thumb
  round: thumb / 2
}

use top = closure()
use bottom = closure()
crease back.face.top to top.lid.bottom
crease front.face.bottom to bottom.lid.bottom

use top_left = dust()
use top_right = dust()
use bottom_left = dust()
use bottom_right = dust()
crease left.face.top to top_left.tab.bottom
crease right.face.top to top_right.tab.bottom
crease left.face.bottom to bottom_left.tab.bottom
crease right.face.bottom to bottom_right.tab.bottom
