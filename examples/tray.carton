# An open tray, with a glue tab at each corner.
param length = 120
param width = 80
param depth = 30
param thickness = 0.6

allowance fold = thickness / 2

part end(span) {
  panel wall { width: span allow fold + fold, height: depth allow fold }
  flap first { width: depth allow fold, height: 15, taper: 4 }
  flap second { width: depth allow fold, height: 15, taper: 4 }
  crease wall.left to first.bottom
  crease wall.right to second.bottom
}

panel base { width: length allow fold + fold, height: width allow fold + fold }
panel front { width: length allow fold + fold, height: depth allow fold }
panel back { width: length allow fold + fold, height: depth allow fold }
use west = end(width)
use east = end(width)

crease base.bottom to front.bottom
crease base.top to back.bottom
crease base.left to west.wall.bottom
crease base.right to east.wall.bottom
