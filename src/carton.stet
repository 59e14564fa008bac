// The whole way from a carton's description to its drawing.
//
// A designer calls every line that folds a crease, and so do the errors and the SVG. The source has
// five words for them:
// - A Crease is the declaration `crease EDGE to EDGE`, which joins two pieces.
// - A Hinge is the stretch of one piece's side that a crease names, before the piece is laid out.
// - A Joint is a crease's two hinges, once they're known to be equally long.
// - A Fold is the one line on the sheet where a joint's hinges meet.
// - A Score is the declaration `crease in PIECE`, and its line too. It joins nothing, so it has no
//   hinge, joint or fold.
//
// It has four words for a point:
// - A Position is as declared, in millimeters from its piece's bottom left corner. (A variable
//   that's named `position` is often just an index in a list.)
// - A Point is in whole steps of a grid: the carton's Grid as far as the Sheet, and the FineGrid
//   from the Blank on.
// - A Place is in steps of the Grid too, but they needn't be whole, since it may be where slanted
//   lines cross.
// - A Spot is a Point in plain numbers, which only claims use.
import ./blank { Blank }
import ./drawing { Drawing }
import ./expansion
import ./grid { Grid }
import ./overrides
import ./sheet { Sheet }
import ./svg
import ./syntax

// Returns the SVG, or fails with the first Fault. Each of `settings` is NAME=NUMBER.
pub fn draw(source: Str, settings: [Text] = []) -> Text {
  var declarations = syntax.parse(source)
  overrides.apply(overrides.parse(settings), edit declarations)

  carton = expansion.evaluate(declarations)
  sheet = Sheet(carton, Grid.fitting(carton))
  svg.write(Drawing(Blank(carton, sheet)))
}
