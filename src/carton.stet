// The whole way from a carton's description to its drawing.
import ./blank { Blank }
import ./drawing { Drawing }
import ./expansion
import ./grid { Grid }
import ./overrides
import ./sheet { Sheet }
import ./svg
import ./syntax

// Returns the SVG, or fails with the first Fault. Each of `settings` is NAME=NUMBER.
pub fn draw(source: Str, settings: [Text] = []) -> Text {
  var declarations = syntax.parse(source)
  overrides.apply(overrides.parse(settings), edit declarations)

  carton = expansion.evaluate(declarations)
  sheet = Sheet(carton, Grid.fitting(carton))
  svg.write(Drawing(Blank(carton, sheet)))
}
