// The whole way from a carton's description to its drawing.
import ./design
import ./drawing { Drawing }
import ./grid { Grid }
import ./sheet { Sheet }
import ./svg
import ./syntax

// Returns the SVG, or fails with the first Fault.
pub fn draw(source: Str) -> Text {
  carton = design.evaluate(syntax.parse(source))
  grid = Grid.fitting(carton)
  svg.write(Drawing(Sheet(carton, grid)), grid)
}
