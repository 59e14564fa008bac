// Writes a drawing as an SVG file at full size, in millimeters.
import markup
import ./drawing { Drawing }
import ./geometry { Point }
import ./page as pages { Page }
import ./rounding as roundings { Rounding }
import ./strokes

// The creases come first, since a machine has to score the board while the sheet still holds it.
// So do the inner cuts. They meet no others, so a stroke that starts on one has only those.
pub fn write(drawing: Drawing) -> Text {
  page = Page.around(drawing)
  rounding = Rounding(drawing, page)
  (width, height) = (rounding.mm(page.size().x), rounding.mm(page.size().y))
  creases = drawing.folds.map(fold => path([fold.from, fold.to], page, rounding))
    + drawing.scores.map(score => path([score.from, score.to], page, rounding))
  cuts = strokes.chain(drawing.cuts)
    .sorted_by(points => not drawing.inner_points.has(points[0]))
    .map(points => path(points, page, rounding))

  document: Html = """
    <svg xmlns="http://www.w3.org/2000/svg" width="{width}mm" height="{height}mm" viewBox="0 0 {width} {height}">
      <g id="creases" fill="none" stroke="#0000ff" stroke-width="0.25" stroke-dasharray="2 1">
    {creases}  </g>
      <g id="cuts" fill="none" stroke="#ff0000" stroke-width="0.25">
    {cuts}  </g>
    </svg>

    """
  document.xml()
}

fn path(points: [Point], page: Page, rounding: Rounding) -> Html {
  is_closed = points[0] == points[points.size - 1]
  open = if is_closed { points[..points.size - 1] } else { points }
  pairs = open.map(point => {
    Point { x, y } = page.offset(point)
    "{rounding.mm(x)} {rounding.mm(y)}"
  })

  commands = "M " + pairs.join(" L ") + if is_closed { " Z" } else { "" }
  "    <path d=\"{commands}\"/>\n"
}
