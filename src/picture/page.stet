// The page that the animation and the map are both laid out on.
import markup
import /src/paper { Paper }
import /src/report
import /src/surface { surfaces_of }
import ./geometry { Panel, Placement, number }
import ./sheets

const style: Html = embed "style.html"

pub const page_width = 1200.0
pub const margin = 24.0
pub const panels_top = 126.0

// A whole SVG, whose title names the piece that this sheet is in. `definitions` has what the body
// needs but isn't drawn where it stands, such as a style sheet or art to refer to.
pub fn titled(paper: Paper, sheet: Size, definitions: Html, body: Html, height: F64) -> Text {
  surface = surfaces_of(paper).first_where(piece => piece.sheets.has(sheet))
    else panic("every sheet is in a piece")
  title = report.surface_title(paper, surface)
  page: Html = """
    <svg xmlns="http://www.w3.org/2000/svg" viewBox="0 0 {page_width} {number(height)}">
    <title>{title}</title>
    {style}<defs>
    {definitions}{List.filled_by(paper.names.size, each => sheets.definition(paper, each))}</defs>
    <rect class="page" width="{page_width}" height="{number(height)}"/>
    {text_line(title, "title", 46.0, 28.0)}
    {text_line(report.surface_facts(surface), "quiet", 74.0, 16.0)}
    {body}
    </svg>

    """
  page.xml()
}

// The panel of labeled sheets, and where each sheet is in it, for drawing on top.
pub fn sheets_panel(paper: Paper, rows: [List<Size>], panel: Panel) -> (Html, List<Placement>) {
  placements = sheets.placements(rows, panel)
  var view = frame(panel, "The sheets")
  for sheet, placement in placements { view.add(sheets.labeled(paper, sheet, placement)) }
  (view, placements)
}

// A line at the left margin, which shrinks if it's too long for the page.
pub fn text_line(words: Str, class: Str, y: F64, size: F64) -> Html {
  fitting_size = 1.9 * (page_width - 2.0 * margin) / F64(words.char_count())
  font_size = number(min(size, fitting_size))
  "<text class='{class}' x='{margin}' y='{number(y)}' font-size='{font_size}'>{words}</text>"
}

pub fn frame(panel: Panel, heading: Str) -> Html {
  """
    <g transform="translate({number(panel.left)} {number(panel.top - 34.0)})">
    <rect class="panel" rx="10" width="{number(panel.width)}" height="{number(panel.height + 42.0)}"/>
    <text class="title quiet" x="16" y="26" font-size="15">{heading}</text></g>
    """
}
