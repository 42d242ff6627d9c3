// Lays out the whole SVG.
import markup
import /src/report
import /src/scene { Scene }
import /src/surface { surfaces_of }
import ./geometry { Panel, number }
import ./sheets

const style: Html = embed "style.html"

const page_width = 1200.0
const margin = 24.0
const panels_top = 126.0

pub fn draw(scene: Scene) -> Text {
  paper = scene.paper
  surface = surfaces_of(paper).first_where(piece => piece.sheets.has(scene.ant.sheet))
    else panic("every sheet is in a piece")
  title = report.surface_title(paper, surface)

  panel = Panel { left: margin, top: panels_top, width: 440.0, height: 440.0 }
  on_sheets = sheets.placements(scene, panel)
  height = number(panel.top + panel.height + margin)

  page: Html = """
    <svg xmlns="http://www.w3.org/2000/svg" viewBox="0 0 {page_width} {height}">
    <title>{title}</title>
    {style}<defs>
    {List.filled_by(paper.names.size, sheet => sheets.definition(paper, sheet))}</defs>
    <rect class="page" width="{page_width}" height="{height}"/>
    {text_line(title, "title", 46.0, 28.0)}
    {text_line(report.surface_facts(surface), "quiet", 74.0, 16.0)}
    {frame(panel, "The sheets")}
    {List.filled_by(paper.names.size, sheet => sheets.labeled(paper, sheet, on_sheets[sheet]))}
    </svg>

    """
  page.xml()
}

// A line at the left margin, which shrinks if it's too long for the page.
fn text_line(words: Str, class: Str, y: F64, size: F64) -> Html {
  fitting_size = 1.9 * (page_width - 2.0 * margin) / F64(words.char_count())
  font_size = number(min(size, fitting_size))
  "<text class='{class}' x='{margin}' y='{number(y)}' font-size='{font_size}'>{words}</text>"
}

fn frame(panel: Panel, heading: Str) -> Html {
  """
    <g transform="translate({number(panel.left)} {number(panel.top - 34.0)})">
    <rect class="panel" rx="10" width="{number(panel.width)}" height="{number(panel.height + 42.0)}"/>
    <text class="title quiet" x="16" y="26" font-size="15">{heading}</text></g>
    """
}
