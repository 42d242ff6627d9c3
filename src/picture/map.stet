// Lays out a survey's still SVG: the sheets beside a grid of the slopes, and the counts below.
import markup
import /src/scene { SurveyScene }
import /src/survey/listing
import /src/survey/survey { Survey }
import ./geometry { Panel, Point, number }
import ./grid
import ./page { frame, margin, page_width, panels_top, text_line }

const style: Html = embed "map_style.html"

const grid_panel_width = 744.0
const panel_height = 712.0

pub fn draw(survey: Survey) -> Text {
  left = Panel {
    left: margin,
    top: panels_top,
    width: page_width - 3.0 * margin - grid_panel_width,
    height: panel_height,
  }

  right = Panel { ..left, left: 2.0 * margin + left.width, width: grid_panel_width }
  origin = Point { x: right.left + right.width / 2.0, y: right.top + right.height / 2.0 }
  below = panels_top + panel_height
  body: Html = """
    <g id="sheets">{sheets_view(survey.scene, left)}</g>
    <g id="slopes">{frame(right, "The slopes")}{grid.draw(survey, origin)}</g>
    <g id="legend" font-size="14" transform="translate({margin} {number(below + 40.0)})">{legend()}</g>
    {text_line(listing.counts_line(survey.rows), "title counts", below + 92.0, 18.0)}
    {text_line(listing.start_sentence(survey), "caption", below + 118.0, 16.0)}
    """
  page.titled(survey.scene.paper, survey.scene.ant.sheet, style, body, below + 140.0)
}

fn sheets_view(scene: SurveyScene, panel: Panel) -> Html {
  var (view, placements) = page.sheets_panel(scene.paper, scene.rows, panel)
  at = placements[scene.ant.sheet].locate(scene.ant.x.to_float(), scene.ant.y.to_float())
  view.add("<g transform='translate({at.text()})'>{start_cross()}</g>")
  view
}

fn start_cross() -> Html { "<path class='start' d='M-5 -5L5 5M-5 5L5 -5'/>" }

fn legend() -> List<Html> {
  [
    legend_entry(10, start_cross(), "starting point"),
    legend_entry(156, "<path class='seam' stroke='#2a9d6f' d='M-16 0h26'/>", "plain seam"),
    legend_entry(
      292,
      "<path class='seam twisted' stroke='#2a9d6f' d='M-16 0h26'/>",
      "twisted seam",
    ),
    legend_entry(460, grid.shape(:closed), "closes"),
    legend_entry(570, grid.shape(:corner(:top_left)), "stops at a corner"),
    legend_entry(750, grid.shape(:free_edge(:top)), "stops on a free edge"),
    legend_entry(960, grid.mirrored_ring(), "comes back mirrored"),
  ]
}

fn legend_entry(x: Int, sample: Html, meaning: Str) -> Html {
  "<g transform='translate({x} 0)'>{sample}<text x='17' y='5'>{meaning}</text></g>\n"
}
