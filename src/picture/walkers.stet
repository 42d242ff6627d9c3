// Draws the walking ant. A browser works on each moving element in every frame, even while it's
// hidden, so a few walkers take turns at the legs, and a long walk needs no more than a short one.
import markup
import ./geometry { Point }
import ./timeline { Timeline }

// The class gives the ant its color, and the transform its heading, handedness and size.
pub data AntLook { class: Literal, transform: Text }

// The ant on one leg. Between two distances, it glides from `first` to `last`, inside any `clip`.
pub data Stint {
  look: AntLook,
  appears: F64,
  vanishes: F64,
  first: Point,
  last: Point,
  clip: List<Point>?,
}

// The stints look alike, and each is over before the next one appears.
data Walker { stints: List<Stint> }

// Only one view of a page may have clips, since they're numbered from 0.
pub fn draw(stints: [Stint], timeline: Timeline) -> List<Html> {
  var walkers = List<Walker>()
  for stint in stints.sorted_by(each => each.appears) {
    if edit walkers.first_where(walker => walker.can_take(stint)) is some(free) {
      free.stints.push(stint)
    } else {
      walkers.push(Walker { stints: [stint] })
    }
  }

  List.filled_by(walkers.size, index => walkers[index].draw(timeline, index))
}

// A stint that appears at 0 is also shown during the opening pause, so none can come before it.
fn Walker.can_take(self, stint: Stint) -> Bool {
  latest = @stints[@stints.size - 1]
  is_alike = stint.look == latest.look and (stint.clip is none) == (latest.clip is none)
  is_alike and stint.appears >= latest.vanishes and stint.appears > 0.0
}

fn Walker.draw(self, timeline: Timeline, index: Size) -> Html {
  look = @stints[0].look
  stops = @stints.flat_map(stint => [(stint.appears, stint.first), (stint.vanishes, stint.last)])
  ant: Html = """
    <g class="walker">{timeline.glide(stops)}
    <use href="#walking-ant" transform="{look.transform}"/></g>
    """
  shown = timeline.show_during(@stints.map(stint => (stint.appears, stint.vanishes)))
  "<g class='{look.class}' display='none'>{shown}{@clipped(ant, timeline, index)}</g>\n"
}

fn Walker.clipped(self, take content: Html, timeline: Timeline, index: Size) -> Html {
  clips = @stints.filter_map(stint => (stint.appears, try stint.clip))
  if clips.is_empty() { return content }

  """
    <clipPath id="clip{index}"><polygon>{timeline.reshape(clips)}</polygon></clipPath>
    <g clip-path="url(#clip{index})">{content}</g>
    """
}
