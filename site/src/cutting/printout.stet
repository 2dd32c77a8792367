// The whole cloth as an SVG file for a fabric printer. Its units are millimeters.
import ../shapes/svg { path_of }
import ./cutout { Circle, Cutout }
import ./marks { Label }
import ./plan { Plan }
import ./ruler { Ruler }

// It shows over both black and white. style.css has the same color.
const mark_color = "#e0193c"

pub fn svg_of(plan: Plan, cutouts: [Cutout]) -> Text {
  (width, length, ruler) = (plan.width_mm(), plan.length_mm(), Ruler.of(plan))
  """
    <svg xmlns="http://www.w3.org/2000/svg" width="{width}mm" height="{length}mm" viewBox="0 0 {width} {length}">
    <title>Zebra suit. Print at full size, cut on the red lines, and sew {plan.settings.allowance_mm} mm inside them.</title>
    <rect width="{width}" height="{length}" fill="white"/>
    {cutouts.map(group_for).join("\n")}
    <g id="ruler">
    <path class="bar" d="{path_of(ruler.bar)}"/>
    {element_for(ruler.label)}
    </g>
    </svg>
    """
}

// The sewing line is there for a program that reads the file. If it were printed, it would show.
fn group_for(cutout: Cutout) -> Text {
  (id, cutting_line) = (cutout.piece.id(), path_of(cutout.cutting_line))
  face_hole = if cutout.face_hole is some(hole) {
    "\n<circle class=\"face-hole\" {place_of(hole)} fill=\"none\" stroke=\"{mark_color}\" stroke-width=\"1.5\"/>"
  } else {
    ""
  }

  """
    <g class="piece" id="{id}">
    <clipPath id="{id}-cut"><path d="{cutting_line}"/></clipPath>
    <clipPath id="{id}-beyond"><path clip-rule="evenodd" d="{cutting_line}{path_of(cutout.suit_outline)}"/></clipPath>
    <g clip-path="url(#{id}-cut)">
    <path class="stripes" d="{cutout.bands.map(path_of).join("")}"/>
    <g class="run-ons" clip-path="url(#{id}-beyond)">{cutout.run_ons.map(end => "<circle {place_of(end)}/>").join("")}</g>
    </g>
    <path class="sewing-line" fill="none" d="{path_of(cutout.sewing_line)}"/>
    <path class="cutting-line" fill="none" stroke="{mark_color}" stroke-width="0.8" stroke-linejoin="round" d="{cutting_line}"/>{face_hole}
    <path class="notches" fill="{mark_color}" stroke="white" stroke-width="0.4" stroke-linejoin="round" d="{cutout.notches.map(path_of).join("")}"/>
    {cutout.labels.map(element_for).join("\n")}
    </g>
    """
}

fn place_of(circle: Circle) -> Text {
  (x, y) = (circle.center.x.to_fixed(1), circle.center.y.to_fixed(1))
  "cx=\"{x}\" cy=\"{y}\" r=\"{circle.radius.to_fixed(1)}\""
}

fn element_for(label: Label) -> Text {
  (size, width) = (label.font_size().to_fixed(2), label.text_width().to_fixed(2))
  """
    <path class="tag" fill="white" d="{path_of(label.tag())}"/>
    <text transform="{label.transform()}" font-family="monospace" font-weight="bold" font-size="{size}" text-anchor="middle" textLength="{width}">{label.text}</text>
    """
}
