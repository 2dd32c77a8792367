// The five parts as an SVG file, to print or to cut from.
import ./layout { Layout, StripedPart, label_place_of, shift_of }
import ./suit
import ./svg { path_of }
import ./vector { height, width }

pub fn svg_of(layout: Layout) -> Text {
  """
    <svg xmlns="http://www.w3.org/2000/svg" viewBox="0 0 {width} {height}">
    <title>Zebra suit. Cut two of each part, one of them mirrored.</title>
    <clipPath id="suit"><path d="{path_of(suit.outline)}"/></clipPath>
    {layout.parts.map(group_for).join("\n")}
    </svg>
    """
}

// Half of each cutting line is clipped away, which leaves the half that's on the part.
fn group_for(striped: StripedPart) -> Text {
  (name, shift, label) = (striped.part.name, shift_of(striped.part), label_place_of(striped.part))
  """
    <g transform="translate({shift.x} {shift.y})">
    <clipPath id="{name}"><path d="{path_of(striped.edge)}"/></clipPath>
    <g clip-path="url(#{name})"><g clip-path="url(#suit)">
    <path fill="white" d="{path_of(suit.outline)}"/>
    <path class="stripes" d="{striped.prints.map(print => path_of(print.band)).join("")}"/>
    <path fill="none" stroke="gray" stroke-width="2" d="{path_of(suit.outline)}{path_of(striped.edge)}"/>
    </g></g>
    <text x="{label.x}" y="{label.y}" font-size="20" text-anchor="middle">{striped.part.label}</text>
    </g>
    """
}
