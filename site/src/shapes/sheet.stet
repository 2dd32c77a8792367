// The five parts as an SVG file, to print or to cut from.
import ./layout { Layout, Piece, label_place_of, shift_of }
import ./suit
import ./vector { Vector, height, width }

pub fn svg_of(layout: Layout) -> Text {
  """
    <svg xmlns="http://www.w3.org/2000/svg" viewBox="0 0 {width} {height}">
    <title>Zebra suit. Cut two of each part, one of them mirrored.</title>
    <clipPath id="suit"><path d="{path_of(suit.outline)}"/></clipPath>
    {layout.pieces.map(group_for).join("\n")}
    </svg>
    """
}

// Half of each cutting line is clipped away, which leaves the half that's on the part.
fn group_for(piece: Piece) -> Text {
  (name, shift, label) = (piece.part.name, shift_of(piece.part), label_place_of(piece.part))
  """
    <g transform="translate({shift.x} {shift.y})">
    <clipPath id="{name}"><path d="{path_of(piece.edge)}"/></clipPath>
    <g clip-path="url(#{name})"><g clip-path="url(#suit)">
    <path fill="white" d="{path_of(suit.outline)}"/>
    <path class="stripes" d="{piece.prints.map(print => path_of(print.band)).join("")}"/>
    <path fill="none" stroke="gray" stroke-width="2" d="{path_of(suit.outline)}{path_of(piece.edge)}"/>
    </g></g>
    <text x="{label.x}" y="{label.y}" font-size="20" text-anchor="middle">{piece.part.label}</text>
    </g>
    """
}

pub fn path_of(outline: [Vector]) -> Text {
  corners = outline.map(corner => "{corner.x.to_fixed(1)},{corner.y.to_fixed(1)}")
  "M{corners.join(" ")}Z"
}
