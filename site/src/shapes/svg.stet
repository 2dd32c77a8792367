// Outlines as SVG writes them, for both saved files and for the page.
import ./vector { Vector }

pub fn path_of(outline: [Vector]) -> Text {
  corners = outline.map(corner => "{corner.x.to_fixed(1)},{corner.y.to_fixed(1)}")
  "M{corners.join(" ")}Z"
}
