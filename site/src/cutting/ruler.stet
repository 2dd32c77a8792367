// The bar that's printed off the pieces, for checking the printer's scale.
import ../shapes/curves { Bounds }
import ../shapes/vector { Vector, xy }
import ./marks { Label }
import ./plan { Plan }

pub data Ruler { bar: List<Vector>, label: Label }

pub fn Ruler.of(plan: Plan) -> Ruler {
  corner = Bounds.around(plan.line(plan.bar_line)).low
  Ruler {
    bar: [xy(10.0, 20.0), xy(110.0, 20.0), xy(110.0, 26.0), xy(10.0, 26.0)].map(at => corner + at),
    label: Label {
      text: "10 cm",
      center: corner + xy(60.0, 10.0),
      along: xy(1.0, 0.0),
      height: 14.0,
    },
  }
}
