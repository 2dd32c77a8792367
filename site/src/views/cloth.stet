// The laid-out cloth, beside a close-up of one of its pieces.
import extra/zoomable { Zoomable }
import ../cutting/cutout { Cutout, cutouts_of }
import ../cutting/marks { Label }
import ../cutting/plan { Plan, all_pieces }
import ../cutting/ruler { Ruler }
import ../shapes/curves { Bounds }
import ../shapes/svg { path_of }
import ../shapes/vector { xy }
import ../state/studio

// The position of the piece that's seen close up. It starts on the one with the face hole.
var picked = 2

pub view Cloth(plan: Plan) {
  live cutouts = cutouts_of(plan, studio.coat)
  live ruler = Ruler.of(plan)

  <div class="cloth">
    <svg
      id="whole-cloth"
      role="img"
      aria-label="All ten pieces, laid out on the cloth"
      viewBox="0 0 {plan.width_mm()} {plan.length_mm()}"
    >
      <rect width={plan.width_mm()} height={plan.length_mm()} fill="white"/>
      for number, cutout in @cutouts key number {
        <g
          class="piece"
          role="presentation"
          class.picked={number == @picked}
          on.click={@picked = number}
        >
          <Printed cutout={cutout} id={number}/>
        </g>
      }
      <path d={path_of(@ruler.bar)}/>
      <Words label={@ruler.label}/>
    </svg>
    <div class="close-up">
      <select aria-label="Piece to see close up" value={edit @picked}>
        for number, cutout in @cutouts key number {
          <option value="{number}">{cutout.piece.name()}</option>
        }
      </select>
      <CloseUp key={@picked} cutout={@cutouts[@picked]}/>
    </div>
  </div>
}

view CloseUp(cutout: Cutout) {
  live box = Bounds.around(cutout.cutting_line)
  live corner = @box.low - xy(20.0, 20.0)
  live size = @box.size() + xy(40.0, 40.0)

  <div class="lens">
    <Zoomable label="{cutout.piece.name()}, close up" most={32.0} fills={true}>
      <svg
        id="close-up"
        role="img"
        aria-label={cutout.piece.name()}
        width={@size.x}
        height={@size.y}
        viewBox="{@corner.x} {@corner.y} {@size.x} {@size.y}"
      >
        <Printed cutout={cutout} id={all_pieces.size}/>
        <path class="sewing-line" d={path_of(cutout.sewing_line)}/>
      </svg>
    </Zoomable>
  </div>
}

// cutting/printout.stet writes the same shapes to the file. `id` has to be unique on the page.
view Printed(cutout: Cutout, id: Int) {
  live cutting_line = path_of(cutout.cutting_line)

  <clipPath id="cut-{id}"><path d={@cutting_line}/></clipPath>
  <clipPath id="beyond-{id}">
    <path clip-rule="evenodd" d="{@cutting_line}{path_of(cutout.suit_outline)}"/>
  </clipPath>
  <path class="blank" d={@cutting_line}/>
  <g clip-path="url(#cut-{id})">
    <path class="stripes" d={cutout.bands.map(path_of).join("")}/>
    <g clip-path="url(#beyond-{id})">
      for number, end in cutout.run_ons key number {
        <circle cx={end.center.x} cy={end.center.y} r={end.radius}/>
      }
    </g>
  </g>
  <path class="cutting-line" d={@cutting_line}/>
  if cutout.face_hole is some(hole) {
    <circle class="face-hole" cx={hole.center.x} cy={hole.center.y} r={hole.radius}/>
  }
  <path class="notches" d={cutout.notches.map(path_of).join("")}/>
  for number, label in cutout.labels key number { <Words label={label}/> }
}

view Words(label: Label) {
  <path class="blank" d={path_of(label.tag())}/>
  <text transform={label.transform()} font-size={label.font_size()} textLength={label.text_width()}>
    {label.text}
  </text>
}
