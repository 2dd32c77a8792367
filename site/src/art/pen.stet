// Drawing with lists of points, on a canvas.
import browser
import math { tau }
import ../shapes/pose { Pose }
import ../shapes/vector { Vector, xy }

// Everything that a pen draws is bent into its pose.
pub data Pen { context: CanvasRenderingContext2D, pose: Pose? = none }

// Clears the canvas, and gives a pen for a picture of this size. The canvas gets as many pixels as
// it has on the screen, so that its lines are sharp.
pub fn Pen.on(canvas: HTMLCanvasElement, size: Vector) -> Pen {
  density = min(window.device_pixel_ratio, 2.0)
  pixels = (F64(canvas.client_width) * density).to_int_clamped(1, 4096)
  scale = F64(pixels) / size.x
  rows = (size.y * scale).round().to_int_clamped(1, 4096)
  if canvas.width != pixels or canvas.height != rows {
    canvas.width = pixels
    canvas.height = rows
  }

  context = canvas.get_context("2d") else panic("the canvas has no 2D context")
  context.set_transform(scale, 0, 0, scale, 0, 0)
  context.clear_rect(0, 0, size.x, size.y)
  context.line_cap = :round
  context.line_join = :round
  Pen { context }
}

pub fn Pen.posed(self, pose: Pose) -> Pen { Pen { context: @context, pose } }

fn Pen.place(self, point: Vector) -> Vector {
  if @pose is some(pose) { pose.place(point) } else { point }
}

fn Pen.add(self, line: [Vector]) {
  for at, unposed in line {
    point = @place(unposed)
    if at == 0 { @context.move_to(point.x, point.y) } else { @context.line_to(point.x, point.y) }
  }
}

pub fn Pen.fill(self, outline: [Vector], color: Str) {
  @context.begin_path()
  @add(outline)
  @context.fill_style = color
  @context.fill()
}

// Where the outlines overlap they merge, as long as they all run the same way round.
pub fn Pen.fill_all(self, outlines: [List<Vector>], color: Str) {
  @context.begin_path()
  for outline in outlines { @add(outline) }
  @context.fill_style = color
  @context.fill()
}

pub fn Pen.line(self, line: [Vector], color: Str, width: F64) {
  @context.begin_path()
  @add(line)
  @stroke(color, width)
}

// A line that may be a single point, which a canvas would otherwise leave out.
pub fn Pen.trail(self, line: [Vector], color: Str, width: F64) {
  if line is [only] { @dot(only, width / 2.0, color) } else { @line(line, color, width) }
}

pub fn Pen.lines(self, lines: [List<Vector>], color: Str, width: F64) {
  @context.begin_path()
  for line in lines { @add(line) }
  @stroke(color, width)
}

pub fn Pen.dashes(self, line: [Vector], color: Str, width: F64, dash: F64 = 7.0) {
  @context.set_line_dash([dash, dash])
  @line(line, color, width)
  @context.set_line_dash(List<F64>())
}

// Dashes with square ends, which look like bands round a tail.
pub fn Pen.rungs(self, line: [Vector], color: Str, width: F64, dash: F64) {
  @context.line_cap = :butt
  @dashes(line, color, width, dash: dash)
  @context.line_cap = :round
}

fn Pen.stroke(self, color: Str, width: F64) {
  @context.stroke_style = color
  @context.line_width = width
  @context.stroke()
}

fn Pen.circle(self, center: Vector, radius: F64) {
  Vector { x, y } = @place(center)
  @context.begin_path()
  @context.arc(x, y, radius, 0, tau)
}

pub fn Pen.dot(self, center: Vector, radius: F64, color: Str) {
  @circle(center, radius)
  @context.fill_style = color
  @context.fill()
}

pub fn Pen.ring(self, center: Vector, radius: F64, color: Str, width: F64) {
  @circle(center, radius)
  @stroke(color, width)
}

pub fn Pen.text(self, text: Str, center: Vector, size: F64, color: Str) {
  @context.font = "italic {size}px Palatino, Georgia, 'Liberation Serif', serif"
  @context.text_align = :center
  @context.text_baseline = :middle
  @context.fill_style = color
  @context.fill_text(text, center.x, center.y)
}

// Fills a band across the picture, with colors that blend from its top to its bottom.
pub fn Pen.wash(self, width: F64, top: F64, bottom: F64, colors: [Str]) {
  blend = @context.create_linear_gradient(0, top, 0, bottom)
  for at, color in colors { blend.add_color_stop(F64(at) / F64(colors.size - 1), color) }
  @context.fill_style = blend
  @context.fill_rect(0, top, width, bottom - top + 1.0)
}

// A soft oval of light or shadow. `rgb` is three numbers, such as "0 0 0".
pub fn Pen.glow(self, center: Vector, radii: Vector, rgb: Str, strength: F64, tilt: F64 = 0.0) {
  Vector { x, y } = @place(center)
  @context.save()
  @context.translate(x, y)
  @context.rotate(tilt)
  @context.scale(radii.x, radii.y)
  fade = @context.create_radial_gradient(0, 0, 0, 0, 0, 1)
  for (reach, share) in [(0.0, 1.0), (0.35, 0.75), (0.7, 0.22), (1.0, 0.0)] {
    fade.add_color_stop(reach, "rgb({rgb} / {strength * share})")
  }

  @context.fill_style = fade
  @context.fill_rect(-1, -1, 2, 2)
  @context.restore()
}

// Draws only what falls inside the outline.
pub fn Pen.inside(self, outline: [Vector], draw: fn()) {
  @context.save()
  @context.begin_path()
  @add(outline)
  @context.clip()
  draw()
  @context.restore()
}

pub fn Pen.moved(self, offset: Vector, draw: fn(), scale: Vector = xy(1.0, 1.0)) {
  @context.save()
  @context.translate(offset.x, offset.y)
  @context.scale(scale.x, scale.y)
  draw()
  @context.restore()
}
