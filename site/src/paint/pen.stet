// Small conveniences over the browser's canvas.
import browser
import math { tau }
import ../rules/vector { Vector }
import ./camera { depth_scale, origin, picture_height, picture_width, project, sharpness }

pub type Pen = CanvasRenderingContext2D

pub const serif = "'Iowan Old Style', 'Palatino Linotype', Palatino, Georgia, serif"
pub const shadow = "rgb(25 12 4 / 0.3)"

// Sizes a canvas to hold the picture, and returns a pen that draws in the picture's units.
pub fn pen_for(canvas: HTMLCanvasElement) -> Pen? {
  canvas.width = picture_width * sharpness
  canvas.height = picture_height * sharpness
  pen = try canvas.get_context("2d")
  pen.scale(sharpness, sharpness)
  pen.line_cap = :round
  pen.line_join = :round
  pen.text_align = :center
  pen.text_baseline = :middle
  pen
}

// A browser that resets its graphics takes each canvas away for a while, and then gives it back
// blank, with none of the settings that `pen_for` made. Some browsers can't say that one is away.
pub fn was_wiped(pen: Pen) -> Bool {
  is_away = pen.is_context_lost() catch _ { false }
  not is_away and pen.get_transform().is_identity
}

// A picture that isn't on the page, for things that needn't be painted at every frame.
pub fn new_layer() -> Pen {
  pen_for(document.create_element("canvas")) else panic("a new canvas has a 2D context")
}

pub fn show_layer(pen: Pen, layer: Pen) {
  pen.draw_image(layer.canvas, 0, 0, picture_width, picture_height)
}

// Runs `paint` with the pen in the floor's own coordinates.
pub fn on_floor(pen: Pen, paint: fn()) {
  pen.save()
  pen.translate(origin.x, origin.y)
  pen.scale(1, depth_scale)
  paint()
  pen.restore()
}

// Runs `paint` with the pen's origin moved to `place`.
pub fn moved_to(pen: Pen, place: Vector, paint: fn()) {
  pen.save()
  pen.translate(place.x, place.y)
  paint()
  pen.restore()
}

pub fn box(pen: Pen, color: Str, x: F64, y: F64, width: F64, height: F64) {
  pen.fill_style = color
  pen.fill_rect(x, y, width, height)
}

pub fn oval(pen: Pen, color: Str, center: Vector, across: F64, down: F64, turn: F64 = 0.0) {
  pen.fill_style = color
  pen.begin_path()
  pen.ellipse(center.x, center.y, across, down, turn, 0, tau)
  pen.fill()
}

// A level disc, `height` above the floor.
pub fn disc(pen: Pen, color: Str, center: Vector, radius: F64, height: F64 = 0.0) {
  oval(pen, color, project(center, height: height), radius, radius * depth_scale)
}

// The side of an upright cylinder, from one height to another.
pub fn drum(pen: Pen, color: Str, center: Vector, radius: F64, low: F64, high: F64) {
  (bottom, top) = (project(center, height: low), project(center, height: high))
  disc(pen, color, center, radius, height: low)
  box(pen, color, top.x - radius, top.y, 2.0 * radius, bottom.y - top.y)
  disc(pen, color, center, radius, height: high)
}

pub fn trace_line(pen: Pen, points: [Vector]) {
  pen.begin_path()
  for point in points { pen.line_to(point.x, point.y) }
}

pub fn line(pen: Pen, color: Str, width: F64, points: [Vector]) {
  pen.stroke_style = color
  pen.line_width = width
  trace_line(pen, points)
  pen.stroke()
}

// Words with an outline, so that they can be read on any floor. One font is scaled to the size,
// since a browser takes milliseconds to set up a font for each new size that it's asked for.
pub fn label(pen: Pen, words: Str, place: Vector, size: F64, color: Str, outline: Str) {
  moved_to(pen, place, () => {
    pen.scale(size / 20.0, size / 20.0)
    pen.font = "bold 20px {serif}"
    pen.line_width = 4
    pen.stroke_style = outline
    pen.stroke_text(words, 0, 0)
    pen.fill_style = color
    pen.fill_text(words, 0, 0)
  })
}
