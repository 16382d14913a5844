// A canvas as a sheet of rough paper.
import browser
import random
import ../rules/vector { Vector, xy }
import ./colors
import ./crayon { Pen }

const tooth_size = 192

// Some browsers can't make a canvas that's more pixels across or down than this.
const longest_side = 4096

// The part of the scene that a sheet shows. Its height follows from the sheet's shape.
pub data Frame { left: F64, top: F64, width: F64 }

// The point of the scene that's at a pixel of a sheet that's `pixels_wide`.
pub fn Frame.point_at(self, pixel: Vector, pixels_wide: F64) -> Vector {
  scale = @width / pixels_wide
  xy(@left + pixel.x * scale, @top - pixel.y * scale)
}

var tooth_tile: HTMLCanvasElement? = none

// Wipes a canvas, draws on it in the scene's units, and lets the paper show through the wax.
pub fn paint(canvas: HTMLCanvasElement, frame: Frame, draw: fn(Pen)) {
  fit_to_screen(canvas)
  pen = canvas.get_context("2d") else return
  pen.clear_rect(0, 0, canvas.width, canvas.height)
  scale = F64(canvas.width) / frame.width
  pen.save()
  pen.transform(scale, 0, 0, -scale, -frame.left * scale, frame.top * scale)
  pen.line_cap = :round
  pen.line_join = :round
  draw(pen)
  pen.restore()
  show_tooth(pen)
}

fn sharpness() -> F64 { window.device_pixel_ratio.clamp(1.0, 2.0) }

// A very large canvas is less sharp. Both sides have one scale, so that it keeps its shape.
fn fit_to_screen(canvas: HTMLCanvasElement) {
  (across, down) = (F64(canvas.client_width), F64(canvas.client_height))
  scale = min(sharpness(), longest_side / max(across, down))
  width = (across * scale).to_int_clamped(1, longest_side)
  height = (down * scale).to_int_clamped(1, longest_side)
  if canvas.width != width or canvas.height != height {
    canvas.width = width
    canvas.height = height
  }
}

fn show_tooth(pen: Pen) {
  tile = @tooth_tile else make_tooth()
  @tooth_tile = tile
  pattern = pen.create_pattern(tile, "repeat") else return
  pen.save()
  pen.global_composite_operation = :source_atop
  pen.fill_style = pattern
  pen.fill_rect(0, 0, pen.canvas.width, pen.canvas.height)
  pen.restore()
}

// The tooth is the tiny pits in paper that a crayon skips over.
fn make_tooth() -> HTMLCanvasElement {
  tile = document.create_element("canvas")
  tile.width = (tooth_size * sharpness()).to_int_clamped(1, longest_side)
  tile.height = tile.width
  pen = tile.get_context("2d") else return tile
  pen.scale(sharpness(), sharpness())
  pen.fill_style = colors.paper.css()
  var rng = random.new(3)
  for _ in 0..8000 {
    pen.global_alpha = 0.15 + 0.75 * rng.float()
    pen.fill_rect(
      tooth_size * rng.float(),
      tooth_size * rng.float(),
      0.5 + 1.5 * rng.float(),
      0.5 + rng.float(),
    )
  }

  tile
}
