// Lights the leaf, with one pixel for each square millimeter. That's enough for light, which
// changes gently. The sharp things are drawn over it as lines.
import ../scene
import ./brush { Color }
import ./contour
import ./contour { Contour }

pub const width = (contour.end - contour.start).to_int_clamped(0, 1000)

// The lamp is up and to the left. A glint shows where the leaf faces halfway between it and the
// eye.
const lamp = (-0.3, -0.55, 0.78)
const halfway = (-0.159, -0.291, 0.943)

const streak_count = 128

// There are just enough rows for the thickest place.
pub fn height_for(shape: Contour) -> Int {
  2 * ((shape.radii.max() else 0.0).to_int_clamped(0, 200) + 2)
}

// Returns red, green, blue and alpha for each pixel. `spin` is the angle that the roll has turned.
pub fn pixels(shape: Contour, color: Color, spin: F64) -> List<u8> {
  slopes = List.filled_by(width + 1, i => shape.slope(contour.start + F64(i)))
  shade = List.filled_by(width + 1, i => 1.0 / (1.0 + 0.11 * shape.hollow(contour.start + F64(i))))
  streaks = streaks_at(spin)
  height = height_for(shape)
  var image = List.filled(width * height * 4, u8(255))
  for row in 0..height {
    y = F64(row - height / 2) + 0.5
    for column in 0..width {
      i = place_under(shape, column, y)
      down = (y / max(shape.radii[i], 0.1)).clamp(-1.0, 1.0)
      (light, glint) = lighting(slopes[i], down)
      streak = streaks[((down + 1.0) * 0.5 * F64(streak_count)).to_int_clamped(0, streak_count - 1)]
      brightness = light * shade[i] * streak
      shine = glint * shade[i] * streak * streak
      pixel = (row * width + column) * 4
      image[pixel] = channel(color.r * brightness * (0.75 + 0.3 * light) + shine)
      image[pixel + 1] = channel(color.g * brightness + shine)
      image[pixel + 2] = channel(color.b * brightness + shine)
    }
  }

  image
}

fn channel(value: F64) -> u8 { u8(value.to_int_clamped(0, 255)) }

// Which of the contour's radii a pixel shows, allowing for the lean.
fn place_under(shape: Contour, column: Int, y: F64) -> Int {
  radius = shape.radii[column]
  raised = max(0.0, radius * radius - y * y).sqrt()
  x = scene.unleaned(contour.start + F64(column) + 0.5, raised)
  (x - contour.start + 0.5).to_int_clamped(0, width)
}

// `down` goes from -1 at the roll's top edge to 1 at its bottom edge.
fn lighting(slope: F64, down: F64) -> (F64, F64) {
  scale = 1.0 / (1.0 + slope * slope).sqrt()
  (x, y, z) = (-slope * scale, down * scale, (1.0 - down * down).sqrt() * scale)
  facing = max(0.0, x * lamp.0 + y * lamp.1 + z * lamp.2)
  off_glint = 1.0 - (x * halfway.0 + y * halfway.1 + z * halfway.2)
  falloff = 1.0 + 26.0 * off_glint
  (0.3 + 0.12 * z + 0.66 * facing, 66.0 / (falloff * falloff))
}

// The leaf has paler and darker bands along its length, which turn with it.
fn streaks_at(spin: F64) -> List<F64> {
  List.filled_by(streak_count, i => {
    angle = ((F64(i) + 0.5) * 2.0 / F64(streak_count) - 1.0).asin() - spin
    1.0 + 0.04 * (angle * 9.0).sin() + 0.035 * (angle * 23.0 + 1.0).sin()
  })
}
