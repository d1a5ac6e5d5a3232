// Works out where the rice and bean want to go in one tick. This is only a proposal, so nothing
// here can break a rule. Lengths are in millimeters, and a pressure is given as the distance that
// it would stretch the leaf.
import ./filling { Filling, Flow, bean_portions, seam_count, section_count }
import ./outline { Outline, locate, section_length, to_mm }
import ./packing { Packing, fullness }
import ./ties { Tie, stiffness }

// The leaf is taut along the roll too, which spreads a tie's groove over this many sections each
// way.
const groove_width = 3.0

// A groove is this many times as deep as its tie is stretched.
const groove_depth = 3.0

// Rice is sticky, so it first moves among neighbors that are within about this many sections.
const reach = 14.0

// The share of its excess that a section sheds in a tick. Much more would make the roll quiver.
const rice_rate = 0.025
const bean_rate = 0.02

// The bean stops short of the ends, which are plugged with rice.
const rice_plug = 4
const bean_shoulder = 24.0

// The pressure in each section from the leaf and the ties.
pub fn pressures(outline: Outline, packing: Packing, ties: [Tie]) -> List<F64> {
  stretch = List.filled_by(section_count, i => to_mm(outline.radii[i]) - packing.radius(i))
  var pressure = List.filled_by(section_count, i => {
    bend = stretch[max(i - 1, 0)] + stretch[min(i + 1, seam_count)] - 2.0 * stretch[i]
    stretch[i] - groove_width * groove_width * bend
  })

  for tie in ties {
    load = to_mm(tie.tension(outline) / stiffness) * groove_depth * 2.0 * groove_width
    (left, past) = locate(tie.at)
    share = F64(past) / F64(section_length)
    pressure[left] += load * (1.0 - share)
    pressure[left + 1] += load * share
  }

  pressure
}

// The pressure decides how much crosses each seam in all, and the bean decides its own part of
// that.
pub fn flows(filling: Filling, outline: Outline, pressure: [F64]) -> List<Flow> {
  both = across_seams(crowding(filling, outline, pressure))
  bean = across_seams(bean_crowding(filling))
  List.filled_by(seam_count, seam => Flow { rice: both[seam] - bean[seam], bean: bean[seam] })
}

// A section sheds portions if it's under more pressure than those around it.
fn crowding(filling: Filling, outline: Outline, pressure: [F64]) -> List<F64> {
  around = blurred(pressure)
  List.filled_by(section_count, i => {
    portions_per_mm = 2.0 * F64(filling.portions_in(i)) / max(1.0, to_mm(outline.radii[i]))
    (pressure[i] - around[i]) * portions_per_mm * rice_rate
  })
}

// Bean paste is softer than rice, so a narrow place loses more than its share of it.
fn bean_crowding(filling: Filling) -> List<F64> {
  room = List.filled_by(section_count, i => F64(filling.portions_in(i)).pow(2.5) * bean_taper(i))
  beans_per_room = F64(bean_portions) / room.sum()
  List.filled_by(section_count, i => {
    // A slow rate would round down to nothing, and leave a crumb of bean in each plug.
    rate = if room[i] == 0.0 { 1.0 } else { bean_rate }
    (F64(filling.bean[i]) - room[i] * beans_per_room) * rate
  })
}

fn bean_taper(section: Int) -> F64 {
  from_end = min(section, seam_count - section)
  if from_end < rice_plug { 0.0 } else { fullness(from_end - rice_plug, bean_shoulder).powi(2) }
}

fn blurred(values: [F64]) -> List<F64> {
  var blur = List.filled_by(values.size, i => values[i])
  var running = values[..10].sum() / 10.0
  for edit value in blur {
    running += (value - running) / reach
    value = running
  }

  for i in reverse 0..blur.size {
    running += (blur[i] - running) / reach
    blur[i] = running
  }

  blur
}

// What crosses a seam is all that the sections to its left have to shed. Nothing can leave by the
// ends, so only a section's difference from the average counts.
fn across_seams(excess: [F64]) -> List<Int> {
  average = excess.sum() / F64(excess.size)
  var crossing = List<Int>(), carried = 0.0
  for seam in 0..seam_count {
    carried += excess[seam] - average
    crossing.push(carried.round().to_int_clamped(-100_000, 100_000))
  }

  crossing
}
