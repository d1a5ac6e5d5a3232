// Paints all that moves, from the bottom up.
import browser
import ../kitchen { Kitchen }
import ../rules/outline { to_mm }
import ../scene { Point }
import ./brush { Pen }
import ./contour { Contour }
import ./fingers
import ./inside
import ./leaf
import ./pot
import ./slice
import ./strips

const rolling_radius = 40.0

// All that the picture depends on.
pub data Picture { kitchen: Kitchen, shows_inside: Bool }

pub fn Picture.paint(self, pen: Pen) {
  brush.begin_scene(pen)
  if @kitchen.parcel.ties.strings() is some(strings) { strips.paint_spares(pen, strings.spare) }
  match @kitchen.stage {
    :tying => @paint_roll(pen)
    :simmering => {
      pot.paint_below(pen, @kitchen.parcel.ticks_simmered)
      @paint_roll(pen)
      pot.paint_above(pen, @kitchen.parcel.ticks_simmered)
    }
    :cooked(knife) => {
      @paint_roll(pen)
      slice.paint_knife(pen, knife.at)
    }
    :sliced(opened) => {
      leaking = @kitchen.verdict()?.gaps.leaking() else []
      slice.paint_halves(pen, @kitchen.parcel, leaking, opened)
    }
  }
}

fn Picture.paint_roll(self, pen: Pen) {
  parcel = @kitchen.parcel
  shape = Contour.of(parcel.outline())
  spin = @kitchen.rolled_by / rolling_radius
  pen.save()
  pen.translate(0, @kitchen.rolled_by)
  leaf.paint_shadow(pen, shape)
  if @shows_inside {
    inside.paint(pen, parcel)
  } else {
    leaf.paint(pen, shape, spin, parcel.cooked_share())
  }

  paint_ties(pen, @kitchen, spin, if @shows_inside { 0.4 } else { 1.0 })
  paint_fingers(pen, @kitchen, shape)
  pen.restore()
}

fn paint_ties(pen: Pen, kitchen: Kitchen, spin: F64, opacity: F64) {
  outline = kitchen.parcel.outline()
  held = kitchen.hand - Point { y: kitchen.rolled_by }
  for tie in kitchen.parcel.ties.all {
    hand = if kitchen.pulled_tie()?.id == tie.id { some(held) } else { none }
    pen.global_alpha = if kitchen.is_undone(tie) { 0.45 * opacity } else { opacity }
    strips.paint(pen, tie, outline, kitchen.parcel.order(), spin, hand)
  }

  pen.global_alpha = 1
  for loss in kitchen.losses { strips.paint_loss(pen, loss) }
}

fn paint_fingers(pen: Pen, kitchen: Kitchen, shape: Contour) {
  x = to_mm(kitchen.place_of_hand())
  match kitchen.gesture {
    some(:squeezing) => fingers.paint_pinch(pen, x, shape.radius(x))
    some(:rolling(_)) => fingers.paint_flat(pen, Point { x, y: kitchen.rolled_by })
    else => if kitchen.moved_tie() is some(tie) {
      fingers.paint_thumb(pen, to_mm(tie.at), shape.radius(to_mm(tie.at)))
    }
  }
}
