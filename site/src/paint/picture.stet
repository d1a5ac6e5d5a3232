// Paints all that moves, from the bottom up.
import browser
import ../kitchen { Kitchen }
import ./brush { Pen }
import ./contour { Contour }
import ./leaf
import ./strips

pub fn paint(pen: Pen, kitchen: Kitchen) {
  brush.begin_scene(pen)
  shape = Contour.of(kitchen.parcel.outline())
  leaf.paint_shadow(pen, shape)
  leaf.paint(pen, shape, 0.0, 0.0)
  paint_ties(pen, kitchen)
}

fn paint_ties(pen: Pen, kitchen: Kitchen) {
  outline = kitchen.parcel.outline()
  for tie in kitchen.parcel.ties.all {
    hand = if kitchen.held_tie()?.id == tie.id { some(kitchen.hand) } else { none }
    pen.global_alpha = if kitchen.is_undone(tie) { 0.45 } else { 1.0 }
    strips.paint(pen, tie, outline, 0.0, hand)
  }

  pen.global_alpha = 1
  for loss in kitchen.losses { strips.paint_loss(pen, loss) }
}
