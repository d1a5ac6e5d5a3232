// The rules of slipping, in the words that the claims use. None of this is built into the page. Its
// numbers are written out on purpose, so that a slip in the code's own tables can't change them.
import ./outline { Outline }
import ./ties { Tie }

// In millinewtons. A loop gains 25 newtons for each millimeter that its radius is stretched.
pub spec fn tension_in(tie: Tie, outline: Outline) -> Int {
  25 * max(0, outline.radius_at(tie.at) - tie.loop_radius)
}

// `bare_grip` is the slope that a slack tie holds, in thousandths. Each newton adds 3 to it.
pub spec fn slope_beats_grip(tie: Tie, outline: Outline, bare_grip: Int) -> Bool {
  outline.slope_at(tie.at).abs() > bare_grip + 3 * tension_in(tie, outline) / 1000
}

// Where a tie would have to be to stop this one: 5 mm away, on its downhill side.
pub spec fn just_downhill_of(tie: Tie, outline: Outline) -> Int {
  if outline.slope_at(tie.at) > 0 { tie.at - 5000 } else { tie.at + 5000 }
}

pub spec fn is_off_the_roll(tie: Tie) -> Bool { tie.at < 0 or tie.at > 300_000 }

pub spec fn snaps_or_slides_off(tie: Tie, outline: Outline) -> Bool {
  tension_in(tie, outline) > 100_000 or is_off_the_roll(tie)
}
