// The arithmetic of pulling a tie: how a drag up or down the table turns into the size of its loop.
import ./rules/outline { from_mm, mm }
import ./rules/parcel { Parcel, ticks_per_second }
import ./rules/ties { Tie }

// A new loop is this much larger than the roll. One that's eased to `undone_slack` comes off.
const first_slack = mm
const undone_slack = 4 * mm
const most_slack = undone_slack + mm

// Each millimeter of pull takes this many off the loop's radius. A jerk is spread over several
// ticks, so that the rice has time to give way.
const purchase = 0.15
const fastest_pull = 70
const fastest_easing = 400

// How things stood when the tie was taken hold of.
pub data Pull { tie: Tie, from_y: F64, parcel: Parcel }

// What a pull comes to, once it's been let go.
pub type Ending = tied(loop_radius: Int) | taken_off

pub fn first_loop(parcel: Parcel, at: Int) -> Int { parcel.outline().radius_at(at) + first_slack }

pub fn is_slack_enough_to_come_off(tie: Tie, parcel: Parcel) -> Bool {
  tie.loop_radius >= parcel.outline().radius_at(tie.at) + undone_slack
}

// The tie's loop after one more tick with the hand at `y`.
pub fn Pull.next_loop(self, y: F64, tie: Tie, parcel: Parcel) -> Int {
  drawn_toward(tie, min(@loop_at(y), loosest(tie, parcel)))
}

// The tie's loop after one more tick on the way to this ending.
pub fn Ending.next_loop(self, tie: Tie, parcel: Parcel) -> Int {
  drawn_toward(tie, if self is :tied(loop_radius) { loop_radius } else { loosest(tie, parcel) })
}

// This goes just by the press and where the hand let go, so the speed of a drag can't change it.
pub fn Pull.ending(self, y: F64) -> Ending {
  asked = @loop_at(y)
  if asked <= @parcel.outline().radius_at(@tie.at) + first_slack { return :tied(asked) }

  // A groove takes a second to fill, so the slack is measured on a copy of the roll, a second on.
  var settled = copy @parcel
  settled.ties.set_loop(@tie.id, asked)
  for _ in 0..ticks_per_second { _ = settled.tick(:resting) }
  radius = settled.outline().radius_at(settled.ties.get(@tie.id)?.at else @tie.at)
  if y < @from_y and asked >= radius + undone_slack { return :taken_off }
  :tied(min(asked, radius + most_slack))
}

// The loop that the hand asks for when it's at `y`.
fn Pull.loop_at(self, y: F64) -> Int { @tie.loop_radius - from_mm((y - @from_y) * purchase) }

fn loosest(tie: Tie, parcel: Parcel) -> Int { parcel.outline().radius_at(tie.at) + most_slack }

fn drawn_toward(tie: Tie, wanted: Int) -> Int {
  tie.loop_radius + (wanted - tie.loop_radius).clamp(-fastest_pull, fastest_easing)
}
