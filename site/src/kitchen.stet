// A roll's way from the table to the pot and the knife, and the claims that hold all along it. The
// hand's part is in gestures.stet. Neither knows anything of the page.
part gestures

import ./kitchen_laws {
  bare_grip_between, has_set, is_being_pulled, is_bound_for, is_eased_off, is_fair_hold,
  is_fair_press, is_fair_tick, ties_left_on,
}
import ./knife { Knife }
import ./pull { Ending, Pull, first_loop, is_slack_enough_to_come_off }
import ./rules/laws { is_off_the_roll }
import ./rules/orders { can_roll }
import ./rules/outline { from_mm, mm, roll_length, to_mm }
import ./rules/parcel { Handling, Parcel, bare_grip, ticks_per_second }
import ./rules/ties { Move, Tie }
import ./rules/verdict { Verdict }
import ./scene
import ./scene { Point }

// How long a lost tie stays in the picture.
pub const loss_ticks = ticks_per_second * 3 / 4

pub data Loss { tie: Tie, has_snapped: Bool, age: Int = 0 }

fn Loss.of(tie: Tie) -> Loss { Loss { tie, has_snapped: 0 <= tie.at <= roll_length } }

// `opened` goes from 0 to 1 as the halves fall apart.
pub type Stage = tying | simmering | cooked(Knife) | sliced(opened: F64)

pub type Kitchen {
  pub readonly stage: Stage = :tying,
  pub readonly parcel: Parcel,
  // The parcel as it went into the pot, once it has.
  pub readonly raw: Parcel? = none,
  pub readonly has_snapped_in_pot: Bool = false,
  pub readonly hand: Point = Point {},
  pub readonly gesture: Gesture? = none,
  pub readonly rolled_by: F64 = 0.0,
  pub readonly losses: List<Loss> = [],
}
  // It leaves the table only for the pot, and is remembered from then on as it went in.
  claim every pub method {
    if old @stage == :tying {
      @stage == :tying or (@stage == :simmering and identical(@raw, some(@parcel)))
    } else {
      @stage != :tying and identical(@raw, old @raw)
    }
  }

  // Once the roll has gone into the pot, the hand can hold nothing but the knife.
  claim @stage == :tying or @gesture is none | some(:cutting)

  // Only a tick in the pot can snap a tie there, and nothing makes the kitchen forget it.
  claim @stage != :tying or not @has_snapped_in_pot
  claim every pub method except [tick] { @has_snapped_in_pot == old @has_snapped_in_pot }

  // A cooked roll stays cooked, and nothing in it moves again.
  claim every pub method {
    if has_set(old @stage) { has_set(@stage) and identical(@parcel, old @parcel) }
  }

  // A roll stays the order that it began as, and a brittle leaf is never rolled.
  claim every pub method { @parcel.order() == old @parcel.order() }
  claim if @parcel.order() == :brittle_leaf {
    @gesture is not some(:rolling(_)) and @rolled_by == 0.0
  }

  // Only a tick can move a tie or the filling. Nothing else can even take a tie off and put it back
  // somewhere else, unless the player has eased that tie right off. Its string is then spare again.
  claim every pub method except [tick] {
    identical(@parcel, Parcel { ..old @parcel, ties: @parcel.ties })
      and every tie in old @parcel.ties.all {
        @parcel.ties.all.has(tie) or is_eased_off(old self, tie)
      }
  }
  claim every pub method except [tick] { @parcel.ties.lost_count == old @parcel.ties.lost_count }

  // Only a press can add a tie.
  claim every pub method except [press, press_at, tick] {
    every tie in @parcel.ties.all { (old @parcel.ties.all).has(tie) }
  }

  // Only a press begins a pull or a move. However long it's held, it goes by how things stood then.
  claim every pub method except [press, press_at] {
    if @gesture is some(:holding(_)) { identical(@gesture, old @gesture) }
  }

  // Once a pull is let go, only these can change what it comes to, or end it before it gets there.
  claim every pub method except [press, press_at, simmer, stop] {
    if old @gesture is some(:finishing(:pull(id, ending))) { is_bound_for(self, id, ending) }
  }

  // A move that's finishing is bound for where the hand was when it let go.
  claim every pub method {
    if @gesture is some(:finishing(:move(move))) { old @current_move() == move }
  }

  // Only these can end a move.
  claim every pub method except [press, press_at, simmer, stop, tick] {
    @current_move()?.id == old @current_move()?.id
  }

  // Moving a tie changes no loop, and takes no tie off, however slack it is.
  claim every pub method except [press, press_at, tick] {
    if old @current_move() is not none { identical(@parcel, old @parcel) }
  }

pub fn Kitchen.new(take parcel: Parcel) -> Kitchen { Kitchen { parcel } }

pub fn Kitchen.simmer(edit self) {
  if @stage != :tying { return }
  @stop()
  @raw = @parcel
  @stage = :simmering
}

pub fn Kitchen.slice(edit self) {
  if edit @stage is :cooked(knife) { knife.draw_through() }
}

pub fn Kitchen.verdict(self) -> Verdict? {
  claim if result is some(verdict) { verdict.has_snapped_in_pot == @has_snapped_in_pot }

  if @stage is not :sliced(_) { return none }
  Verdict.of(try @raw, @parcel, @has_snapped_in_pot)
}

// Returns the ties that were lost in this tick.
pub fn Kitchen.tick(edit self) -> List<Loss> {
  claim is_fair_tick(old self, ties_left_on(old self), self, result.map(loss => loss.tie))
  claim every loss in result { loss.has_snapped == not is_off_the_roll(loss.tie) }
  claim @parcel.ties.lost_count == old @parcel.ties.lost_count + result.size
  claim @has_snapped_in_pot
    == (old @has_snapped_in_pot
      or (old @stage == :simmering and any loss in result { loss.has_snapped }))

  // A move ends by itself just when its tie is lost, or was let go and gets no farther.
  claim if old @current_move() is some(move) and old @parcel.ties.get(move.id) is some(was) {
    now = @parcel.ties.get(move.id)
    (@current_move() is none)
      == (now is none or (old @gesture is some(:finishing(:move(_))) and now == was))
  }

  // The roll comes out of the pot in the tick that cooks it through.
  claim if old @stage == :simmering { has_set(@stage) == @parcel.is_cooked() }

  lost = match @stage {
    :tying => @tick_on_the_table()
    :simmering => @tick_in_the_pot()
    // Cooked rice has set.
    :cooked(_) | :sliced(_) => {
      @tick_slicing()
      []
    }
  }

  @age_losses()
  @losses.extend(lost)
  lost
}

fn Kitchen.tick_on_the_table(edit self) -> List<Loss> {
  proved require @stage == :tying
  claim is_fair_tick(old self, ties_left_on(old self), self, result.map(loss => loss.tie))

  // This comes first, since a tie that's to come off mustn't slip or be lost instead.
  @end_finished_pull()
  in_hand = @tie_in_hand()
  lost = @handle_the_roll()

  // Nothing below touches the roll, and saying this here keeps the proof quick.
  prove is_fair_tick(old self, ties_left_on(old self), self, lost)
  if in_hand is some(was) and @is_done_with(was) { @gesture = none }
  lost.map(Loss.of)
}

fn Kitchen.handle_the_roll(edit self) -> List<Tie> {
  proved require @stage == :tying
  claim is_fair_tick(old self, old @parcel.ties.all, self, result)
  claim @parcel.ties.lost_count == old @parcel.ties.lost_count + result.size

  handling = @follow_hand()
  @parcel.tick(handling, move: @current_move())
}

fn Kitchen.tick_in_the_pot(edit self) -> List<Loss> {
  proved require @stage == :simmering
  claim is_fair_tick(old self, old @parcel.ties.all, self, result.map(loss => loss.tie))

  // A roll that was lying off center drifts back to the middle of the pot.
  _ = @roll_toward(0.0)
  lost = @parcel.tick(:simmered).map(Loss.of)
  if lost.any(loss => loss.has_snapped) { @has_snapped_in_pot = true }
  if @parcel.is_cooked() { @stage = :cooked(Knife()) }
  lost
}

fn Kitchen.tick_slicing(edit self) {
  match edit @stage {
    :cooked(knife) => knife.tick()
    :sliced(opened) => opened = min(1.0, opened + 1.0 / F64(ticks_per_second))
    else => {}
  }

  if @stage is :cooked(knife) and knife.is_through() { @stage = :sliced(0.0) }
}

fn Kitchen.age_losses(edit self) {
  for edit loss in @losses { loss.age += 1 }
  @losses.retain(loss => loss.age < loss_ticks)
}
