// Grandmother's verdict in words, and the checklist that leads up to it.
import icons { Icon }
import ./rules/checklist { Checklist, most_raw_unevenness }
import ./rules/gaps { Gaps }
import ./rules/orders { Order, can_roll }
import ./rules/verdict { Mark, Verdict, least_center, most_unevenness }

table title(mark: Mark) -> Str {
  :sealed       => "Water kept out"
  :held         => "Ties held"
  :whole_center => "Bean center whole"
  :even         => "Even bulges"
}

fn longest_gap(gaps: Gaps) -> Text {
  "Longest unsealed gap: {gaps.longest()} mm (limit {gaps.limit})"
}

fn measure(verdict: Verdict, mark: Mark) -> Text {
  match mark {
    :sealed => longest_gap(verdict.gaps)
    :held => "{verdict.ties_out} of {verdict.ties_in} came through the pot"
    :whole_center => "Pinched to {verdict.center}% (needs {least_center}%)"
    :even => "Bulges differ by {verdict.unevenness} mm (limit {most_unevenness})"
  }
}

spec fn says_to_roll(advice: Str) -> Bool { advice.contains("Roll") or advice.contains("roll") }

spec fn would_rolling_help(is_smooth: Bool, order: Order?) -> Bool {
  not is_smooth and order != :brittle_leaf
}

// She brings up just one fault. A lost tie comes first, since it tends to cause the others.
fn remark(verdict: Verdict) -> Str {
  claim would_rolling_help(verdict.was_smooth, verdict.order) or not says_to_roll(result)
  claim result.contains("needs room to swell") == verdict.has_snapped_in_pot
  claim result.contains("Pull it tighter")
    == (verdict.ties_out < verdict.ties_in and not verdict.has_snapped_in_pot)

  if verdict.has_snapped_in_pot {
    "You lost a tie in the pot. Rice needs room to swell, child."
  } else if verdict.ties_out < verdict.ties_in {
    "A tie slid off in the pot. Pull it tighter, or tie it farther from the end."
  } else if not verdict.earns(:sealed) {
    "See the gray rice? Water got in. Put snug ties closer together."
  } else if not verdict.earns(:even) {
    if verdict.was_smooth {
      "The ties are uneven. Space them alike, and pull them alike."
    } else if can_roll(verdict.order) {
      "It's lumpy. Roll it back and forth before it goes in the pot."
    } else {
      "It's lumpy. Squeeze the fat places before it goes in the pot."
    }
  } else if not verdict.earns(:whole_center) {
    if verdict.was_smooth {
      "You've pinched the bean. Pull more gently, and keep the ties apart."
    } else if can_roll(verdict.order) {
      "You've pinched the bean. Roll it smooth, and pull more gently."
    } else {
      "You've pinched the bean. Squeeze the fat places, and pull more gently."
    }
  } else {
    "This one goes on the altar. Happy new year!"
  }
}

pub view Judgment(verdict: Verdict) {
  <h2>"Bà gives it {verdict.score()} of {Mark.all.size}"</h2>
  <blockquote>"“{remark(verdict)}”"</blockquote>
  <ul>
    for mark in Mark.all {
      <Check title={title(mark)} detail={measure(verdict, mark)} is_met={verdict.earns(mark)}/>
    }
  </ul>
}

fn way_to_even_out(checklist: Checklist) -> Str {
  claim says_to_roll(result) == would_rolling_help(checklist.is_smooth, checklist.order)

  if not can_roll(checklist.order) { return "Squeeze out the lumps" }
  if checklist.is_smooth { "Even out the ties" } else { "Roll out the lumps" }
}

pub view Checks(checklist: Checklist) {
  <ul class="pending" aria-label="Before the pot">
    <Check
      title="Tie it all along"
      detail={longest_gap(checklist.gaps)}
      is_met={checklist.gaps.are_sealed()}
    />
    <Check
      title="Make every tie snug"
      detail="{checklist.snug_count} of {checklist.tie_count} snug"
      is_met={checklist.is_snug()}
    />
    <Check
      title={way_to_even_out(checklist)}
      detail="Bulges differ by {checklist.unevenness} mm (aim for {most_raw_unevenness})"
      is_met={checklist.is_even()}
    />
  </ul>
}

view Check(title: Str, detail: Str, is_met: Bool) {
  <li class.met={is_met}>
    <Icon name={if is_met { icons.flower } else { icons.circle_dashed }}/>
    <div>
      <b>
        {title}
        <span class="sr-only">
          if is_met { " (yes)" } else { " (no)" }
        </span>
      </b>
      <small>{detail}</small>
    </div>
  </li>
}
