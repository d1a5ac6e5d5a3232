// Grandmother's verdict, in words.
import icons { Icon }
import ./rules/verdict { Mark, Verdict, least_center, longest_sealed, most_unevenness }

table title(mark: Mark) -> Str {
  :sealed       => "Water kept out"
  :held         => "Ties held"
  :whole_center => "Bean center whole"
  :even         => "Even bulges"
}

fn measure(verdict: Verdict, mark: Mark) -> Text {
  match mark {
    :sealed => "Longest unsealed gap: {verdict.longest_stretch()} mm (limit {longest_sealed})"
    :held => "{verdict.ties_out} of {verdict.ties_in} came through the pot"
    :whole_center => "Pinched to {verdict.center}% (needs {least_center}%)"
    :even => "They differ by {verdict.unevenness} mm (limit {most_unevenness})"
  }
}

// She brings up just one fault. A snapped tie comes first, since it tends to cause the others.
fn remark(verdict: Verdict) -> Str {
  if verdict.ties_out < verdict.ties_in {
    "You lost a tie in the pot. Rice needs room to swell, child."
  } else if not verdict.earns(:sealed) {
    "See the gray rice? Water got in. Put snug ties closer together."
  } else if not verdict.earns(:even) {
    "It's lumpy. Roll it back and forth before it goes in the pot."
  } else if not verdict.earns(:whole_center) {
    "You've pinched the bean. Roll it smooth, and pull more gently."
  } else {
    "This one goes on the altar. Happy new year!"
  }
}

pub view Judgment(verdict: Verdict) {
  <h2>"Bà gives it {verdict.score()} of {Mark.all.size}"</h2>
  <blockquote>"“{remark(verdict)}”"</blockquote>
  <ul>
    for mark in Mark.all {
      <li class.earned={verdict.earns(mark)}>
        <Icon name={if verdict.earns(mark) { icons.flower } else { icons.x }}/>
        <div>
          <b>
            {title(mark)}
            <span class="sr-only">
              if verdict.earns(mark) { " (yes)" } else { " (no)" }
            </span>
          </b>
          <small>{measure(verdict, mark)}</small>
        </div>
      </li>
    }
  </ul>
}
