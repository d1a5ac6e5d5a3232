// A pin over each tie, whose height is its tension. They show one tie loading the others.
import ./rules/outline { mm, to_mm }
import ./rules/ties { Tie, breaking_tension, newton, snug_limit, snug_tension }
import ./scene
import ./session

live breaking = breaking_tension(session.order)
live most_snug = snug_limit(session.order)

fn percent_of_breaking(tension: Int) -> F64 { 100.0 * F64(tension) / F64(@breaking) }

pub view Gauges() {
  <div class="gauges">
    <div class="bands" aria-hidden="true">
      <div class="tight" style.height="{percent_of_breaking(@breaking - @most_snug)}%">"tight"</div>
      <div class="snug" style.height="{percent_of_breaking(@most_snug - snug_tension)}%">
        "snug"
      </div>
      <div class="loose" style.height="{percent_of_breaking(snug_tension)}%">"loose"</div>
    </div>
    <p class="limit">"snaps past {@breaking / newton} newtons"</p>
    <ol aria-label="Tension in each tie">
      for tie in session.current.parcel.ties.all { <Pin tie={tie}/> }
    </ol>
  </div>
}

view Pin(tie: Tie) {
  live tension = tie.tension(session.outline)
  live fit = tie.fit(session.outline, session.order)

  <li
    data-fit={@fit.name}
    class.held={session.current.tie_in_hand()?.id == tie.id}
    style.left="{scene.percent_across(to_mm(tie.at))}%"
    style.height="{percent_of_breaking(@tension)}%"
  >
    <b>"{@tension / newton}"</b>
    <span class="sr-only">" newtons, {@fit.name}, at {tie.at / mm} mm"</span>
  </li>
}
