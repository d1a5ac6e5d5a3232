// The card beside the table, which says what to do next and how the roll stands.
import ./session

pub view Panel() {
  <aside class="panel">
    <h2>"Tie the roll"</h2>
    <p>
      "Bà, your grandmother, has tied the first two. Add four or five more, and pull each until its pin is "
      <em>"snug"</em>". Every one you tighten loads the rest."
    </p>
    <Tally/>
  </aside>
}

view Tally() {
  live parcel = session.current.parcel
  live snug_count = @parcel.ties.all.count(tie => tie.fit(session.outline) == :snug)

  <dl class="tally">
    <div><dt>"Snug ties"</dt><dd>"{@snug_count} of {@parcel.ties.all.size}"</dd></div>
    <div><dt>"Portions of rice"</dt><dd>{@parcel.filling.rice.sum().with_commas()}</dd></div>
    <div><dt>"Portions of bean"</dt><dd>{@parcel.filling.bean.sum().with_commas()}</dd></div>
  </dl>
}
