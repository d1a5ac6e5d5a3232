import widgets/toasts
import ./gauges { Gauges }
import ./panel { Panel }
import ./session
import ./toolbar { Toolbar }
import ./worktop { Worktop }

view Page() {
  <main class="dark">
    <header>
      <hgroup>
        <h1>"Tying a Soft Rice Cake"</h1>
        <p><span lang="vi">"Bánh tét"</span>", sticky rice and mung bean in a banana leaf"</p>
      </hgroup>
    </header>
    <section class="bench" aria-label="The table">
      if session.current.stage is not :sliced(_) { <Gauges/> }
      <Worktop/>
      <Toolbar/>
    </section>
    <Panel/>
    <toasts.ToastList/>
  </main>
}
