import widgets/tooltips
import ./views/inspector { Inspector }
import ./views/masthead { Masthead }
import ./views/rhythm_fields { RhythmFields }
import ./views/stage { Stage }
import ./views/timeline { Timeline }
import ./views/toolbox { Toolbox }
import ./views/transport { Transport }

view Page() {
  <div class="app dark">
    <Masthead/>
    <main class="workshop">
      <div class="theater"><Stage/><Transport/></div>
      <aside class="sidebar"><Toolbox/><Inspector/><RhythmFields/></aside>
      <Timeline/>
    </main>
    <tooltips.Tooltips/>
  </div>
}
