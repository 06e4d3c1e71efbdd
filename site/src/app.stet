import widgets/tooltips
import ./views/masthead { Masthead }
import ./views/stage { Stage }
import ./views/toolbox { Toolbox }

view Page() {
  <div class="app dark">
    <Masthead/>
    <main class="workshop">
      <div class="theater"><Stage/></div>
      <aside class="sidebar"><Toolbox/></aside>
    </main>
    <tooltips.Tooltips/>
  </div>
}
