import widgets/tabs
import widgets/toasts
import widgets/tooltips
import ./state/commands
import ./state/screens
import ./views/cards { Cards }
import ./views/help { Help }
import ./views/inspector { Inspector }
import ./views/masthead { Masthead }
import ./views/rhythm_fields { RhythmFields }
import ./views/stage { Stage }
import ./views/timeline { Timeline }
import ./views/toolbox { Toolbox }
import ./views/transport { Transport }

view Page() {
  <div class="app dark" on.keydown={commands.press(event)}>
    <Masthead/>
    <main>
      <tabs.Panel id="screens" class="screen">
        match screens.current {
          :avenue => <Workshop/>
          :cards => <Cards/>
        }
      </tabs.Panel>
    </main>
    if commands.shows_help { <Help/> }
    <toasts.ToastList/>
    <tooltips.Tooltips/>
  </div>
}

view Workshop() {
  <div class="workshop">
    <div class="theater"><Stage/><Transport/></div>
    <Timeline/>
    <aside class="sidebar"><Toolbox/><Inspector/><RhythmFields/></aside>
  </div>
}
