import widgets/dialog
import widgets/tabs
import widgets/toasts
import widgets/tooltips
import ./state/commands
import ./state/double_presses
import ./state/screens
import ./state/studio
import ./views/cards { Cards }
import ./views/help { Help }
import ./views/inspector { Inspector }
import ./views/masthead { Masthead }
import ./views/rhythm_fields { RhythmFields }
import ./views/stage { Stage }
import ./views/timeline { Timeline }
import ./views/toolbox { Toolbox }
import ./views/transport { Transport }

// The browser keeps one parade, so the director's work is never replaced unless they agree.
claim before studio.replace_parade(_) {
  dialog.confirm returned true or studio.has_own_work returned false
}

// Nor are the cards that people hold forgotten.
claim before studio.forget_editions() { dialog.confirm returned true }

view Page() {
  <div class="app dark" on.mount={double_presses.guard()} on.keydown={commands.press(event)}>
    <Masthead/>
    <main>
      <tabs.Panel id="screens" class="screen">
        match screens.current {
          :avenue => <Workshop/>
          :cards => <Cards/>
        }
      </tabs.Panel>
    </main>
    if commands.shows_help { <Help/> }
    <dialog.ConfirmDialog/>
    <toasts.ToastList/>
    <tooltips.Tooltips/>
  </div>
}

view Workshop() {
  <div class="workshop">
    <div class="theater"><Stage/><Transport/></div>
    <Timeline/>
    <aside class="sidebar"><Toolbox/><Inspector/><RhythmFields/></aside>
  </div>
}
