// The bar along the top.
import icons { Icon }
import widgets/tabs
import ../state/commands
import ../state/screens { Screen }
import ../state/studio
import ./figures { Swatch }
import ./file_menu { FileMenu }

pub view Masthead() {
  <header class="masthead">
    <h1><Swatch costume={:gold}/><span>"Parade Formation Painter"</span></h1>
    <tabs.Tabs
      id="screens"
      aria-label="Screens"
      items={Screen.all}
      selected={screens.current}
      on.select={screens.open(value)}
    >
      view label(screen) { {screen.label} }
    </tabs.Tabs>
    <input
      class="title"
      aria-label="Section name"
      placeholder="Name this section"
      maxlength="60"
      value={studio.parade.title}
      on.change={studio.set_title(value)}
    />
    <div class="actions">
      <button
        class="ghost icon"
        aria-label="Undo"
        data-tip="Undo"
        disabled={not studio.can_undo}
        on.click={studio.step_back()}
      >
        <Icon name={icons.undo_2}/>
      </button>
      <button
        class="ghost icon"
        aria-label="Redo"
        data-tip="Redo"
        disabled={not studio.can_redo}
        on.click={studio.step_forward()}
      >
        <Icon name={icons.redo_2}/>
      </button>
      <FileMenu/>
      <button
        class="ghost icon"
        aria-label="Help"
        data-tip="How it works"
        on.click={commands.set_help(true)}
      >
        <Icon name={icons.circle_question_mark}/>
      </button>
    </div>
  </header>
}
