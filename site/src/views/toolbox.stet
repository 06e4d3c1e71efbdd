// The costumes and tools to paint with.
import icons { Icon }
import widgets/menus
import ../rules/costume { Costume }
import ../rules/picture { Picture }
import ../rules/shapes { Shape }
import ../rules/stroke { Mirrors }
import ../state/easel
import ../state/studio
import ./figures { Swatch, Thumbnail }

pub view Toolbox() {
  <section aria-labelledby="paint-heading">
    <h2 id="paint-heading">
      "Paint" <small>{easel.picture.dancer_count().with_noun("dancer", "dancers")}</small>
    </h2>
    <div class="costumes">
      for costume in Costume.all { <Brush costume={costume}/> }
    </div>
    <div class="tools">
      <button
        aria-pressed={easel.tool == :mover}
        data-tip="Drag a dancer to another cell"
        on.click={easel.choose(:mover)}
      >
        <Icon name={icons.hand}/>"Move"
      </button>
      <button aria-pressed={easel.tool == :eraser} on.click={easel.choose(:eraser)}>
        <Icon name={icons.eraser}/>"Erase"
      </button>
      <MirrorButtons/>
    </div>
    <div class="tools">
      <ShapeMenu/>
      <button
        disabled={easel.picture.dancer_count() == 0}
        on.click={studio.set_picture(Picture.empty())}
      >
        "Clear"
      </button>
    </div>
  </section>
}

// The counts to match are the previous formation's, or for the first, the next one's.
live neighbor = studio.parade.formations.get(if studio.index == 0 { 1 } else { studio.index - 1 })

view Brush(costume: Costume) {
  live count = easel.picture.count(costume)
  live gap = @count - (@neighbor?.picture.count(costume) else @count)

  <button
    class="brush costume-{costume.name}"
    aria-label={costume.label}
    aria-pressed={easel.tool == :brush(costume)}
    on.click={easel.choose(:brush(costume))}
  >
    <Swatch costume={costume}/>
    <span>{costume.label} <b>"{@count}"</b></span>
    if @gap != 0 {
      <span class="gap">
        if @gap > 0 { "+{@gap}" } else { "−{-@gap}" }
      </span>
    }
  </button>
}

view MirrorButtons() {
  live mirrors = easel.mirrors

  <button
    class="icon"
    aria-label="Mirror left and right"
    data-tip="Mirror strokes left and right"
    aria-pressed={@mirrors.left_right}
    on.click={easel.set_mirrors(Mirrors { ..@mirrors, left_right: not @mirrors.left_right })}
  >
    <Icon name={icons.flip_vertical_2}/>
  </button>
  <button
    class="icon"
    aria-label="Mirror top and bottom"
    data-tip="Mirror strokes top and bottom"
    aria-pressed={@mirrors.top_bottom}
    on.click={easel.set_mirrors(Mirrors { ..@mirrors, top_bottom: not @mirrors.top_bottom })}
  >
    <Icon name={icons.flip_horizontal_2}/>
  </button>
}

view ShapeMenu() {
  <menus.Menu
    class="shape-button"
    disabled={easel.picture.dancer_count() == 0}
    popup_class="shape-menu"
  >
    view label() { <Icon name={icons.sparkles}/>"Arrange as…" }
    for shape in Shape.all {
      arranged = shapes.arrange(studio.formation.picture, shape)
      <menus.MenuItem on.click={studio.set_picture(arranged)}>
        <Thumbnail picture={arranged}/>{shape.label}
      </menus.MenuItem>
    }
  </menus.Menu>
}
