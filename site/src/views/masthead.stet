import icons { Icon }
import ../wedding

pub view Masthead() {
  <header class="masthead">
    <h1>{wedding.current.details.title}</h1>
    <div class="row tools">
      <button
        class="ghost icon"
        aria-label="Undo"
        data-tip="Undo"
        disabled={not wedding.can_undo}
        on.click={wedding.undo_change()}
      >
        <Icon name={icons.undo_2}/>
      </button>
      <button
        class="ghost icon"
        aria-label="Redo"
        data-tip="Redo"
        disabled={not wedding.can_redo}
        on.click={wedding.redo_change()}
      >
        <Icon name={icons.redo_2}/>
      </button>
    </div>
  </header>
}
