// The page's frame.
import icons { Icon }
import widgets/dialog
import widgets/shortcuts
import ./commands { commands }
import ./game
import ./views/archive { Archive }
import ./views/audiences { Audiences }
import ./views/chronicle { Chronicle }
import ./views/desk { Desk }
import ./views/gazette { Gazette }
import ./views/help { Help }
import ./views/notebook { Notebook }
import ./views/planner { Planner }
import ./views/scene { Scene }
import ./views/treaty { Declassified, Treaty }
import ./views/unsaved { UnsavedWarning }

view Page() {
  var shows_archive = false
  var shows_help = false
  var listener = shortcuts.Listener()

  fn hear(key: KeyEvent) {
    // A key that's held down mustn't spend day after day.
    if key.repeat { return }

    // Nor must one that's meant for an open list, such as a filter's. Dialogs keep their own keys.
    // The :is() keeps a browser that has no popovers from rejecting the selector.
    if not Window.find("main :is(:popover-open)", "id").is_empty() { return }

    // The listener ignores a key that's pressed in a blank. `KeyGuard` in views/notebook.stet hears
    // those instead.
    request = @listener.press(key, commands) else return
    match request {
      :predict(move) => game.predict(move)
      :order(move) => game.order(move)
      :help => @shows_help = true
    }
  }

  <div class="page light" class.warned={game.is_unsaved} on.keydown={hear(event)}>
    <header>
      <h1>"The Neighbor’s Flagpole"</h1>
      if not game.treaties.is_empty() {
        <button class="ghost" aria-label="Treaties" on.click={@shows_archive = true}>
          <Icon name={icons.scroll_text}/>
          <span class="wide-only">"Treaties"</span>
        </button>
      }
      <button class="ghost" aria-label="How to play" on.click={@shows_help = true}>
        <Icon name={icons.book_open}/>
        <span class="wide-only">"How to play"</span>
      </button>
    </header>
    if game.is_save_unreadable {
      <p class="alert warning" role="alert">
        "Your saved game couldn’t be read, so this isn’t where you left off. Playing on will "
        "replace it."
      </p>
    }
    <main>
      <section class="border sheet" aria-label="The border">
        <Scene briefing={game.briefing}/>
        <Gazette briefing={game.briefing}/>
      </section>
      if game.treaty is some(posting) {
        <Treaty key={game.treaties.size} posting={posting}/>
      } else {
        <Desk/>
      }
      <Chronicle id="chronicle" briefing={game.briefing} prospects={game.prospects}>
        if not game.is_at_peace { <Planner/> }
      </Chronicle>
      if game.treaty is some(posting) { <Declassified posting={posting}/> } else { <Notebook/> }
      <Audiences briefing={game.briefing}/>
    </main>
    if @shows_archive {
      <Archive treaties={game.treaties} on.close={@shows_archive = false}/>
    }
    if @shows_help { <Help on.close={@shows_help = false}/> }
    <dialog.ConfirmDialog/>
    if game.is_unsaved { <UnsavedWarning/> }
  </div>
}
