// The page's frame.
import icons { Icon }
import widgets/dialog
import ./game
import ./views/archive { Archive }
import ./views/chronicle { Chronicle }
import ./views/desk { Desk }
import ./views/gazette { Gazette }
import ./views/notebook { Notebook }
import ./views/planner { Planner }
import ./views/scene { Scene }
import ./views/treaty { Declassified, Treaty }

view Page() {
  var shows_archive = false

  <div class="page light">
    <header>
      <h1>"The Neighbor’s Flagpole"</h1>
      if not game.treaties.is_empty() {
        <button class="ghost" on.click={@shows_archive = true}>
          <Icon name={icons.scroll_text}/>
          "Treaties"
        </button>
      }
    </header>
    <main>
      <section class="border sheet" aria-label="The border">
        <Scene posting={game.posting}/>
        <Gazette posting={game.posting}/>
      </section>
      if game.is_at_peace { <Treaty/> } else { <Desk/> }
      <Chronicle id="chronicle" posting={game.posting} prospects={game.prospects}>
        if not game.is_at_peace { <Planner/> }
      </Chronicle>
      if game.is_at_peace { <Declassified posting={game.posting}/> } else { <Notebook/> }
    </main>
    if @shows_archive {
      <Archive treaties={game.treaties} on.close={@shows_archive = false}/>
    }
    <dialog.ConfirmDialog/>
  </div>
}
