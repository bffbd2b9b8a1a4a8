// The page's frame.
import widgets/dialog
import ./game
import ./views/chronicle { Chronicle }
import ./views/desk { Desk }
import ./views/gazette { Gazette }
import ./views/notebook { Notebook }
import ./views/scene { Scene }
import ./views/treaty { Declassified, Treaty }

view Page() {
  <div class="page light">
    <header>
      <h1>"The Neighbor’s Flagpole"</h1>
    </header>
    <main>
      <section class="border sheet" aria-label="The border">
        <Scene posting={game.posting}/>
        <Gazette posting={game.posting}/>
      </section>
      if game.is_at_peace { <Treaty/> } else { <Desk/> }
      <Chronicle id="chronicle" posting={game.posting}/>
      if game.is_at_peace { <Declassified posting={game.posting}/> } else { <Notebook/> }
    </main>
    <dialog.ConfirmDialog/>
  </div>
}
