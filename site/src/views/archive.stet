// The treaties of earlier postings, each with its whole chronicle.
import widgets/dialog
import widgets/tabs
import ../rules/briefing { Briefing }
import ../rules/posting { Posting }
import ./audiences { Audiences }
import ./chronicle { Chronicle }
import ./shortest_way { ShortestWay }
import ./treaty { Declassified, Terms }

pub view Archive(treaties: [Posting], on.close) {
  var chosen = treaties.size - 1

  <dialog.Dialog class="archive" aria-label="Treaties" on.close={on.close()}>
    <header>
      <h2>"Treaties"</h2>
      <button class="ghost" on.click={on.close()}>"Close"</button>
    </header>
    <tabs.Tabs
      id="treaties"
      aria-label="Borders"
      items={List.filled_by(treaties.size, i => i)}
      selected={@chosen}
      on.select={@chosen = value}
    >
      view label(i) { "{i + 1}. {treaties[i].nation.title}" }
    </tabs.Tabs>
    <tabs.Panel id="treaties">
      if treaties.get(@chosen) is some(posting) {
        briefing = Briefing(posting)
        <div class="papers">
          <section class="summary sheet">
            <h2>"Peace with {posting.temper.name} {posting.nation.title}"</h2>
            <Terms posting={posting}/>
            <ShortestWay posting={posting}/>
          </section>
          <Declassified posting={posting}/>
          <Chronicle id="past-chronicle" briefing={briefing}/>
          <Audiences briefing={briefing}/>
        </div>
      }
    </tabs.Panel>
  </dialog.Dialog>
}
