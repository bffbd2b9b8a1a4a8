// The treaties of earlier postings, each with its whole chronicle.
import icons { Icon }
import widgets/dialog
import ../rules/briefing { Briefing }
import ../rules/posting { Posting }
import ./audiences { Audiences }
import ./chronicle { Chronicle }
import ./dialog_header { DialogHeader }
import ./shortest_way { ShortestWay }
import ./treaty { Declassified, Terms }

pub view Archive(treaties: [Posting], on.close) {
  var chosen = treaties.size - 1

  <dialog.Dialog class="archive" aria-label="Treaties" on.close={on.close()}>
    <DialogHeader title="Treaties" on.close={on.close()}/>
    <Chooser treaties={treaties} chosen={edit @chosen}/>
    if treaties.get(@chosen) is some(posting) {
      briefing = Briefing(posting)
      <div class="papers">
        <section class="summary sheet">
          <hgroup>
            <p role="status">"Treaty {@chosen + 1} of {treaties.size}"</p>
            <h2>"Peace with {posting.temper.name} {posting.nation.title}"</h2>
          </hgroup>
          <Terms posting={posting}/>
          <ShortestWay posting={posting}/>
        </section>
        <Declassified posting={posting}/>
        <Chronicle id="past-chronicle" briefing={briefing}/>
        <Audiences briefing={briefing}/>
      </div>
    }
  </dialog.Dialog>
}

// A button that has reached its end isn't `disabled`, since it would lose the focus.
view Chooser(treaties: [Posting], edit chosen: Int) {
  live has_older = @chosen > 0
  live has_newer = @chosen < treaties.size - 1

  <div class="chooser">
    <button
      aria-label="Older treaty"
      aria-disabled={not @has_older}
      on.click={if @has_older { @chosen -= 1 }}
    >
      <Icon name={icons.chevron_left}/>
      <span class="wide-only">"Older"</span>
    </button>
    <select aria-label="Treaty" value={edit @chosen}>
      for i, posting in treaties key i {
        <option value="{i}">"{i + 1}. {posting.nation.title}"</option>
      }
    </select>
    <button
      aria-label="Newer treaty"
      aria-disabled={not @has_newer}
      on.click={if @has_newer { @chosen += 1 }}
    >
      <span class="wide-only">"Newer"</span>
      <Icon name={icons.chevron_right}/>
    </button>
  </div>
}
