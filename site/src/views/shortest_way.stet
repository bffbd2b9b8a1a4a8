// A game that takes the fewest possible days, to look at once there's peace.
import widgets/dialog
import ../rules/briefing { Briefing }
import ../rules/posting { Posting }
import ./chronicle { Chronicle }
import ./dialog_header { DialogHeader }

pub view ShortestWay(posting: Posting) {
  var is_open = false

  <button on.click={@is_open = true}>"The shortest way"</button>
  if @is_open {
    <dialog.Dialog class="shortest" aria-label="The shortest way" on.close={@is_open = false}>
      <DialogHeader title="The shortest way" on.close={@is_open = false}/>
      <p>
        <b>"This isn’t the real history. "</b>
        "It’s how someone who knew the policy could have made peace with {posting.nation.title} in "
        "{posting.solution.days.size} days."
      </p>
      <Chronicle
        id="shortest"
        title="What might have been"
        briefing={Briefing(posting.shortest_way())}
      />
    </dialog.Dialog>
  }
}
