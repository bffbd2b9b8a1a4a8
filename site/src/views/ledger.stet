// The history as a table, for sorting and filtering, and for those who can't see the chart.
import fields
import extra/data_table { column }
import ../rules/briefing { Entry }
import ../rules/plan { Prospect }
import ../words

data Line {
  day: Int,
  seen: Text,
  our_last: Text,
  ours: Text,
  theirs: Text,
  our_height: Int,
  their_height: Int,
  predicted: Text,
  offense: Text,
  theory: Text,
}

Line is fields.Fields

fn line_for(entry: Entry) -> Line {
  Line {
    day: entry.number,
    seen: if entry.sign is some(sign) { words.sign_names(sign).cell } else { "nothing" },
    our_last: words.past_tense(entry.our_last),
    ours: words.past_tense(entry.day.ours),
    theirs: words.past_tense(entry.day.theirs),
    our_height: entry.day.our_height,
    their_height: entry.day.their_height,
    predicted: entry.prediction?.name else "",
    offense: if entry.is_known_offense { "gave offense" } else { "none" },
    theory: entry.verdict.name,
  }
}

pub view Ledger(entries: [Entry], shows_offenses: Bool) {
  live columns = [
    column("day", "Day", numeric: true),
    column("seen", "Seen", filter: true),
    column("our_last", "Our last move", filter: true),
    column("theirs", "They", filter: true),
    column("ours", "We"),
    column("our_height", "Ours", numeric: true),
    column("their_height", "Theirs", numeric: true),
    column("predicted", "Predicted"),
    column("offense", "Offense", filter: true),
    column("theory", "Theory", filter: true),
  ].filter(it => shows_offenses or it.field != "offense")

  live lines = entries.map(line_for)
  live table =
    data_table.table(@lines, line => "{line.day}", @columns, default_sort: "-day", is_paged: false)

  <div class="ledger">
    <div class="row">
      for filtered in @columns.filter(it => it.filter) key filtered.field {
        <data_table.Filter table={@table} field={filtered.field}/>
      }
    </div>
    <data_table.Table
      table={@table}
      label="Every day"
      empty="No days yet."
      cards={false}
      style.max-height="14.2rem"
    />
  </div>
}

// These aren't evidence, so they're kept out of the table, where a filter would find them.
pub view PencilledDays(prospects: [Prospect]) {
  <ul class="pencilled" tabindex="0" aria-label="Pencilled days">
    for prospect in prospects { <li>{words.pencilled_day(prospect)}</li> }
  </ul>
}
