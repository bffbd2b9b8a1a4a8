// The record of every day at one border.
import widgets/tabs
import ../rules/plan { Prospect }
import ../rules/briefing { Briefing }
import ../rules/temper { Sign, Temper }
import ../words
import ./chart { Chart }
import ./ledger { Ledger, PencilledDays }
import ./symbols { SignIcon }

table Form | title: Str {
  chart    | "Chart"
  ledger   | "Ledger"
}

// The children are controls to put under the chart or the ledger.
pub view Chronicle(
  id: HtmlName,
  briefing: Briefing,
  title: Str = "The chronicle",
  prospects: [Prospect] = [],
  children: view() = view() {},
) {
  var form = Form.chart

  <section class="chronicle sheet">
    <header>
      <h2>{title}</h2>
      <tabs.Tabs
        id={id}
        aria-label="Form of the chronicle"
        items={Form.all}
        selected={@form}
        on.select={@form = value}
      >
        view label(form) { {form.title} }
      </tabs.Tabs>
    </header>
    <tabs.Panel id={id} class="record">
      match @form {
        :chart => <Chart id="{id}-strip" briefing={briefing} prospects={prospects}/>
        :ledger => <Ledger entries={briefing.entries} shows_offenses={briefing.is_at_peace}/>
      }
      <footer>
        children()
        if @form == :chart {
          <Key temper={briefing.openness} shows_offenses={briefing.is_at_peace}/>
        }
      </footer>
      if @form == :ledger and not prospects.is_empty() { <PencilledDays prospects={prospects}/> }
    </tabs.Panel>
  </section>
}

view Key(temper: Temper, shows_offenses: Bool) {
  <ul class="key">
    <li><span class="seal"></span>"Predicted rightly"</li>
    if temper != :inscrutable { <KeyToSign sign={:bunting}/> }
    if temper == :candid { <KeyToSign sign={:cloud}/> }
    if shows_offenses { <li><span class="ring"></span>"Gave offense"</li> }
    if temper == :guarded { <li>"This neighbor hides its grudges."</li> }
    if temper == :inscrutable {
      <li>"This neighbor hides its anniversaries and its grudges."</li>
    }
  </ul>
}

view KeyToSign(sign: Sign) {
  <li><SignIcon sign={sign}/>{words.sign_names(sign).label}</li>
}
