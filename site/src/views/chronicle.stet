// The record of every day at one border.
import ../rules/posting { Posting }
import ../rules/temper { Temper }
import ./chart { Chart }
import ./symbols { SignIcon }

pub view Chronicle(id: HtmlName, posting: Posting) {
  <section class="chronicle sheet">
    <header><h2>"The chronicle"</h2></header>
    <Chart id={id} posting={posting}/>
    <Key temper={posting.openness()} shows_offenses={posting.history.is_at_peace()}/>
  </section>
}

view Key(temper: Temper, shows_offenses: Bool) {
  <ul class="key">
    <li><span class="seal"></span>"Predicted rightly"</li>
    if temper != :inscrutable { <li><SignIcon sign={:bunting}/>"Anniversary"</li> }
    if temper == :candid { <li><SignIcon sign={:cloud}/>"Grudge"</li> }
    if shows_offenses { <li><span class="ring"></span>"Gave offense"</li> }
    if temper == :guarded { <li>"This neighbor hides its grudges."</li> }
    if temper == :inscrutable {
      <li>"This neighbor hides its anniversaries and its grudges."</li>
    }
  </ul>
}
