// The end of a posting: the treaty, the policy that was secret, and the choice of what comes next.
import widgets/dialog
import ../clauses
import ../game
import ../rules/policy { Article }
import ../rules/posting { Posting }
import ../rules/temper { Temper }
import ../rules/treaty { Likeness, honor_of, likeness_of }
import ../words
import ./flagpole { Flag, HomeFlag }
import ./shortest_way { ShortestWay }

pub view Treaty(posting: Posting) {
  var is_choosing = false

  <section class="treaty sheet">
    <svg class="flags" viewBox="-84 -8 168 66" aria-hidden="true">
      <g transform="translate(-12 0) scale(-1 1) rotate(10)"><HomeFlag/></g>
      <g transform="translate(12 0) rotate(10)"><Flag nation={posting.nation}/></g>
      <path d="M -13 -4 L 3 58 M 13 -4 L -3 58" stroke="#8d8070" stroke-width="3"/>
    </svg>
    <h2 tabindex="-1" autofocus>"Peace with {posting.nation.title}"</h2>
    <Terms posting={posting}/>
    <div class="onward">
      <ShortestWay posting={posting}/>
      <button class="primary" on.click={@is_choosing = true}>"On to the next border"</button>
    </div>
    if @is_choosing { <NextBorder on.close={@is_choosing = false}/> }
  </section>
}

pub view Terms(posting: Posting) {
  <dl class="terms">
    <div><dt>"Days taken"</dt><dd>{posting.history.days.size}</dd></div>
    <div><dt>"Fewest possible"</dt><dd>{posting.solution.days.size}</dd></div>
    <div>
      <dt>"Predicted rightly"</dt>
      <dd>"{posting.history.count_foreseen()} of {posting.history.count_predicted()}"</dd>
    </div>
    <div><dt>"Articles stolen"</dt><dd>{posting.stolen.size}</dd></div>
    <div><dt>"Audiences"</dt><dd>{posting.audiences.size}</dd></div>
  </dl>
  <p class="honor">{words.citation(honor_of(posting))}</p>
}

pub view Declassified(posting: Posting) {
  <section class="declassified sheet">
    <header>
      <h2>"Their policy"</h2>
      <span class="stamp">"Declassified"</span>
    </header>
    for article in Article.all {
      <div>
        <h3>{clauses.heading(article)}</h3>
        <p>{clauses.sentence(posting.history.policy.extract(article))}</p>
        <Comparison likeness={likeness_of(posting, article)}/>
      </div>
    }
  </section>
}

view Comparison(likeness: Likeness) {
  <div class="likeness">
    match likeness {
      :same => <b class="same">"Yours was the same."</b>
      :unfinished => <b>"Yours was unfinished."</b>
      :stolen => <b class="stolen">"This article was stolen."</b>
      :different(written) => {
        <b class="different">"Yours was different: "</b>
        "“{clauses.sentence(written)}”"
      }
    }
  </div>
}

view NextBorder(on.close) {
  live nation = game.briefing.nation.next()

  <dialog.Dialog aria-label="The next border" on.close={on.close()}>
    <h2>"Trouble with {@nation.title}"</h2>
    <p>"{@nation.ruler} has a tall pole, and a new secret policy."</p>
    <p class="fresh">{words.fresh_grievance(game.ruled_out)}</p>
    <p>"How much do they give away?"</p>
    <div class="tempers">
      for temper in Temper.all {
        (name, detail) = words.temper_choice(temper)
        <button aria-label={name} on.click={game.move_on(temper)}>
          <b>{name}</b>
          <span>{detail}</span>
        </button>
      }
    </div>
    <button class="ghost" on.click={on.close()}>"Not yet"</button>
  </dialog.Dialog>
}
