// The words for what happens in the game. clauses.stet has those for a policy, and each view has
// its own labels and remarks.
import ./clauses
import ./rules/audience { Audience, Obstacle }
import ./rules/nations { Nation }
import ./rules/plan { Prospect }
import ./rules/poles { Day, Height, Move }
import ./rules/policy { Article, Offense }
import ./rules/ruler { Reply }
import ./rules/temper { Sign, Temper }
import ./rules/treaty { Honor }

pub table order_name(move: Move) -> Str {
  :raise => "Raise"
  :hold  => "Hold"
  :lower => "Lower"
}

pub table past_tense(move: Move) -> Str {
  :raise => "raised"
  :hold  => "held"
  :lower => "lowered"
}

// What a sign is called in the chart's key, in a cell of the ledger, and in a sentence.
pub data SignNames { label: Str, cell: Str, phrase: Str }

pub table sign_names(sign: Sign) -> SignNames {
  :bunting => SignNames { label: "Anniversary", cell: "anniversary", phrase: "an anniversary" }
  :cloud   => SignNames { label: "Grudge", cell: "grudge", phrase: "a grudge" }
}

fn movement(move: Move, from: Height, to: Height) -> Text {
  if move == :hold { return "held at {to}" }
  if from == to { return "{past_tense(move)} in vain, and stayed at {to}" }
  "{past_tense(move)} to {to}"
}

// What happened on the last of these days.
pub fn report(days: [Day], sign: Sign?, nation: Nation) -> Text {
  (before, day) = (poles.ago(days, 2), poles.latest(days))
  ours = movement(day.ours, before.our_height, day.our_height)
  theirs = movement(day.theirs, before.their_height, day.their_height)
  circumstance = match sign {
    some(:bunting) => ", on the anniversary of {nation.holiday}"
    some(:cloud) => ". {nation.ruler} was nursing a grudge"
    none => ""
  }

  "We {ours}. {nation.title} {theirs}{circumstance}."
}

pub fn summary(day: Day) -> Text {
  "we {past_tense(day.ours)} ({day.our_height}), and they {past_tense(day.theirs)} ({day.their_height})"
}

pub fn pencilled_day(prospect: Prospect) -> Text {
  day = prospect.day
  sign = if prospect.sign() is some(expected) { sign_names(expected).phrase } else { "no sign" }
  "Day {prospect.number}, pencilled: we {day.ours.name} and they {day.theirs.name}, with ours at "
    + "{day.our_height} and theirs at {day.their_height}. The theory expects {sign}."
}

// The offenses that the next neighbor won't have.
pub fn fresh_grievance(ruled_out: [Offense]) -> Text {
  quotes = ruled_out.map(offense => "“{clauses.offense(offense)}”")
  "They have a fresh grievance. It isn’t that we {quotes.join(", or that we ")}."
}

// Why there's no audience, or else that there's one to be had.
pub fn reception(obstacle: Obstacle?, nation: Nation) -> Text {
  match obstacle else return "{nation.ruler} will see you." {
    :peace => "There are no audiences after peace."
    :confirmed => "You’ve had a theory confirmed, and that stands for good."
    :heard_today => "You’ve had this morning’s audience."
    :closed_talks => "There’s no audience until the talks are open."
    :unfinished => "There’s no audience for an unfinished theory."
    :clash(day) => "There’s no audience while it clashes with day {day}."
  }
}

// How each ruler gives a dare, and a confirmation. None of it depends on the policy.
table manners(nation: Nation) -> (Str, Str) {
  :grumbold => ("snorts into his soup. “Turnip tops!”", "drops his spoon. “Who told you?”")
  :snood    => ("peers down her nose. “We think not.”", "inclines her head, by almost an inch.")
  :vexilia  => ("sniffs. “I am allergic to error.”", "sneezes in astonishment. “Bless you.”")
  :huffland => ("consults the goose, who hisses.", "consults the goose, who is speechless.")
  :tiff     => ("rings his bicycle bell. “Wobbly!”", "lets you ring his bicycle bell.")
  :dudgeon  => ("hands it back. “Return to sender.”", "sighs. “At last, somebody reads.”")
  :pique    => ("holds it to the light. “Full of holes.”", "calls for the good cheese. “Ripe!”")
  :umbrage  => ("goes on chewing. “Underdone.”", "puts down her fork, and stands up.")
}

pub fn manner(nation: Nation, reply: Reply) -> Text {
  (daring, confirming) = manners(nation)
  "{nation.ruler} {if reply == :confirmed { confirming } else { daring }}"
}

pub fn ruling(audience: Audience) -> Text {
  :dare(dare) = audience.reply
    else return "Confirmed. However you play on, this theory can’t fail before peace."
  failure = "fails on day {audience.day + dare.size}, whatever you do that day."
  if dare.is_empty() { return "A dare, with no moves. This theory {failure}" }
  "A dare: {dare.map(move => move.name).join(", ")}. Then this theory {failure}"
}

pub table citation(honor: Honor) -> Str {
  :grand_cross => "You are awarded the Grand Cross of the Order of the Open Book, for being right the first time."
  :open_book   => "You are awarded the Order of the Open Book, for reading their ruler like one."
  :modest_flag => "You are awarded the Order of the Modest Flag, for work done without a single spy."
  :handshake   => "You are awarded a firm handshake. The one stolen article is not mentioned at dinner."
  :long_look   => "You are awarded a long look. Their filing cabinet is returned, with apologies."
}

// A temper's name and what it means, as they're offered for the next border.
pub table temper_choice(temper: Temper) -> (Str, Str) {
  :candid      => ("Candid", "You’ll see their anniversaries and their grudges.")
  :guarded     => ("Guarded", "You’ll see their anniversaries, but not their grudges.")
  :inscrutable => ("Inscrutable", "You’ll see nothing but their pole.")
}

// What's asked before a deed that the treaty will record. `accept` is the label of its button.
pub data Question { title: Text, detail: Text, accept: Text }

pub fn spy_question(article: Article) -> Question {
  Question {
    title: "Send a spy for their {article.name}?",
    detail: "You’ll learn that article exactly, and it will replace yours in the notebook. The "
      + "treaty will record that you stole it.",
    accept: "Send the spy",
  }
}

pub fn audience_question(nation: Nation) -> Question {
  Question {
    title: "Present your theory to {nation.ruler}?",
    detail: "It will be confirmed, or you’ll get a dare that shows it up. That spends no day, but "
      + "there’s only one audience a morning, and the treaty will record it.",
    accept: "Go to the audience",
  }
}
