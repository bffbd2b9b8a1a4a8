// All that the player may know of a posting. A briefing has no policy in it, so whatever is drawn
// from one can't give the secret away.
import ./audience { Audience, Circumstances, Obstacle }
import ./nations { Nation }
import ./poles { Day, Move }
import ./policy { Article, Extract, Policy }
import ./posting { Posting }
import ./promises { article_due, day_at, gave_offense }
import ./temper { Sign, Temper, sign_of }
import ./theory { Theory }
import ./verdict { Verdict, verdict_of }

pub data Briefing {
  nation: Nation,
  openness: Temper,
  days: List<Day>,
  entries: List<Entry>,
  streak: Int,
  are_talks_open: Bool,
  is_at_peace: Bool,
  theory: Theory,
  stolen: List<Extract>,
  pencilled: List<Move>,
  audiences: List<Audience>,
}

// All that the player may know about one day. Whether it gave offense is secret until there's
// peace.
pub data Entry {
  key number: Int,
  day: Day,
  our_last: Move,
  prediction: Move?,
  sign: Sign?,
  verdict: Verdict,
  is_known_offense: Bool,
}

// Peace opens the archives, and then every day's reason can be seen.
fn openness_of(posting: Posting) -> Temper {
  if posting.history.is_at_peace() { :candid } else { posting.temper }
}

// An entry is about its own day, and its verdict comes from just the sign that it shows.
spec fn is_recorded_as(posting: Posting, index: Int, entry: Entry) -> Bool {
  require 0 <= index < posting.history.days.size

  (secret, days) = (posting.history.policy, posting.history.days[..])
  is_over = posting.history.is_at_peace()
  temper = if is_over { Temper.candid } else { posting.temper }
  entry.number == index + 1
    and entry.day == days[index]
    and entry.our_last == day_at(days, index).ours
    and entry.prediction == posting.history.predictions[index]
    and entry.sign == sign_of(temper, article_due(secret, days[..index]))
    and entry.verdict
      == verdict_of(posting.theory, days[..index], entry.day.theirs, entry.sign, temper)
    and entry.is_known_offense == (is_over and gave_offense(secret, days, index + 1))
}

fn entries_of(posting: Posting) -> List<Entry> {
  claim result.size == posting.history.days.size
  claim every i, entry in result { is_recorded_as(posting, i, entry) }

  (secret, days) = (posting.history.policy, posting.history.days[..])
  (temper, is_over) = (openness_of(posting), posting.history.is_at_peace())
  List.filled_by(days.size, i => {
    sign = sign_of(temper, secret.answer(days[..i]).reason)
    Entry {
      number: i + 1,
      day: days[i],
      our_last: poles.latest(days[..i]).ours,
      prediction: posting.history.predictions[i],
      sign,
      verdict: verdict_of(posting.theory, days[..i], days[i].theirs, sign, temper),
      is_known_offense: is_over and secret.is_offended(days[..i + 1]),
    }
  })
}

// Whether the extract is that article of the policy, unaltered.
spec fn quotes(extract: Extract, secret: Policy, article: Article) -> Bool {
  match extract {
    :anniversary(quoted) => article == :anniversary and quoted == secret.anniversary
    :grudge(quoted) => article == :grudge and quoted == secret.grudge
    :habit(quoted) => article == :habit and quoted == secret.habit
  }
}

pub fn Briefing.new(posting: Posting) -> Briefing {
  // An empty briefing would keep the secret too, so these say that it tells the truth.
  claim result.days == posting.history.days and result.entries == entries_of(posting)
  claim result.streak == posting.history.streak()
    and result.are_talks_open == posting.history.are_talks_open()
    and result.is_at_peace == posting.history.is_at_peace()
  claim result.theory == posting.theory and result.pencilled == posting.pencilled
  claim result.audiences == posting.audiences
  claim result.stolen.size == posting.stolen.size
  claim every i, extract in result.stolen {
    quotes(extract, posting.history.policy, posting.stolen[i])
  }

  Briefing {
    nation: posting.nation,
    openness: openness_of(posting),
    days: posting.history.days,
    entries: entries_of(posting),
    streak: posting.history.streak(),
    are_talks_open: posting.history.are_talks_open(),
    is_at_peace: posting.history.is_at_peace(),
    theory: posting.theory,
    stolen: posting.stolen.map(article => posting.history.policy.extract(article)),
    pencilled: posting.pencilled,
    audiences: posting.audiences,
  }
}

// This goes by the briefing alone, so it can't hint at the reply.
pub fn Briefing.obstacle(self) -> Obstacle? {
  circumstances = Circumstances {
    today: @days.size + 1,
    is_at_peace: @is_at_peace,
    are_talks_open: @are_talks_open,
    audiences: @audiences,
    is_theory_whole: @theory.policy() is not none,
    first_clash: @entries.first_where(entry => entry.verdict == :clashes)?.number,
  }

  circumstances.obstacle()
}

// The player is told of an obstacle exactly when an audience would be refused.
pub proof fn tells_of_obstacle(posting: Posting) {
  claim (Briefing(posting).obstacle() is none) == posting.grants_audience()
}

// Whether the two policies gave the same signs on the morning after `earlier`.
spec fn gave_same_signs(one: Policy, other: Policy, earlier: [Day], temper: Temper) -> Bool {
  (reason, other_reason) = (article_due(one, earlier), article_due(other, earlier))
  match temper {
    :candid => reason == other_reason
    :guarded => (reason == :anniversary) == (other_reason == :anniversary)
    :inscrutable => true
  }
}

// Two neighbors who have made the same moves and given the same signs and replies get the same
// briefing, however their policies differ in the articles that haven't been stolen.
pub proof fn keeps_secret(one: Posting, other: Posting) {
  spec secret = one.history.policy
  spec other_secret = other.history.policy
  spec days = one.history.days

  require not one.history.is_at_peace()
  require one.nation == other.nation and one.temper == other.temper
  require days == other.history.days and one.history.predictions == other.history.predictions
  require every i in 0..days.size { gave_same_signs(secret, other_secret, days[..i], one.temper) }
  require one.theory == other.theory
    and one.stolen == other.stolen
    and one.pencilled == other.pencilled
    and one.audiences == other.audiences
  require if one.stolen.has(:anniversary) { secret.anniversary == other_secret.anniversary }
  require if one.stolen.has(:grudge) { secret.grudge == other_secret.grudge }
  require if one.stolen.has(:habit) { secret.habit == other_secret.habit }

  claim Briefing(one) == Briefing(other)
}
