// What a treaty says of the player's work.
import ./audience { Audience }
import ./briefing { Briefing }
import ./policy { Article, Extract, Policy }
import ./posting { Posting }
import ./promises { is_anniversary }
import ./theory { Theory }

pub type Honor = grand_cross | open_book | modest_flag | handshake | long_look

pub fn honor_of(posting: Posting) -> Honor {
  spec is_confirmed = any held in posting.audiences { held.reply == :confirmed }
  claim (result is :grand_cross | :open_book) == (posting.stolen.is_empty() and is_confirmed)
  claim (result == :grand_cross)
    == (posting.stolen.is_empty() and is_confirmed and posting.audiences[0].reply == :confirmed)

  // Any other honor goes by the number of articles stolen: none, one, or more.
  claim (result == :modest_flag) == (posting.stolen.is_empty() and not is_confirmed)
  claim (result == :handshake) == (posting.stolen.size == 1)

  match (posting.stolen.size, posting.audiences.find_where(held => held.reply == :confirmed)) {
    (0, some(0)) => :grand_cross
    (0, some(_)) => :open_book
    (0, none) => :modest_flag
    (1, _) => :handshake
    else => :long_look
  }
}

// How an article of the notebook compares with the true one. One that's different is quoted, and
// one that a spy wrote isn't compared.
pub type Likeness = same | different(Extract) | unfinished | stolen

fn compare(theory: Theory, secret: Policy, article: Article) -> Likeness {
  // Anniversaries are the same just when they have the same move and the same days. Those repeat
  // every 60 days.
  claim if article == :anniversary and theory.anniversary() is some(anniversary) {
    guess = Policy { ..secret, anniversary }
    (result == :same)
      == (anniversary.move == secret.anniversary.move
        and every day in 1..=60 { is_anniversary(guess, day) == is_anniversary(secret, day) })
  }

  written = theory.extract_if_filled(article) else return :unfinished
  is_same = if written is :anniversary(guess) {
    real = secret.anniversary
    guess.move == real.move and guess.year == real.year and real.falls_on(guess.date)
  } else {
    written == secret.extract(article)
  }

  if is_same { :same } else { :different(written) }
}

// What the treaty says under one article. The views have no other way to a comparison.
pub fn likeness_of(posting: Posting, article: Article) -> Likeness {
  // A spy's work is never passed off as the player's, and the player's own is always compared.
  claim (result is :same | :different(_) | :unfinished) == not posting.stolen.has(article)
  claim if not posting.stolen.has(article) {
    result == compare(posting.theory, posting.history.policy, article)
  }

  if posting.stolen.has(article) { return :stolen }
  compare(posting.theory, posting.history.policy, article)
}

// Whether the chronicle marks a clash against the theory that this audience confirmed. Peace
// uncovers signs that the ruler didn't count, so without a word it would look as if they'd lied.
pub fn needs_explaining(audience: Audience, briefing: Briefing) -> Bool {
  briefing.is_at_peace
    and audience.reply == :confirmed
    and Article.all.all(article => compare(briefing.theory, audience.theory, article) == :same)
    and briefing.entries.any(entry => entry.verdict == :clashes)
}
