// What a treaty says of the player's work.
import ./posting { Posting }

pub type Honor = grand_cross | open_book | modest_flag | handshake | long_look

pub fn honor_of(posting: Posting) -> Honor {
  spec is_confirmed = any held in posting.audiences { held.reply == :confirmed }
  claim (result is :grand_cross | :open_book) == (posting.stolen.is_empty() and is_confirmed)
  claim (result == :grand_cross)
    == (posting.stolen.is_empty() and is_confirmed and posting.audiences[0].reply == :confirmed)

  // Any other treaty has the honor that it had before there were audiences.
  claim (result == :modest_flag) == (posting.stolen.is_empty() and not is_confirmed)
  claim (result == :handshake) == (posting.stolen.size == 1)

  match (posting.stolen.size, posting.audiences.find_where(held => held.reply == :confirmed)) {
    (0, some(0)) => :grand_cross
    (0, some(_)) => :open_book
    (0, none) => :modest_flag
    (1, _) => :handshake
    else => :long_look
  }
}
