// When a theory can be put to the neighbor's ruler, and the record of one that was.
import json { Json }
import ./policy { Policy }
import ./ruler { Reply }

// It was held on the morning of this day.
pub data Audience { key day: Int, theory: Policy, reply: Reply }
pub Audience is Json

// Why there's no audience to be had this morning.
pub type Obstacle = peace | confirmed | heard_today | closed_talks | unfinished | clash(day: Int)

// All that decides whether there's an audience on the morning of day `today`. A briefing has each
// of these facts too, so the page can give the reason.
pub data Circumstances {
  today: Int,
  is_at_peace: Bool,
  are_talks_open: Bool,
  audiences: [Audience],
  is_theory_whole: Bool,
  first_clash: Int?,
}

pub fn Circumstances.obstacle(self) -> Obstacle? {
  if @is_at_peace { return :peace }
  if @audiences.any(past => past.reply == :confirmed) { return :confirmed }
  if @audiences.any(past => past.day == @today) { return :heard_today }
  if not @are_talks_open { return :closed_talks }
  if not @is_theory_whole { return :unfinished }
  :clash(try @first_clash)
}
