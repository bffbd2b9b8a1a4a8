// The record of a theory that was put to the neighbor's ruler.
import json { Json }
import ./policy { Policy }
import ./ruler { Reply }

// It was held on the morning of this day.
pub data Audience { key day: Int, theory: Policy, reply: Reply }
pub Audience is Json

// Why there's no audience to be had this morning.
pub type Obstacle = peace | confirmed | heard_today | closed_talks | unfinished | clash(day: Int)
