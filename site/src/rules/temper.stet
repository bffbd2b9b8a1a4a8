// What a neighbor lets slip about its reasons.
import ./policy { Article }

// How much a neighbor gives away, which sets the difficulty.
pub type Temper = candid | guarded | inscrutable

// What can be seen over the neighbor's palace, besides the pole.
pub type Sign = bunting | cloud

pub table sign_of(temper: Temper, reason: Article) -> Sign? {
  :candid or :guarded | :anniversary => :bunting
  :candid             | :grudge      => :cloud
  _                   | _            => none
}
