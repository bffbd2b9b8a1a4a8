// The player's country is tiny, but it has a surprising number of neighbors.
import json { Json }

pub const home = "Little Pell"

pub table Nation | title: Str     | ruler: Str         | holiday: Str              | field: Literal | charge: Literal {
  grumbold       | "Grumbold"     | "Duke Osric"       | "the Great Turnip"        | "#c2412d"      | "#f7d154"
  snood          | "Upper Snood"  | "Queen Hespera"    | "the Battle of the Stile" | "#8e3b76"      | "#fdf3dc"
  vexilia        | "Vexilia"      | "Margrave Tobit"   | "the Royal Sneeze"        | "#d9741c"      | "#3b2a20"
  huffland       | "Huffland"     | "Countess Ottilie" | "the Return of the Goose" | "#a32638"      | "#fdf3dc"
  tiff           | "Tiff"         | "Prince Anselm"    | "the Second Bicycle"      | "#3f7d3a"      | "#f7d154"
  dudgeon        | "High Dudgeon" | "Regent Maud"      | "the Unanswered Letter"   | "#3b2a20"      | "#f0a13a"
  pique          | "San Pique"    | "Doge Fabrizio"    | "the Miraculous Cheese"   | "#e0ad1f"      | "#a32638"
  umbrage        | "Umbrage"      | "Baroness Ilse"    | "the Long Lunch"          | "#5b3f94"      | "#f4b6c2"
}

pub Nation is Json

pub fn Nation.next(self) -> Nation { Nation.all[(Int(self) + 1) % Nation.all.size] }
