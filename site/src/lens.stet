// The ways of looking at the reef. Two of them shade each polyp by a figure.
import ./reef { Reef }
import ./species { crumbs_a_flake }

pub table Lens | title: Str {
  natural      | "Natural"
  flow         | "Flow"
  feeding      | "Catch"
  age          | "Age"
}

// From the least to the most.
pub const shade_colors: List<Literal> = [
  "#3b4a8c", "#5d55a8", "#8a5bb0", "#b95fa3", "#e06c88", "#f88c6c", "#fdb864", "#fbe98c",
]

// A polyp with this recent catch or more gets the last shade.
const best_fed_flakes = 3

// Returns the position in `shade_colors` of each polyp's shade, or none for its natural color.
pub fn Lens.shades(self, reef: Reef) -> List<Int>? {
  match self {
    :natural | :flow => none
    :feeding => reef.recent_catch.map(crumbs => shade_of(crumbs, best_fed_flakes * crumbs_a_flake))
    :age => {
      (first, last) = birth_months(reef)
      reef.coral.polyps.map(polyp => shade_of(polyp.birth_month - first, last - first))
    }
  }
}

// Returns what the first and the last shade stand for.
pub fn Lens.legend(self, reef: Reef) -> (Text, Text)? {
  match self {
    :natural | :flow => none
    :feeding => ("Little or no recent catch", "{best_fed_flakes} or more flakes a polyp")
    :age => {
      (first, last) = birth_months(reef)
      ("Budded in year {first / 12}", "year {last / 12}")
    }
  }
}

fn birth_months(reef: Reef) -> (Int, Int) {
  (reef.coral.polyps.first()?.birth_month else 0, reef.coral.polyps.last()?.birth_month else 0)
}

fn shade_of(amount: Int, most: Int) -> Int {
  last = shade_colors.size - 1
  if amount >= most { last } else { amount * last / most }
}
