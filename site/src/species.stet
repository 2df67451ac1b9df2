// A bud costs `bud_price` crumbs at the foot of its colony, and twice that `span` polyps further
// out. Food is counted in crumbs so that a flake can be shared exactly.
pub table Species | title: Str | bud_price: Int | span: Int | habit: Str {
  fan             | "Sea fan"  | 600            | 29        | "It spreads a fine, wide net."
  whip            | "Sea whip" | 750            | 34        | "It sends up a few tall stems."
  thicket         | "Thicket"  | 700            | 17        | "It stays low and tangled."
}

pub const crumbs_a_flake = 1000

// How many polyps lie between one and the foot of its colony.
pub type Depth = Int where 0 <= it <= 120

// A long branch is dear to extend, which is what gives a colony its final size.
pub fn Species.price_at(self, depth: Depth) -> Int {
  claim result >= @bud_price > 0

  @bud_price + @bud_price * depth * depth * depth / (@span * @span * @span)
}

expect Species.fan.price_at(0) == 600
expect Species.fan.price_at(29) == 1200
