// The scenes that a visit can begin with.
import random
import ./reef { Reef }
import ./sea { Sea, ticks_a_year }
import ./seabed { Seabed }
import ./space { Vector, scene_height, scene_width }

const opening_flakes = 1700

// Stones and falling snow, and nothing alive yet.
pub fn bare_sea(seed: Int) -> Sea {
  var seabed = Seabed.rolling(seed), rng = random.new(seed)
  for (radius, x) in [(115, 640), (60, 900), (105, 1500), (75, 1500), (90, 1960), (55, 2190)] {
    seabed.drop_stone(radius, x + rng.between(-10, 10))
  }

  var reef = Reef(seabed)
  for _ in 0..opening_flakes {
    position = Vector { x: rng.float() * F64(scene_width), y: rng.float() * F64(scene_height) }
    if reef.is_free(position.spot()) { reef.add_flake(position) }
  }

  Sea(reef, :turning, seed)
}

// A first visit finds two colonies that have been growing for 25 years, to show what can be
// done.
pub fn first_sea() -> Sea {
  var sea = bare_sea(3)
  _ = {
    sea.settle(:fan, 640)
    sea.settle(:whip, 2380)
  } catch refusal {
    panic("a larva was refused on a bare seabed: {refusal.name}")
  }

  sea.advance(25 * ticks_a_year)
  sea
}
