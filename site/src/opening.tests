import json
import ./sea { Tide }
import ./space { Across }
import ./species { Species }

type StoneNumber = Int where 0 <= it <= 5
type Months = Int where 0 <= it <= 6
type Step = settle(Species, Across) | shift(StoneNumber, Across) | turn(Tide) | wait(Months)

// Reading a reef checks every one of its rules, so this also shows that none was broken.
test "whatever a visitor does, the reef can be saved and read back" (seed: u16, steps: List<Step>) {
  set_time_limit(120s)
  var sea = bare_sea(seed)
  for step in steps[..min(steps.size, 12)] {
    _ = match step {
      :settle(species, x) => sea.settle(species, x)
      :shift(stone, x) => sea.shift_stone(stone, x)
      :turn(tide) => sea.tide = tide
      :wait(months) => sea.advance(months * 5)
    } catch _ {}
  }

  expect json.try_decode<Reef>(json.encode(sea.reef)) == sea.reef
}
