import json
import ./census
import ./sea { Tide }
import ./space { Across }
import ./species { Species }

type StoneNumber = Int where 0 <= it <= 5
type Months = Int where 0 <= it <= 6

type Step =
  | settle(Species, Across)
  | cut(u16)
  | shift(StoneNumber, Across)
  | turn(Tide)
  | wait(Months)

fn take_steps(edit sea: Sea, steps: [Step]) {
  for step in steps[..min(steps.size, 12)] {
    _ = match step {
      :settle(species, x) => sea.settle(species, x)
      :cut(pick) => if not sea.reef.coral.polyps.is_empty() {
        sea.cut(pick % sea.reef.coral.polyps.size)
      }
      :shift(stone, x) => sea.shift_stone(stone, x)
      :turn(tide) => sea.tide = tide
      :wait(months) => sea.advance(months * 5)
    } catch _ {}
  }
}

// Reading a reef checks every one of its rules, so this also shows that none was broken.
test "whatever a visitor does, the reef can be saved and read back" (seed: u16, steps: List<Step>) {
  set_time_limit(120s)
  var sea = bare_sea(seed)
  take_steps(edit sea, steps)
  expect json.try_decode<Reef>(json.encode(sea.reef)) == sea.reef
}

// Only the reef and the tide are saved, and the rest of the sea is worked out from them.
test "whatever a visitor does, a sea that's opened again has the current and the index that it had" (
  seed: u16,
  steps: List<Step>,
) {
  set_time_limit(120s)
  var sea = bare_sea(seed)
  sea.settle(:fan, 1200)
  sea.advance(2 * ticks_a_year)
  take_steps(edit sea, steps)
  opened = Sea(sea.reef, sea.tide, seed)
  expect opened.neighborhood == sea.neighborhood

  // A sea's current lags a little behind each change, so this lets it catch up.
  var current = copy sea.current
  current.relax(400)
  for x in 20..scene_width by 40 {
    for y in 20..scene_height by 40 {
      at = Vector { x: F64(x), y: F64(y) }
      expect (opened.current.velocity_at(at) - current.velocity_at(at)).length() < 0.01
    }
  }
}

test "a first visit's next ten years grow the same coral as they always have" {
  var sea = first_sea()
  sea.advance(10 * ticks_a_year)
  expect census.colonies_of(sea.reef).map(colony => colony.polyps) == [683, 189]
}
