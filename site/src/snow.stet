// The marine snow, and the account of what has become of every flake.
import json { Json }
import ./space { Vector }

// Flakes are numbered in the order that they fall. The velocity is in millimeters a tick.
pub data Flake { number: Size, position: Vector, velocity: Vector = Vector {} }

// What happens to one flake in one tick.
pub type Fate = drifts(velocity: Vector) | caught(polyp: Size) | settles | leaves

pub type Snow {
  pub readonly drifting: List<Flake> = [],
  pub readonly fallen: Size = 0,
  pub readonly caught: Size = 0,
  pub readonly settled: Size = 0,
  pub readonly departed: Size = 0,
}
  // Every flake that has fallen is counted in exactly one way.
  claim @fallen == @drifting.size + @caught + @settled + @departed
  // No flake is in the water twice, and no new one can have an old one's number.
  // allow(slow-guard): About 2,000 flakes are in the water, and are only checked as they're loaded.
  claim are_in_order(@drifting)
  claim every flake in @drifting { flake.number < @fallen }
  claim every method { none_returns(old self, self) }

pub Snow is Json

pub fn Snow.new() -> Snow { Snow {} }

pub fn Snow.add_flake(edit self, position: Vector) {
  claim identical(@drifting, old @drifting + [Flake { number: old @fallen, position }])

  @drifting.push(Flake { number: @fallen, position })
  @fallen += 1
}

// Gives each drifting flake the fate that's at its place in `fates`.
pub fn Snow.advance(edit self, fates: [Fate]) {
  proved require fates.size == @drifting.size
  claim @fallen == old @fallen
  claim @caught == old @caught + fates.count(fate => fate is :caught(_))
  claim @settled == old @settled + fates.count(fate => fate is :settles)
  claim @departed == old @departed + fates.count(fate => fate is :leaves)

  // A flake that's caught, settles or leaves is out of the water, so nothing can catch it again.
  claim every i, ended in old @drifting {
    fates[i] is :drifts(_) or every flake in @drifting { flake.number != ended.number }
  }

  claim drifts_on(old @drifting, @drifting, fates)

  @drifting = still_drifting(@drifting, fates)
  @caught += fates.count(fate => fate is :caught(_))
  @settled += fates.count(fate => fate is :settles)
  @departed += fates.count(fate => fate is :leaves)
}

// Each flake that drifts is still in the water, one step further on, and no other flake is.
pub spec fn drifts_on(before: [Flake], after: [Flake], fates: [Fate]) -> Bool {
  before.size == fates.size
    and after.size == fates.count(fate => fate is :drifts(_))
    and every i, was in before {
      fates[i] is not :drifts(velocity) or any now in after { is_one_step_on(was, now, velocity) }
    }
    and every now in after {
      any i, was in before {
        fates[i] is :drifts(velocity) and is_one_step_on(was, now, velocity)
      }
    }
}

spec fn is_one_step_on(was: Flake, now: Flake, velocity: Vector) -> Bool {
  identical(now, Flake { number: was.number, position: was.position + velocity, velocity })
}

// A flake that's in the water either was there before or has only just fallen, so one that has
// ended never comes back, however long ago that was.
pub spec fn none_returns(before: Snow, after: Snow) -> Bool {
  before.fallen <= after.fallen and every now in after.drifting {
    now.number >= before.fallen or any was in before.drifting { was.number == now.number }
  }
}

fn still_drifting(flakes: [Flake], fates: [Fate]) -> List<Flake> {
  proved require fates.size == flakes.size and are_in_order(flakes)

  var kept = List<Flake>()
  for i, flake in flakes {
    invariant i == kept.size + ended_count(fates[..i])
    invariant are_in_order(kept)

    if fates[i] is :drifts(velocity) {
      kept.push(Flake { ..flake, position: flake.position + velocity, velocity })
    }
  }

  kept
}

spec fn ended_count(fates: [Fate]) -> Int {
  fates.count(fate => fate is :caught(_))
    + fates.count(fate => fate is :settles)
    + fates.count(fate => fate is :leaves)
}

spec fn are_in_order(flakes: [Flake]) -> Bool {
  every later in 0..flakes.size {
    every earlier in 0..later { flakes[earlier].number < flakes[later].number }
  }
}
