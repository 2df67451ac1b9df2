// The simulation. It moves the water, and proposes to the reef what happens in each tick.
import math { tau }
import random { Rng }
import ./current { Current }
import ./drift
import ./growth
import ./neighborhood { Neighborhood }
import ./piece { Piece }
import ./reef { Reef, ticks_a_month }
import ./snow { Fate, Flake }
import ./space { Across }
import ./species { Species }

pub const ticks_a_year = 12 * ticks_a_month

// In millimeters a tick.
const full_flow = 7.0
const ticks_a_tide = 5 * ticks_a_year

// A brittle star arrives every few years, until there's one for each so many polyps.
const months_between_stars = 36
const polyps_a_star = 220
const most_stars = 12
const months_between_moves = 72

pub table Tide | title: Str {
  westward     | "Westward"
  turning      | "To and fro"
  eastward     | "Eastward"
}

// The sea remembers for this many ticks how a flake ended, so that it can be shown.
pub const ending_ticks = 30

pub data Ending { flake: Flake, fate: Fate, tick: Size }

pub type Sea {
  pub readonly reef: Reef,
  pub tide: Tide,
  // The speed of the open water, which is negative while it runs westward.
  pub readonly flow: F64,
  // How far the open water has moved eastward in all.
  pub readonly water_passed: F64 = 0.0,
  pub readonly current: Current,
  pub readonly neighborhood: Neighborhood,
  pub readonly endings: List<Ending> = [],
  rng: Rng,
}

pub fn Sea.new(take reef: Reef, tide: Tide, seed: Int) -> Sea {
  Sea {
    flow: flow_of(tide, reef.ticks),
    current: current_in(reef),
    neighborhood: neighborhood_of(reef),
    rng: random.new(seed),
    tide,
    reef,
  }
}

fn current_in(reef: Reef) -> Current {
  Current(reef.seabed, polyps: reef.coral.polyps.map(polyp => polyp.spot))
}

fn neighborhood_of(reef: Reef) -> Neighborhood {
  var neighborhood = Neighborhood()
  for polyp in reef.coral.polyps { neighborhood.add(polyp) }

  neighborhood
}

fn flow_of(tide: Tide, ticks: Size) -> F64 {
  match tide {
    :westward => -full_flow
    :turning => full_flow * (tau * F64(ticks) / F64(ticks_a_tide)).cos()
    :eastward => full_flow
  }
}

// From now on, a new polyp catches flakes and slows the water.
fn Sea.take_note_of(edit self, polyp: Size) {
  @neighborhood.add(@reef.coral.polyps[polyp])
  @current.add_polyp(@reef.coral.polyps[polyp].spot)
}

pub fn Sea.settle(edit self, species: Species, x: Across) {
  claim if fails { identical(self, old self) }

  @reef.settle(species, x)
  @take_note_of(@reef.coral.polyps.size - 1)
}

// From now on, the piece catches nothing and slows no water.
pub fn Sea.cut(edit self, root: Size) {
  piece = Piece(@reef.coral.polyps, root)
  @reef.cut(root)
  @current = current_in(@reef)
  @neighborhood = neighborhood_of(@reef)
  @endings = @endings.filter_map(ending => ending.after_cut(piece))
}

fn Ending.after_cut(self, piece: Piece) -> Ending? {
  :caught(polyp) = @fate else return self
  if piece.takes[polyp] { return none }
  Ending { ..self, fate: :caught(piece.place_after(polyp)) }
}

pub fn Sea.shift_stone(edit self, stone: Size, x: Across) {
  claim if fails { identical(self, old self) }

  @reef.shift_stone(stone, x)
  @current.reshape(@reef.seabed)
  @current.relax(60)
}

pub fn Sea.advance(edit self, ticks: Size) {
  // Just that much time passes, and it moves no stone and doesn't change the choice of current.
  claim @reef.ticks == old @reef.ticks + ticks
  claim identical(@reef.seabed, old @reef.seabed) and @tide == old @tide

  for _ in 0..ticks {
    @flow += (flow_of(@tide, @reef.ticks) - @flow) * 0.1
    @water_passed += @flow
    @move_snow()
    if @reef.ticks % 2 == 0 { @reef.move_stars() }
    if @reef.ticks % ticks_a_month == 0 {
      @grow()
      @house_stars()
      @current.relax(2)
    }
  }
}

fn Sea.move_snow(edit self) {
  for position in drift.new_flakes(@reef, @flow, edit @rng) { @reef.add_flake(position) }

  fates = @choose_fates()
  @reef.tick(fates) catch _ { never }
}

fn Sea.choose_fates(edit self) -> List<Fate> {
  // The simulation only proposes lawful fates, so the reef never refuses a tick of it.
  claim identical(@reef, old @reef) and result.size == @reef.snow.drifting.size
  claim every i, flake in @reef.snow.drifting { @reef.is_lawful(flake.position, result[i]) }

  tick = @reef.ticks
  @endings.retain(ending => tick - ending.tick < ending_ticks)
  var fates = List<Fate>()
  for flake in @reef.snow.drifting {
    fate = drift.fate_of(flake, @reef, @current, @flow, @neighborhood, edit @rng)
    if fate is not :drifts(_) { @endings.push(Ending { flake, fate, tick }) }
    fates.push(fate)
  }

  fates
}

fn Sea.grow(edit self) {
  for parent in 0..@reef.coral.polyps.size {
    if not @reef.can_afford_bud(parent) { continue }
    spot = growth.propose_bud(@reef.coral.polyps, parent, @neighborhood, edit @rng) else continue
    if @reef.bud(parent, spot) { @take_note_of(@reef.coral.polyps.size - 1) }
  }
}

fn Sea.house_stars(edit self) {
  month = @reef.month()
  room_for = min(@reef.coral.polyps.size / polyps_a_star, most_stars)
  if month % months_between_stars == 0 and @reef.stars.size < room_for {
    @reef.add_star(@rng.chance(0.5))
  }

  // A star with no home is always looking, and the others take turns to look for a better one.
  for i in 0..@reef.stars.size {
    is_restless = @reef.stars[i].is_at_home() and (month + i * 7) % months_between_moves == 0
    if @reef.stars[i].home is none or is_restless { @reef.choose_home(i) }
  }
}
