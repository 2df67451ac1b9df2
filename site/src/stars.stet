// Brittle stars: how one chooses a home, and how it gets there.
import ./branches { length_of, lengths_by_branch, total_of, totals_by_branch }
import ./coral { Coral, is_rest_of }
import ./piece { Piece }
import ./seabed { Seabed }
import ./space { Across, Down, Spot, scene_width }

// A star can't swim, and will crawl no further than this over the seabed to the foot of a colony.
pub const crawling_range = 1000
const crawling_step = 12

// A branch of fewer polyps than this won't bear a star.
pub const shortest_home = 6

// A star on the seabed has a `level`, which is its height in the scene, if it has just dropped
// there or is under an overhang. One with none is on top of whatever is at `x`.
pub type Place = on_seabed(x: Across, level: Down?) | on_polyp(polyp: Size)

// The perch is the polyp of the branch that the star makes for.
pub data Home { branch: Size, perch: Size }

pub data Star { place: Place, home: Home? = none, roams_east: Bool }

// A save has the level beside the place, which lets saves from before there were levels load too.
pub type SavedPlace = on_seabed(x: Across) | on_polyp(polyp: Size)
pub data SavedStar { place: SavedPlace, home: Home? = none, roams_east: Bool, level: Down? = none }

pub Star is StandIn {
  fn stand_in(self) -> SavedStar {
    (place, level): (SavedPlace, Down?) = match @place {
      :on_seabed(x, level) => (:on_seabed(x), level)
      :on_polyp(polyp) => (:on_polyp(polyp), none)
    }

    SavedStar { place, home: @home, roams_east: @roams_east, level }
  }

  fn from_stand_in(take saved: SavedStar) -> Star? {
    place: Place = match saved.place {
      :on_seabed(x) => :on_seabed(x, saved.level)
      :on_polyp(polyp) => :on_polyp(polyp)
    }

    Star { place, home: saved.home, roams_east: saved.roams_east }
  }
}

// Neither shape loses anything of the other, but for a level on a polyp, which no page ever saved.
pub proof fn shapes_agree(star: Star, saved: SavedStar) {
  claim Star.from_stand_in(star.stand_in()) == star
  claim Star.from_stand_in(saved) is some(loaded)
    and (loaded.stand_in() == saved or (saved.place is :on_polyp(_) and saved.level is not none))
}

pub fn Star.is_at_home(self) -> Bool { @home is some(home) and @place == :on_polyp(home.perch) }
pub fn Star.lives_on(self, branch: Int) -> Bool { @home is some(home) and home.branch == branch }

pub fn Star.spot(self, coral: Coral, seabed: Seabed) -> Spot {
  match @place {
    :on_seabed(x, some(y)) => seabed.rest_from(Spot { x, y })
    :on_seabed(x, none) => seabed.surface_at(x)
    :on_polyp(polyp) => coral.polyps[polyp].spot
  }
}

// Whether every polyp that the star knows of is among the first `count`.
pub fn Star.fits(self, count: Int) -> Bool {
  (@place is not :on_polyp(polyp) or polyp < count)
    and (@home is not some(home) or (home.branch < count and home.perch < count))
}

// A home is a branch that will bear a star, and its perch is one of that branch's polyps.
pub spec fn Home.is_sound(self, coral: Coral) -> Bool {
  @perch < coral.polyps.size
    and coral.polyps[@perch].branch == @branch
    and length_of(coral, @branch) >= shortest_home
}

// Returns where on the seabed a polyp's colony stands.
fn foot_x(coral: Coral, polyp: Size) -> Across { coral.polyps[coral.polyps[polyp].foot].spot.x }

fn Star.x_on_seabed(self, coral: Coral) -> Across {
  match @place {
    :on_seabed(x, _) => x
    :on_polyp(polyp) => foot_x(coral, polyp)
  }
}

// A branch is reachable if it's near enough, will bear a star, and isn't another's home.
pub spec fn is_reachable(coral: Coral, stars: [Star], chooser: Size, branch: Size) -> Bool {
  polyps = coral.polyps
  from = match stars[chooser].place {
    :on_seabed(x, _) => x
    :on_polyp(polyp) => polyps[polyps[polyp].foot].spot.x
  }

  -crawling_range <= polyps[polyps[branch].foot].spot.x - from <= crawling_range
    and length_of(coral, branch) >= shortest_home
    and every i, other in stars { i == chooser or other.home?.branch != branch }
}

// Whether `choice` is a reachable branch whose recent catch no other beats, or is none because no
// branch is reachable.
pub spec fn is_best(
  choice: Size?,
  coral: Coral,
  recent: [Int],
  stars: [Star],
  chooser: Size,
) -> Bool {
  count = coral.polyps.size
  match choice {
    none => every branch in 0..count { not is_reachable(coral, stars, chooser, branch) }
    some(best) => best < count
      and is_reachable(coral, stars, chooser, best)
      and every branch in 0..count {
        not is_reachable(coral, stars, chooser, branch)
          or total_of(coral, recent, branch, count) <= total_of(coral, recent, best, count)
      }
  }
}

// `recent` has each polyp's recent catch. Of branches that tie, the oldest is chosen.
pub fn best_branch(coral: Coral, recent: [Int], stars: [Star], chooser: Size) -> Size? {
  proved require recent.size == coral.polyps.size
  proved require chooser < stars.size and stars[chooser].fits(coral.polyps.size)
  claim is_best(result, coral, recent, stars, chooser)

  highest_allowed(totals_by_branch(coral, recent), reachable_branches(coral, stars, chooser))
}

fn reachable_branches(coral: Coral, stars: [Star], chooser: Size) -> List<Bool> {
  proved require chooser < stars.size and stars[chooser].fits(coral.polyps.size)
  claim result.size == coral.polyps.size
  claim every branch, is_open in result { is_open == is_reachable(coral, stars, chooser, branch) }

  lengths = lengths_by_branch(coral)
  from = stars[chooser].x_on_seabed(coral)
  List.filled_by(coral.polyps.size, branch => {
    lengths[branch] >= shortest_home
      and (foot_x(coral, branch) - from).abs() <= crawling_range
      and not is_taken(stars, chooser, branch)
  })
}

fn is_taken(stars: [Star], chooser: Size, branch: Size) -> Bool {
  for i, other in stars {
    if i != chooser and other.lives_on(branch) { return true }
  }

  false
}

fn highest_allowed(scores: [Int], is_allowed: [Bool]) -> Size? {
  proved require scores.size == is_allowed.size
  claim if result is some(best) { best < scores.size and is_allowed[best] }
  claim every i, score in scores {
    not is_allowed[i] or (result is some(best) and score <= scores[best])
  }

  var best: Size? = none
  for i, score in scores {
    if is_allowed[i] and (best is not some(leader) or score > scores[leader]) { best = i }
  }

  best
}

// A star perches two thirds of the way along its branch.
pub fn home_on(coral: Coral, branch: Size) -> Home {
  claim result.branch == branch
  claim result.perch == branch or result.perch < coral.polyps.size
  claim if length_of(coral, branch) >= shortest_home { result.is_sound(coral) }

  var perch = branch, passed = 0
  length = coral.polyps.count(polyp => polyp.branch == branch)
  for i, polyp in coral.polyps {
    // Once the walk is two thirds of the way along the branch, it has found the perch.
    invariant passed == coral.polyps[..i].count(earlier => earlier.branch == branch)
    invariant if passed > length * 2 / 3 { perch < i and coral.polyps[perch].branch == branch }

    if polyp.branch != branch { continue }
    if passed == length * 2 / 3 { perch = i }
    passed += 1
  }

  Home { branch, perch }
}

pub fn Star.loses_home(self, coral: Coral, piece: Piece) -> Bool {
  home = @home else return false
  piece.takes[home.perch]
    or piece.rest.count(polyp => coral.polyps[polyp].branch == home.branch) < shortest_home
}

// Returns the star as it will be once the piece has been cut from `coral`.
pub fn Star.after_cut(self, coral: Coral, piece: Piece, seabed: Seabed) -> Star {
  place: Place = match @place {
    :on_seabed(_, _) => @place
    :on_polyp(polyp) if piece.takes[polyp] => {
      landing = seabed.rest_from(coral.polyps[polyp].spot)
      :on_seabed(landing.x, landing.y)
    }
    :on_polyp(polyp) => :on_polyp(piece.place_after(polyp))
  }

  home = if @home is some(was) and not @loses_home(coral, piece) {
    some(Home { branch: piece.place_after(was.branch), perch: piece.place_after(was.perch) })
  } else {
    none
  }

  Star { ..self, place, home }
}

// A home that's kept through a cut will still bear its star, and still has its perch.
pub proof fn homes_stay_sound(
  were: [Star],
  are: [Star],
  before: Coral,
  after: Coral,
  piece: Piece,
) {
  require piece.is_of(before.polyps) and is_rest_of(before.polyps, after.polyps, piece.rest)
  require every branch, was in piece.rest {
    length_of(after, branch) == piece.rest.count(polyp => before.polyps[polyp].branch == was)
  }

  require were.size == are.size and every i, star in are {
    star.home is not some(now)
      or (were[i].home is some(was)
        and was.is_sound(before)
        and not (piece.takes[was.branch] or piece.takes[was.perch])
        and piece.rest.count(polyp => before.polyps[polyp].branch == was.branch) >= shortest_home
        and now.branch == piece.place_after(was.branch)
        and now.perch == piece.place_after(was.perch))
  }

  claim every star in are { star.home is not some(now) or now.is_sound(after) }
}

// Takes one step toward home. If it has none, it climbs down and roams the seabed.
pub fn Star.crawl(edit self, coral: Coral, seabed: Seabed) {
  proved require @fits(coral.polyps.size)
  claim @fits(coral.polyps.size) and @home == old @home
  claim is_one_step(coral, old @place, @place)

  from = @spot(coral, seabed)
  @place = match (@place, @home) {
    (:on_seabed(_, _), some(home)) if not must_crawl_out(coral, seabed, from, home) =>
      step_to_colony(coral, seabed, from, home.perch)
    (:on_seabed(x, _), _) => step_on_seabed(seabed, from, @roam_from(x))
    (:on_polyp(polyp), some(home)) => step_along_coral(coral, seabed, polyp, home.perch)
    (:on_polyp(polyp), none) => step_down(coral, seabed, polyp)
  }
}

// A star gets onto a colony as soon as it's at the same x as the foot, at whatever height. If the
// star is under an overhang and the colony stands on one, there could be stone between the two. So
// such a star roams until it's out in the open, and only then makes for its home.
fn must_crawl_out(coral: Coral, seabed: Seabed, from: Spot, home: Home) -> Bool {
  foot = coral.polyps[coral.polyps[home.perch].foot].spot
  seabed.overhangs(from) and seabed.is_hollow_under(foot)
}

// A star can't swim or jump. It crawls a little way over the seabed or along one link, and gets on
// and off a colony at its foot.
pub spec fn is_one_step(coral: Coral, from: Place, to: Place) -> Bool {
  polyps = coral.polyps
  match (from, to) {
    (:on_seabed(a, _), :on_seabed(b, _)) => -crawling_step <= b - a <= crawling_step
    (:on_polyp(a), :on_polyp(b)) => a == b or polyps[a].parent == b or polyps[b].parent == a
    (:on_seabed(x, _), :on_polyp(polyp)) | (:on_polyp(polyp), :on_seabed(x, _)) =>
      polyps[polyp].parent is none and polyps[polyp].spot.x == x
  }
}

// Returns the x of a roaming star's next step. At the edge of the scene, it turns round instead.
fn Star.roam_from(edit self, x: Across) -> Across {
  step = if @roams_east { crawling_step } else { -crawling_step }
  if Across.of(x + step) is some(next) { return next }
  @roams_east = not @roams_east
  x
}

// Returns where a step from `from` to `x` ends. A star that's under an overhang keeps to the ground
// there for as long as that's overhung, and any other goes over the top of the stones.
fn step_on_seabed(seabed: Seabed, from: Spot, x: Across) -> Place {
  if seabed.overhangs(from) {
    to = seabed.rest_from(Spot { x, y: from.y })
    if seabed.overhangs(to) { return :on_seabed(x, to.y) }
  }

  :on_seabed(x, none)
}

fn step_to_colony(coral: Coral, seabed: Seabed, from: Spot, goal: Size) -> Place {
  gap = foot_x(coral, goal) - from.x
  if gap == 0 { return :on_polyp(coral.polyps[goal].foot) }
  step_on_seabed(seabed, from, from.x + gap.clamp(-crawling_step, crawling_step))
}

// The way leads outward if the goal grew from here, and otherwise back toward the foot and off it.
fn step_along_coral(coral: Coral, seabed: Seabed, here: Size, goal: Size) -> Place {
  if here == goal { return :on_polyp(here) }
  var outer = goal
  while coral.polyps[outer].parent is some(inner) {
    if inner == here { return :on_polyp(outer) }
    outer = inner
  }

  step_down(coral, seabed, here)
}

fn step_down(coral: Coral, seabed: Seabed, here: Size) -> Place {
  polyp = coral.polyps[here]
  if polyp.parent is some(inner) { return :on_polyp(inner) }
  step_on_seabed(seabed, polyp.spot, polyp.spot.x)
}
