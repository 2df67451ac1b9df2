// The shape of the coral: where every polyp is, and which one it budded from.
import json { Json }
import ./piece { Piece, grew_from }
import ./space { Spot }
import ./species { Depth, Species }

// No two polyps are closer than `elbow_room`, and a bud is within `longest_link` of its parent.
pub const elbow_room = 14
pub const longest_link = 19

// A polyp can catch a flake that's no further away than this.
pub const tentacle_reach = 12.0

// A polyp is known by its place in the list. A colony is known by its `foot`, the polyp that was
// its larva, and a branch by its first polyp.
pub data Polyp {
  spot: Spot,
  species: Species,
  parent: Size?,
  foot: Size,
  branch: Size,
  depth: Depth,
  birth_month: Size,
  // Only a foot has a number, and only a branch's first polyp a seed. Older saves have neither, so
  // read them by `number_of` and `seed_of`.
  number: Size? = none,
  seed: Size? = none,
}

// A larva's own body is free, and every bud is paid for.
pub fn Polyp.price(self) -> Int {
  if @parent is none { 0 } else { @species.price_at(@depth) }
}

fn Polyp.is_foot_of(self, species: Species) -> Bool { @parent is none and @species == species }

pub fn are_apart(a: Spot, b: Spot) -> Bool { a.distance_squared(b) >= elbow_room * elbow_room }
pub fn can_link(a: Spot, b: Spot) -> Bool { a.distance_squared(b) <= longest_link * longest_link }

// These totals are all that's kept of what has been cut away. `price` is what its buds had cost.
pub data CutTotals {
  polyps: Size = 0,
  price: Size = 0,
  fans: Size = 0,
  whips: Size = 0,
  thickets: Size = 0,
}

pub fn CutTotals.colonies(self, species: Species) -> Size {
  match species {
    :fan => @fans
    :whip => @whips
    :thicket => @thickets
  }
}

pub type Coral { pub readonly polyps: List<Polyp>, pub readonly cut_away: CutTotals = CutTotals {} }
  // No polyp is ever in another's space.
  // allow(slow-guard): A full scene has some 5,000 polyps, which are only checked as it's loaded.
  claim every later in 0..@polyps.size {
    every earlier in 0..later { are_apart(@polyps[earlier].spot, @polyps[later].spot) }
  }
  // Every polyp is the foot of a colony, or is joined to an older one of the same colony.
  claim every i, polyp in @polyps {
    match polyp.parent {
      none => polyp.foot == i
      some(parent) => parent < i
        and @polyps[parent].foot == polyp.foot
        and can_link(@polyps[parent].spot, polyp.spot)
    }
  }
  claim every i, polyp in @polyps { polyp.foot <= i and polyp.branch <= i }
  // A bud is of its parent's species and one step further out, which is what sets its price.
  claim every polyp in @polyps {
    match polyp.parent {
      none => polyp.depth == 0
      some(parent) =>
        polyp.species == @polyps[parent].species and polyp.depth == @polyps[parent].depth + 1
    }
  }
  // A branch is one unbroken line, which at most one bud of each polyp carries on.
  claim every i, polyp in @polyps {
    polyp.branch == i or (polyp.parent is some(parent) and @polyps[parent].branch == polyp.branch)
  }
  // allow(slow-guard): As above, this is only checked as a scene is loaded.
  claim every i, polyp in @polyps {
    if polyp.parent is some(parent) and polyp.branch != i { ends_branch_before(@polyps, parent, i) }
  }
  // Until something is cut, that's always the first bud.
  // allow(slow-guard): As above, this is only checked as a scene is loaded.
  claim @cut_away.polyps > 0 or every i, polyp in @polyps {
    if polyp.parent is some(parent) and polyp.branch == i {
      not ends_branch_before(@polyps, parent, i)
    }
  }
  // A colony's foot was a larva, and no branch runs from one colony to another.
  claim every polyp in @polyps {
    @polyps[polyp.foot].parent is none and @polyps[polyp.branch].foot == polyp.foot
  }
  // Polyps are listed in the order that they were born.
  claim every i in 1..@polyps.size { @polyps[i - 1].birth_month <= @polyps[i].birth_month }
  // No two colonies have the same name, and none has a name that's still to be given.
  // allow(slow-guard): As above, this is only checked as a scene is loaded.
  claim every i, polyp in @polyps {
    if polyp.parent is none {
      settled = colonies_among(@polyps, polyp.species) + @cut_away.colonies(polyp.species)
      1 <= number_of(@polyps, i) <= settled and every elder in 0..i {
        not @polyps[elder].is_foot_of(polyp.species)
          or number_of(@polyps, elder) < number_of(@polyps, i)
      }
    }
  }
  // Unless it's cut away, a polyp never ends, moves or changes.
  claim every method except [cut] {
    @polyps.size >= old @polyps.size
      and @polyps[..old @polyps.size] == old @polyps
      and @cut_away == old @cut_away
  }
  // Only a larva uses up a number, so one that has been given is never given again.
  claim every method except [settle] {
    every species: Species {
      @larvae_settled(species) == (old self).larvae_settled(species)
    }
  }

// Whether no polyp that's older than `bud` carries on the branch from `parent`.
spec fn ends_branch_before(polyps: [Polyp], parent: Size, bud: Size) -> Bool {
  require parent < bud <= polyps.size

  every elder in parent + 1..bud {
    polyps[elder].parent != parent or polyps[elder].branch != polyps[parent].branch
  }
}

pub Coral is Json

pub fn Coral.new() -> Coral { Coral { polyps: [] } }

pub fn Coral.has_room_at(self, spot: Spot) -> Bool {
  @polyps.all(polyp => are_apart(polyp.spot, spot))
}

pub spec fn Coral.is_born_by(self, month: Size) -> Bool {
  every polyp in @polyps { polyp.birth_month <= month }
}

pub spec fn Coral.total_price(self) -> Int { @polyps.sum(polyp => polyp.price()) + @cut_away.price }

pub spec fn Coral.colonies_ever(self) -> Int {
  @colony_count() + @cut_away.fans + @cut_away.whips + @cut_away.thickets
}

pub fn Coral.colony_count(self) -> Size { @polyps.count(polyp => polyp.parent is none) }

fn colonies_among(polyps: [Polyp], species: Species) -> Size {
  polyps.count(polyp => polyp.is_foot_of(species))
}

pub fn Coral.larvae_settled(self, species: Species) -> Int {
  colonies_among(@polyps, species) + @cut_away.colonies(species)
}

// Colonies of one species are numbered from 1, in the order that they settled.
pub fn number_of(polyps: [Polyp], foot: Size) -> Size {
  require foot < polyps.size

  polyps[foot].number else (1 + colonies_among(polyps[..foot], polyps[foot].species))
}

// A branch's seed sets its quirks, such as how it sways. It's the place that it had when it began.
pub fn seed_of(polyps: [Polyp], branch: Size) -> Size { polyps[branch].seed else branch }

pub fn Coral.settle(edit self, species: Species, spot: Spot, month: Size) {
  proved require @has_room_at(spot)
  proved require @is_born_by(month)

  // The colony gets the next number of its species.
  claim number_of(@polyps, old @polyps.size) == (old self).larvae_settled(species) + 1
  claim every kind: Species {
    @larvae_settled(kind) == (old self).larvae_settled(kind) + Int(kind == species)
  }

  foot = @polyps.size
  @polyps.push(Polyp {
    spot,
    species,
    parent: none,
    foot,
    branch: foot,
    depth: 0,
    birth_month: month,
    number: @larvae_settled(species) + 1,
    seed: foot,
  })
}

// A bud carries on its parent's branch if that ended there, and otherwise starts a new branch.
pub fn Coral.bud(edit self, parent: Size, spot: Spot, month: Size) {
  proved require parent < @polyps.size and Depth.of(@polyps[parent].depth + 1) is not none
  proved require @has_room_at(spot) and can_link(@polyps[parent].spot, spot)
  proved require @is_born_by(month)

  mother = @polyps[parent]
  is_fork = @polyps.any(polyp => polyp.parent == parent and polyp.branch == mother.branch)
  branch = if is_fork { @polyps.size } else { mother.branch }
  bud = Polyp {
    ..mother,
    spot,
    parent,
    branch,
    depth: mother.depth + 1,
    birth_month: month,
    number: none,
    seed: if is_fork { branch } else { none },
  }

  @polyps.push(bud)
}

// Takes a piece away. The other polyps close up in the list, and are otherwise as they were.
pub fn Coral.cut(edit self, piece: Piece) {
  proved require piece.is_of(@polyps)
  claim is_rest_of(old @polyps, @polyps, piece.rest)
  claim @cut_away.polyps == old @cut_away.polyps + old @polyps.size - @polyps.size
  claim @total_price() == (old self).total_price()
  claim @colony_count() == (old self).colony_count() - Int(old @polyps[piece.root].parent is none)
  claim @colonies_ever() == (old self).colonies_ever()
  claim every branch, was in piece.rest {
    @polyps.count(polyp => polyp.branch == branch)
      == piece.rest.count(polyp => (old @polyps)[polyp].branch == was)
  }

  left = piece.rest.map(polyp => renumbered(@polyps, polyp, piece))
  root = @polyps[piece.root]
  prove every species: Species {
    colonies_among(left, species)
      == colonies_among(@polyps, species) - Int(root.is_foot_of(species))
  } by {
    only_the_root_is_a_foot(@polyps, left, piece, species)
  }

  prove every i in 1..left.size { left[i - 1].birth_month <= left[i].birth_month } by {
    elder_is_no_younger(@polyps, piece.rest[i - 1], piece.rest[i])
  }

  proof colonies_add_up(@polyps)
  proof colonies_add_up(left)
  @cut_away = CutTotals {
    polyps: @cut_away.polyps + piece.size(),
    price: @cut_away.price + @polyps.sum(polyp => polyp.price()) - left.sum(polyp => polyp.price()),
    fans: @cut_away.fans + Int(root.is_foot_of(:fan)),
    whips: @cut_away.whips + Int(root.is_foot_of(:whip)),
    thickets: @cut_away.thickets + Int(root.is_foot_of(:thicket)),
  }

  @polyps = left
}

// A cut takes one colony if it's made at a foot, and otherwise none.
proof fn only_the_root_is_a_foot(before: [Polyp], after: [Polyp], piece: Piece, species: Species) {
  require piece.is_of(before) and after.size == piece.rest.size
  require every i, now in after {
    now.is_foot_of(species) == before[piece.rest[i]].is_foot_of(species)
  }

  claim colonies_among(after, species)
    == colonies_among(before, species) - Int(before[piece.root].is_foot_of(species))

  all = range_list(0, before.size)
  prove colonies_among(after, species) == piece.rest.count(i => before[i].is_foot_of(species))
  prove piece.rest.count(i => before[i].is_foot_of(species))
    == all.count(i => not piece.takes[i] and before[i].is_foot_of(species))
  count_differs_at(
    all,
    piece.root,
    i => not piece.takes[i] and before[i].is_foot_of(species),
    i => before[i].is_foot_of(species),
  )
}

proof fn elder_is_no_younger(polyps: [Polyp], elder: Int, later: Int) {
  require 0 <= elder <= later < polyps.size
  require every i in 1..polyps.size { polyps[i - 1].birth_month <= polyps[i].birth_month }
  claim polyps[elder].birth_month <= polyps[later].birth_month
  decreases later

  if elder < later { elder_is_no_younger(polyps, elder, later - 1) }
}

// A piece never has a polyp of another colony, and has all of its own just when it starts at the
// foot.
pub proof fn piece_is_of_one_colony(coral: Coral, root: Int, polyp: Int) {
  require 0 <= root < coral.polyps.size and 0 <= polyp < coral.polyps.size

  spec polyps = coral.polyps
  claim if grew_from(polyps, polyp, root) { polyps[polyp].foot == polyps[root].foot }
  claim grew_from(polyps, polyp, polyps[polyp].foot)
  claim grew_from(polyps, polyps[root].foot, root) == (polyps[root].parent is none)

  decreases polyp

  if polyps[polyp].parent is some(parent) { piece_is_of_one_colony(coral, root, parent) }
}

proof fn colonies_add_up(polyps: [Polyp]) {
  claim polyps.count(polyp => polyp.parent is none)
    == colonies_among(polyps, :fan)
      + colonies_among(polyps, :whip)
      + colonies_among(polyps, :thicket)
}

// Whether `after` has just the polyps of `before` that are at the places in `rest`, each in the
// same spot, with the same parent, on the same branch of the same colony, which has the same name.
pub spec fn is_rest_of(before: [Polyp], after: [Polyp], rest: [Int]) -> Bool {
  after.size == rest.size and every i, now in after {
    was = before[rest[i]]
    now.spot == was.spot
      and now.species == was.species
      and now.depth == was.depth
      and now.birth_month == was.birth_month
      and (now.parent is none) == (was.parent is none)
      and (now.parent is not some(parent) or was.parent == rest[parent])
      and rest[now.foot] == was.foot
      and rest[now.branch] == was.branch
      and (now.parent is not none or number_of(after, i) == number_of(before, rest[i]))
      and (now.branch != i or seed_of(after, i) == seed_of(before, rest[i]))
  }
}

// A number or a seed that went by the polyp's place is written down before that place changes.
fn renumbered(polyps: [Polyp], place: Size, piece: Piece) -> Polyp {
  polyp = polyps[place]
  Polyp {
    ..polyp,
    parent: polyp.parent.map(parent => piece.place_after(parent)),
    foot: piece.place_after(polyp.foot),
    branch: piece.place_after(polyp.branch),
    number: if polyp.parent is none { number_of(polyps, place) } else { none },
    seed: if polyp.branch == place { seed_of(polyps, place) } else { none },
  }
}
