// The shape of the coral: where every polyp is, and which one it budded from.
import json { Json }
import ./piece { Piece }
import ./space { Spot }
import ./species { Depth, Species }

// No two polyps are closer than `elbow_room`, and a bud is within `longest_link` of its parent.
pub const elbow_room = 14
pub const longest_link = 19

// A polyp can catch a flake that's no further away than this.
pub const tentacle_reach = 12.0

// A polyp is known by its place in the list. A colony is known by its `foot`, the polyp that was
// its larva, and a branch by its first polyp.
pub data Polyp {
  spot: Spot,
  species: Species,
  parent: Size?,
  foot: Size,
  branch: Size,
  depth: Depth,
  birth_month: Size,
  // Only a foot has a number, and only a branch's first polyp a seed. Older saves have neither, so
  // read them by `number_of` and `seed_of`.
  number: Size? = none,
  seed: Size? = none,
}

// A larva's own body is free, and every bud is paid for.
pub fn Polyp.price(self) -> Int {
  if @parent is none { 0 } else { @species.price_at(@depth) }
}

fn Polyp.is_foot_of(self, species: Species) -> Bool { @parent is none and @species == species }

pub fn are_apart(a: Spot, b: Spot) -> Bool { a.distance_squared(b) >= elbow_room * elbow_room }
pub fn can_link(a: Spot, b: Spot) -> Bool { a.distance_squared(b) <= longest_link * longest_link }

// These totals are all that's kept of what has been cut away. `price` is what its buds had cost.
pub data Offcuts {
  polyps: Size = 0,
  price: Size = 0,
  fans: Size = 0,
  whips: Size = 0,
  thickets: Size = 0,
}

pub fn Offcuts.colonies(self, species: Species) -> Size {
  match species {
    :fan => @fans
    :whip => @whips
    :thicket => @thickets
  }
}

pub type Coral { pub readonly polyps: List<Polyp>, pub readonly cut_away: Offcuts = Offcuts {} }
  // No polyp is ever in another's space.
  // allow(slow-guard): A full scene has some 5,000 polyps, which are only checked as it's loaded.
  claim every later in 0..@polyps.size {
    every earlier in 0..later { are_apart(@polyps[earlier].spot, @polyps[later].spot) }
  }
  // Every polyp is the foot of a colony, or is joined to an older one of the same colony.
  claim every i, polyp in @polyps {
    match polyp.parent {
      none => polyp.foot == i
      some(parent) => parent < i
        and @polyps[parent].foot == polyp.foot
        and can_link(@polyps[parent].spot, polyp.spot)
    }
  }
  claim every i, polyp in @polyps { polyp.foot <= i and polyp.branch <= i }
  // A bud is of its parent's species and one step further out, which is what sets its price.
  claim every polyp in @polyps {
    match polyp.parent {
      none => polyp.depth == 0
      some(parent) =>
        polyp.species == @polyps[parent].species and polyp.depth == @polyps[parent].depth + 1
    }
  }
  // A branch is one unbroken line, which at most one bud of each polyp carries on.
  claim every i, polyp in @polyps {
    polyp.branch == i or (polyp.parent is some(parent) and @polyps[parent].branch == polyp.branch)
  }
  // allow(slow-guard): As above, this is only checked as a scene is loaded.
  claim every i, polyp in @polyps {
    if polyp.parent is some(parent) and polyp.branch != i { ends_branch_before(@polyps, parent, i) }
  }
  // Until something is cut, that's always the first bud.
  // allow(slow-guard): As above, this is only checked as a scene is loaded.
  claim @cut_away.polyps > 0 or every i, polyp in @polyps {
    if polyp.parent is some(parent) and polyp.branch == i {
      not ends_branch_before(@polyps, parent, i)
    }
  }
  // A colony's foot was a larva, and no branch runs from one colony to another.
  claim every polyp in @polyps {
    @polyps[polyp.foot].parent is none and @polyps[polyp.branch].foot == polyp.foot
  }
  // Polyps are listed in the order that they were born.
  claim every i in 1..@polyps.size { @polyps[i - 1].birth_month <= @polyps[i].birth_month }
  // No two colonies have the same name, and none has a name that's still to be given.
  // allow(slow-guard): As above, this is only checked as a scene is loaded.
  claim every i, polyp in @polyps {
    if polyp.parent is none {
      settled = colonies_among(@polyps, polyp.species) + @cut_away.colonies(polyp.species)
      1 <= number_of(@polyps, i) <= settled and every elder in 0..i {
        not @polyps[elder].is_foot_of(polyp.species)
          or number_of(@polyps, elder) < number_of(@polyps, i)
      }
    }
  }
  // Unless it's cut away, a polyp never ends, moves or changes.
  claim every method except [cut] {
    @polyps.size >= old @polyps.size
      and @polyps[..old @polyps.size] == old @polyps
      and @cut_away == old @cut_away
  }

// Whether no polyp that's older than `bud` carries on the branch from `parent`.
spec fn ends_branch_before(polyps: [Polyp], parent: Size, bud: Size) -> Bool {
  require parent < bud <= polyps.size

  every elder in parent + 1..bud {
    polyps[elder].parent != parent or polyps[elder].branch != polyps[parent].branch
  }
}

pub Coral is Json

pub fn Coral.new() -> Coral { Coral { polyps: [] } }

pub fn Coral.has_room_at(self, spot: Spot) -> Bool {
  @polyps.all(polyp => are_apart(polyp.spot, spot))
}

pub spec fn Coral.is_born_by(self, month: Size) -> Bool {
  every polyp in @polyps { polyp.birth_month <= month }
}

pub fn Coral.colony_count(self) -> Size { @polyps.count(polyp => polyp.parent is none) }

fn colonies_among(polyps: [Polyp], species: Species) -> Size {
  polyps.count(polyp => polyp.is_foot_of(species))
}

pub fn Coral.larvae_settled(self, species: Species) -> Int {
  colonies_among(@polyps, species) + @cut_away.colonies(species)
}

// Colonies of one species are numbered from 1, in the order that they settled.
pub fn number_of(polyps: [Polyp], foot: Size) -> Size {
  require foot < polyps.size

  polyps[foot].number else (1 + colonies_among(polyps[..foot], polyps[foot].species))
}

// A branch's seed sets its quirks, such as how it sways. It's the place that it had when it began.
pub fn seed_of(polyps: [Polyp], branch: Size) -> Size { polyps[branch].seed else branch }

pub fn Coral.settle(edit self, species: Species, spot: Spot, month: Size) {
  proved require @has_room_at(spot)
  proved require @is_born_by(month)

  foot = @polyps.size
  @polyps.push(Polyp {
    spot,
    species,
    parent: none,
    foot,
    branch: foot,
    depth: 0,
    birth_month: month,
    number: @larvae_settled(species) + 1,
    seed: foot,
  })
}

// A bud carries on its parent's branch if that ended there, and otherwise starts a new branch.
pub fn Coral.bud(edit self, parent: Size, spot: Spot, month: Size) {
  proved require parent < @polyps.size and Depth.of(@polyps[parent].depth + 1) is not none
  proved require @has_room_at(spot) and can_link(@polyps[parent].spot, spot)
  proved require @is_born_by(month)

  mother = @polyps[parent]
  is_fork = @polyps.any(polyp => polyp.parent == parent and polyp.branch == mother.branch)
  branch = if is_fork { @polyps.size } else { mother.branch }
  bud = Polyp {
    ..mother,
    spot,
    parent,
    branch,
    depth: mother.depth + 1,
    birth_month: month,
    number: none,
    seed: if is_fork { branch } else { none },
  }

  @polyps.push(bud)
}

// Takes a piece away. The other polyps close up in the list, and are otherwise as they were.
pub fn Coral.cut(edit self, piece: Piece) {
  left = piece.rest.map(polyp => renumbered(@polyps, polyp, piece))
  root = @polyps[piece.root]
  @cut_away = Offcuts {
    polyps: @cut_away.polyps + piece.size(),
    price: @cut_away.price + @polyps.sum(polyp => polyp.price()) - left.sum(polyp => polyp.price()),
    fans: @cut_away.fans + Int(root.is_foot_of(:fan)),
    whips: @cut_away.whips + Int(root.is_foot_of(:whip)),
    thickets: @cut_away.thickets + Int(root.is_foot_of(:thicket)),
  }

  @polyps = left
}

// A number or a seed that went by the polyp's place is written down before that place changes.
fn renumbered(polyps: [Polyp], place: Size, piece: Piece) -> Polyp {
  polyp = polyps[place]
  Polyp {
    ..polyp,
    parent: polyp.parent.map(parent => piece.place_after(parent)),
    foot: piece.place_after(polyp.foot),
    branch: piece.place_after(polyp.branch),
    number: if polyp.parent is none { number_of(polyps, place) } else { none },
    seed: if polyp.branch == place { seed_of(polyps, place) } else { none },
  }
}
