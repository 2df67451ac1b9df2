// The shape of the coral: where every polyp is, and which one it budded from.
import json { Json }
import ./space { Spot }
import ./species { Depth, Species }

// No two polyps are closer than `elbow_room`, and a bud is within `longest_link` of its parent.
pub const elbow_room = 14
pub const longest_link = 19

// A polyp can catch a flake that's no further away than this.
pub const tentacle_reach = 12.0

// A polyp is known by its place in the list. A colony is known by its `foot`, the polyp that was
// its larva, and a branch by its first polyp.
pub data Polyp {
  spot: Spot,
  species: Species,
  parent: Size?,
  foot: Size,
  branch: Size,
  depth: Depth,
  birth_month: Size,
  // Only a foot has a number, and only a branch's first polyp a seed. Older saves have neither, so
  // read them by `number_of` and `seed_of`.
  number: Size? = none,
  seed: Size? = none,
}

// A larva's own body is free, and every bud is paid for.
pub fn Polyp.price(self) -> Int {
  if @parent is none { 0 } else { @species.price_at(@depth) }
}

fn Polyp.is_foot_of(self, species: Species) -> Bool { @parent is none and @species == species }

pub fn are_apart(a: Spot, b: Spot) -> Bool { a.distance_squared(b) >= elbow_room * elbow_room }
pub fn can_link(a: Spot, b: Spot) -> Bool { a.distance_squared(b) <= longest_link * longest_link }

pub type Coral { pub readonly polyps: List<Polyp> }
  // No polyp is ever in another's space.
  // allow(slow-guard): A full scene has some 5,000 polyps, which are only checked as it's loaded.
  claim every later in 0..@polyps.size {
    every earlier in 0..later { are_apart(@polyps[earlier].spot, @polyps[later].spot) }
  }
  // Every polyp is the foot of a colony, or is joined to an older one of the same colony.
  claim every i, polyp in @polyps {
    match polyp.parent {
      none => polyp.foot == i
      some(parent) => parent < i
        and @polyps[parent].foot == polyp.foot
        and can_link(@polyps[parent].spot, polyp.spot)
    }
  }
  claim every i, polyp in @polyps { polyp.foot <= i and polyp.branch <= i }
  // A bud is of its parent's species and one step further out, which is what sets its price.
  claim every polyp in @polyps {
    match polyp.parent {
      none => polyp.depth == 0
      some(parent) =>
        polyp.species == @polyps[parent].species and polyp.depth == @polyps[parent].depth + 1
    }
  }
  // A branch is a polyp and its line of first buds.
  // allow(slow-guard): As above, this is only checked as a scene is loaded.
  claim every i, polyp in @polyps {
    if polyp.parent is some(parent) and is_first_bud(@polyps, parent, i) {
      polyp.branch == @polyps[parent].branch
    } else {
      polyp.branch == i
    }
  }
  // A colony's foot was a larva, and no branch runs from one colony to another.
  claim every polyp in @polyps {
    @polyps[polyp.foot].parent is none and @polyps[polyp.branch].foot == polyp.foot
  }
  // Polyps are listed in the order that they were born.
  claim every i in 1..@polyps.size { @polyps[i - 1].birth_month <= @polyps[i].birth_month }
  // No two colonies have the same name, and none has a name that's still to be given.
  // allow(slow-guard): As above, this is only checked as a scene is loaded.
  claim every i, polyp in @polyps {
    if polyp.parent is none {
      1 <= number_of(@polyps, i) <= colonies_among(@polyps, polyp.species) and every elder in 0..i {
        not @polyps[elder].is_foot_of(polyp.species)
          or number_of(@polyps, elder) < number_of(@polyps, i)
      }
    }
  }
  // A polyp never dies, moves or changes.
  claim every method {
    @polyps.size >= old @polyps.size and @polyps[..old @polyps.size] == old @polyps
  }

spec fn is_first_bud(polyps: [Polyp], parent: Size, bud: Size) -> Bool {
  require parent < bud < polyps.size

  every elder in parent + 1..bud { polyps[elder].parent != parent }
}

pub Coral is Json

pub fn Coral.new() -> Coral { Coral { polyps: [] } }

pub fn Coral.has_room_at(self, spot: Spot) -> Bool {
  @polyps.all(polyp => are_apart(polyp.spot, spot))
}

pub spec fn Coral.is_born_by(self, month: Size) -> Bool {
  every polyp in @polyps { polyp.birth_month <= month }
}

pub fn Coral.colony_count(self) -> Size { @polyps.count(polyp => polyp.parent is none) }

fn colonies_among(polyps: [Polyp], species: Species) -> Size {
  polyps.count(polyp => polyp.is_foot_of(species))
}

pub fn Coral.larvae_settled(self, species: Species) -> Int { colonies_among(@polyps, species) }

// Colonies of one species are numbered from 1, in the order that they settled.
pub fn number_of(polyps: [Polyp], foot: Size) -> Size {
  require foot < polyps.size

  polyps[foot].number else (1 + colonies_among(polyps[..foot], polyps[foot].species))
}

// A branch's seed sets its quirks, such as how it sways. It's the place that it had when it began.
pub fn seed_of(polyps: [Polyp], branch: Size) -> Size { polyps[branch].seed else branch }

pub fn Coral.settle(edit self, species: Species, spot: Spot, month: Size) {
  proved require @has_room_at(spot)
  proved require @is_born_by(month)

  foot = @polyps.size
  @polyps.push(Polyp {
    spot,
    species,
    parent: none,
    foot,
    branch: foot,
    depth: 0,
    birth_month: month,
    number: @larvae_settled(species) + 1,
    seed: foot,
  })
}

// A polyp's first bud carries on its branch, and each later one starts a new branch.
pub fn Coral.bud(edit self, parent: Size, spot: Spot, month: Size) {
  proved require parent < @polyps.size and Depth.of(@polyps[parent].depth + 1) is not none
  proved require @has_room_at(spot) and can_link(@polyps[parent].spot, spot)
  proved require @is_born_by(month)

  mother = @polyps[parent]
  is_fork = @polyps.any(polyp => polyp.parent == parent)
  branch = if is_fork { @polyps.size } else { mother.branch }
  bud = Polyp {
    ..mother,
    spot,
    parent,
    branch,
    depth: mother.depth + 1,
    birth_month: month,
    number: none,
    seed: if is_fork { branch } else { none },
  }

  @polyps.push(bud)
}
