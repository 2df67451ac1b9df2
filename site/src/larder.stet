// The food that each polyp has saved, in crumbs.
import json { Json }
import ./coral { Coral, Polyp }
import ./cut_rules { heirs_of, passed_on_by, passes_on_savings, saved_by, share_of }
import ./piece { Piece, grew_from, takes_what_grew }

// Each month a polyp passes on this part of its lead over a neighbor, and lives on this part of its
// savings.
const sharing_divisor = 10
const upkeep_divisor = 40

// A cut piece's savings are passed on no further than this many millimeters from its root.
pub const bequest_reach = 50

pub type Larder {
  pub readonly savings: List<Int> = [],
  pub readonly received: Int = 0,
  pub readonly spent_on_buds: Int = 0,
  pub readonly spent_on_living: Int = 0,
  // What cut pieces had saved, and didn't pass on.
  pub readonly cut_away: Int = 0,
}
  // No polyp is ever in debt, and no crumb appears from nowhere or goes missing.
  claim every saved in @savings { saved >= 0 }
  claim @spent_on_living >= 0 and @cut_away >= 0
  claim @received == @savings.sum() + @spent_on_buds + @spent_on_living + @cut_away

pub Larder is Json

pub fn Larder.new() -> Larder { Larder {} }

pub fn Larder.add_larva(edit self, yolk: Size) {
  @savings.push(yolk)
  @received += yolk
}

pub fn Larder.feed(edit self, polyp: Size, crumbs: Size) {
  proved require polyp < @savings.size

  @savings[polyp] += crumbs
  @received += crumbs
}

// The parent pays the whole price, and the bud starts with nothing.
pub fn Larder.add_bud(edit self, parent: Size, price: Int) {
  proved require parent < @savings.size and price <= @savings[parent]

  @savings[parent] -= price
  @spent_on_buds += price
  @savings.push(0)
}

// What a piece has saved, how many polyps a cut would split that among, and what each would get.
pub data Bequest { saved: Int, heirs: Size, share: Int }

pub fn Bequest.passed_on(self) -> Int { @heirs * @share }

// Food only moves along connected branches, so another colony gets none, however near it is.
fn is_heir(polyp: Polyp, root: Polyp) -> Bool {
  polyp.foot == root.foot
    and polyp.spot.distance_squared(root.spot) <= bequest_reach * bequest_reach
}

pub fn Larder.bequest_of(self, coral: Coral, piece: Piece) -> Bequest {
  proved require piece.is_of(coral.polyps) and @savings.size == coral.polyps.size
  claim result.saved == saved_by(coral.polyps, @savings, piece.root)
  claim result.share == share_of(coral.polyps, @savings, piece.root)
  claim result.passed_on() == passed_on_by(coral.polyps, @savings, piece.root)
  claim result.share >= 0 and result.passed_on() <= result.saved

  saved = @savings.sum() - piece.rest_of(@savings).sum()
  heirs = piece.rest.count(polyp => is_heir(coral.polyps[polyp], coral.polyps[piece.root]))
  spec all = range_list(0, @savings.size)
  prove every i in 0..@savings.size {
    piece.takes[i] == grew_from(coral.polyps, i, piece.root)
  } by {
    takes_what_grew(piece, coral.polyps, i)
  }

  prove piece.rest == all.filter(i => not grew_from(coral.polyps, i, piece.root))
  prove heirs == heirs_of(coral.polyps, piece.root)
  prove @savings.sum() == all.sum(i => @savings[i])
  proof filter_sum(all, i => grew_from(coral.polyps, i, piece.root), i => @savings[i])
  prove saved == saved_by(coral.polyps, @savings, piece.root)
  proof sum_le(all.filter(i => grew_from(coral.polyps, i, piece.root)), _ => 0, i => @savings[i])
  prove saved >= 0
  Bequest { saved, heirs, share: if heirs == 0 { 0 } else { saved / heirs } }
}

// `coral` still has the piece.
pub fn Larder.cut(edit self, coral: Coral, piece: Piece) {
  proved require piece.is_of(coral.polyps) and @savings.size == coral.polyps.size
  claim passes_on_savings(old self, self, coral.polyps, piece.root)

  (bequest, root) = (@bequest_of(coral, piece), coral.polyps[piece.root])
  @savings = piece.rest.map(
    polyp => @savings[polyp] + if is_heir(coral.polyps[polyp], root) { bequest.share } else { 0 }
  )
  @cut_away += bequest.saved - bequest.passed_on()

  // The accounts still balance, since the heirs gain just what the bequest passes on.
  proof {
    had = old @savings
    shares_add_up(coral.polyps, had, root, piece.rest, bequest.share)
    prove bequest.heirs == piece.rest.count(polyp => is_heir(coral.polyps[polyp], root))
    prove @savings.sum() == piece.rest.sum(polyp => had[polyp]) + bequest.passed_on()
  }
}

proof fn shares_add_up(polyps: [Polyp], had: [Int], root: Polyp, rest: [Size], share: Int) {
  require every polyp in rest { polyp < had.size == polyps.size }
  claim rest.map(polyp => had[polyp] + if is_heir(polyps[polyp], root) { share } else { 0 }).sum()
    == rest.sum(polyp => had[polyp]) + rest.count(polyp => is_heir(polyps[polyp], root)) * share

  if rest.size > 0 {
    shares_add_up(polyps, had, root, rest[..rest.size - 1], share)
  }
}

pub fn Larder.pay_upkeep(edit self) {
  claim @savings.size == old @savings.size
  claim @received == old @received and @spent_on_buds == old @spent_on_buds
  claim every i, saved in @savings { saved <= (old @savings)[i] }
  claim @savings == after_upkeep(old @savings)

  for i in 0..@savings.size {
    upkeep = @savings[i] / upkeep_divisor
    @savings[i] -= upkeep
    @spent_on_living += upkeep
  }
}

pub spec fn after_upkeep(savings: [Int]) -> [Int] {
  savings.map(saved => saved - saved / upkeep_divisor)
}

// Moves some food along every link between a bud and its parent, toward whichever has less.
pub fn Larder.share(edit self, coral: Coral) {
  proved require @savings.size == coral.polyps.size
  claim identical(self, Larder { ..old self, savings: @savings })

  // No food ever crosses from one colony to another, however closely they grow.
  claim colonies_hold_the_same(old @savings, @savings, coral)

  // Nor does any move within a colony, except over one link at a time.
  claim @savings == after_sharing(old @savings, coral, coral.polyps.size)

  for bud in 0..coral.polyps.size {
    // The links of the polyps that are older than this one have had their turn.
    invariant @savings == after_sharing(old @savings, coral, bud)

    @share_with_parent(coral, bud)
  }
}

// The savings once each of the first `count` polyps in turn has shared with its parent.
pub spec fn after_sharing(savings: [Int], coral: Coral, count: Int) -> [Int] {
  require 0 <= count <= savings.size == coral.polyps.size
  claim result.size == savings.size

  if count == 0 { return savings }
  after_link(after_sharing(savings, coral, count - 1), coral, count - 1)
}

// The richer end of the link gives the poorer one a part of its lead, rounded down.
spec fn after_link(savings: [Int], coral: Coral, bud: Int) -> [Int] {
  require 0 <= bud < savings.size == coral.polyps.size

  parent = coral.polyps[bud].parent else return savings
  (richer, poorer) = if savings[bud] > savings[parent] { (bud, parent) } else { (parent, bud) }
  gift = (savings[richer] - savings[poorer]) / sharing_divisor
  savings.with_item_at(richer, savings[richer] - gift).with_item_at(poorer, savings[poorer] + gift)
}

fn Larder.share_with_parent(edit self, coral: Coral, bud: Size) {
  proved require bud < @savings.size == coral.polyps.size
  claim identical(self, Larder { ..old self, savings: @savings })
  claim colonies_hold_the_same(old @savings, @savings, coral)

  claim @savings == after_link(old @savings, coral, bud)

  // Sharing never leaves the giver with less than the one that it gave to.
  claim if coral.polyps[bud].parent is some(parent) {
    (@savings[bud] < @savings[parent]) == (old @savings[bud] < old @savings[parent])
  }

  parent = coral.polyps[bud].parent else return
  gift = (@savings[bud] - @savings[parent]) / sharing_divisor
  spec before = @savings
  @savings[bud] -= gift
  spec midway = @savings
  @savings[parent] += gift
  prove every foot: Int {
    held_by(@savings, coral, foot) == held_by(before, coral, foot)
  } by {
    change_one(before, midway, coral, bud, foot)
    change_one(midway, @savings, coral, parent, foot)
  }
}

spec fn colonies_hold_the_same(before: [Int], after: [Int], coral: Coral) -> Bool {
  before.size == after.size
    and every foot: Int { held_by(before, coral, foot) == held_by(after, coral, foot) }
}

// The savings of the whole colony whose foot is given.
spec fn held_by(savings: [Int], coral: Coral, foot: Int) -> Int {
  range_list(0, savings.size).sum(i => part_of(savings, coral, foot, i))
}

spec fn part_of(savings: [Int], coral: Coral, foot: Int, polyp: Int) -> Int {
  if coral.polyps[polyp].foot == foot { savings[polyp] } else { 0 }
}

// A change to one polyp's savings changes its own colony's by as much, and no other's.
proof fn change_one(before: [Int], after: [Int], coral: Coral, polyp: Int, foot: Int) {
  require 0 <= polyp < before.size and before.size == after.size == coral.polyps.size
  require every i, saved in after { i == polyp or saved == before[i] }
  claim held_by(after, coral, foot) - part_of(after, coral, foot, polyp)
    == held_by(before, coral, foot) - part_of(before, coral, foot, polyp)
}
