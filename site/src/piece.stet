// A piece of coral: one polyp, and everything that grew from it. Polyps are known by their places
// in a list, so this also says where the others will be once the piece has gone.
import ./coral { Polyp }

pub type Piece {
  pub readonly root: Size,
  // Whether each polyp is part of the piece.
  pub readonly takes: List<Bool>,
  // The polyps that aren't, in their order.
  pub readonly rest: List<Size>,
  // Where each of those is in `rest`.
  places: List<Size>,
}
  claim @root < @takes.size == @places.size and @takes[@root] and @rest.size < @takes.size
  claim @rest == range_list(0, @takes.size).filter(polyp => not @takes[polyp])
  claim are_inverse(@takes, @rest, @places)

spec fn are_inverse(takes: [Bool], rest: [Size], places: [Size]) -> Bool {
  takes.size == places.size
    and (every place, polyp in rest {
      polyp < takes.size and not takes[polyp] and places[polyp] == place
    })
    and (every polyp, place in places {
      takes[polyp] or (place < rest.size and rest[place] == polyp)
    })
    and every later in 0..rest.size {
      every earlier in 0..later { rest[earlier] < rest[later] }
    }
}

// Whether this is a piece of these very polyps.
pub spec fn Piece.is_of(self, polyps: [Polyp]) -> Bool {
  @takes.size == polyps.size and every i, polyp in polyps {
    @takes[i] == (i == @root or (polyp.parent is some(parent) and parent < i and @takes[parent]))
  }
}

pub spec fn grew_from(polyps: [Polyp], polyp: Int, root: Int) -> Bool {
  require 0 <= polyp < polyps.size
  decreases polyp

  polyp == root
    or (polyps[polyp].parent is some(parent) and parent < polyp and grew_from(polyps, parent, root))
}

pub proof fn takes_what_grew(piece: Piece, polyps: [Polyp], polyp: Int) {
  require piece.is_of(polyps) and 0 <= polyp < polyps.size
  claim piece.takes[polyp] == grew_from(polyps, polyp, piece.root)
  decreases polyp

  if polyps[polyp].parent is some(parent) and parent < polyp {
    takes_what_grew(piece, polyps, parent)
  }
}

pub fn Piece.new(polyps: [Polyp], root: Size) -> Piece {
  require root < polyps.size
  claim result.root == root and result.is_of(polyps)
  claim result.rest == range_list(0, polyps.size).filter(i => not grew_from(polyps, i, root))
  claim every i, is_taken in result.takes { is_taken == grew_from(polyps, i, root) }

  var takes = List<Bool>(), rest = List<Size>(), places = List<Size>()
  for i, polyp in polyps {
    invariant takes.size == i and are_inverse(takes, rest, places)
    invariant every j, was in takes { was == grew_from(polyps, j, root) }
    invariant rest == range_list(0, i).filter(j => not grew_from(polyps, j, root))

    is_taken = i == root or (polyp.parent is some(parent) and takes[parent])
    takes.push(is_taken)
    places.push(rest.size)
    if not is_taken { rest.push(i) }
  }

  Piece { root, takes, rest, places }
}

pub fn Piece.size(self) -> Size { @takes.size - @rest.size }

// Returns the place that a polyp will have once the piece has gone.
pub fn Piece.place_after(self, polyp: Size) -> Size {
  require not @takes[polyp]

  @places[polyp]
}

// Given an amount that each polyp has, returns those of the polyps that stay.
pub fn Piece.rest_of(self, amounts: [Int]) -> List<Int> { @rest.map(polyp => amounts[polyp]) }
