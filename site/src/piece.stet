// A piece of coral: one polyp, and everything that grew from it. Polyps are known by their places
// in a list, so this also says where the others will be once the piece has gone.
import ./coral { Polyp }

pub type Piece {
  pub readonly root: Size,
  // Whether each polyp is part of the piece.
  pub readonly takes: List<Bool>,
  // The polyps that aren't, in their order.
  pub readonly rest: List<Size>,
  // Where each of those is in `rest`.
  places: List<Size>,
}

pub spec fn grew_from(polyps: [Polyp], polyp: Int, root: Int) -> Bool {
  require 0 <= polyp < polyps.size

  polyp == root
    or (polyps[polyp].parent is some(parent) and parent < polyp and grew_from(polyps, parent, root))
}

pub fn Piece.new(polyps: [Polyp], root: Size) -> Piece {
  require root < polyps.size

  var takes = List<Bool>(), rest = List<Size>(), places = List<Size>()
  for i, polyp in polyps {
    is_taken = i == root or (polyp.parent is some(parent) and takes[parent])
    takes.push(is_taken)
    places.push(rest.size)
    if not is_taken { rest.push(i) }
  }

  Piece { root, takes, rest, places }
}

pub fn Piece.size(self) -> Size { @takes.size - @rest.size }

// Returns the place that a polyp will have once the piece has gone.
pub fn Piece.place_after(self, polyp: Size) -> Size {
  require not @takes[polyp]

  @places[polyp]
}

// Given an amount that each polyp has, returns those of the polyps that stay.
pub fn Piece.rest_of(self, amounts: [Int]) -> List<Int> { @rest.map(polyp => amounts[polyp]) }
