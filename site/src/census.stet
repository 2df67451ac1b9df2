// The figures that the page shows about each colony and branch.
import ./branches { lengths_by_branch, totals_by_branch }
import ./coral { number_of }
import ./cut_rules { passed_on_by }
import ./piece { Piece }
import ./reef { Reef }
import ./space { Spot }
import ./species { Species, crumbs_a_flake }

pub data Colony {
  foot: Size,
  spot: Spot,
  species: Species,
  number: Size,
  age_in_years: Int,
  polyps: Int = 0,
  branches: Int = 0,
  // In millimeters, from its foot to its highest polyp.
  height: Int = 0,
  recent_crumbs: Int = 0,
  // The brittle stars that have chosen one of its branches.
  stars: Int = 0,
}

pub fn Colony.name(self) -> Text { name_of(@species, @number) }

fn name_of(species: Species, number: Size) -> Text { "{species.title} {number}" }

pub fn colonies_of(reef: Reef) -> List<Colony> {
  var colonies = List<Colony>()
  for i, polyp in reef.coral.polyps {
    if polyp.parent is none {
      colonies.push(Colony {
        foot: i,
        spot: polyp.spot,
        species: polyp.species,
        number: number_of(reef.coral.polyps, i),
        age_in_years: (reef.month() - polyp.birth_month) / 12,
        stars: reef.stars.count(
          star => star.home is some(home) and reef.coral.polyps[home.branch].foot == i
        ),
      })
    }

    at = colonies.find_where(colony => colony.foot == polyp.foot)
      else panic("a polyp has no colony")
    edit colony = colonies[at]
    colony.polyps += 1
    colony.recent_crumbs += reef.recent_catch[i]
    if polyp.branch == i { colony.branches += 1 }
    colony.height = max(colony.height, colony.spot.y - polyp.spot.y)
  }

  colonies
}

pub data Branch { foot: Size, polyps: Int, recent_flakes: F64, is_a_home: Bool }

// These are the same figures that a brittle star goes by.
pub fn branch_of(reef: Reef, branch: Size) -> Branch {
  Branch {
    foot: reef.coral.polyps[branch].foot,
    polyps: lengths_by_branch(reef.coral)[branch],
    recent_flakes: F64(totals_by_branch(reef.coral, reef.recent_catch)[branch])
      / F64(crumbs_a_flake),
    is_a_home: reef.stars.any(star => star.lives_on(branch)),
  }
}

pub data Cutting {
  root: Size,
  colony: Text,
  polyps: Int,
  is_whole_colony: Bool,
  crumbs_passed_on: Int,
  homes_lost: Int,
}

// What cutting the piece would do.
pub fn cutting_of(reef: Reef, piece: Piece) -> Cutting {
  proved require piece.is_of(reef.coral.polyps)
  claim result.crumbs_passed_on == passed_on_by(reef.coral.polyps, reef.larder.savings, result.root)

  polyp = reef.coral.polyps[piece.root]
  Cutting {
    root: piece.root,
    colony: name_of(polyp.species, number_of(reef.coral.polyps, polyp.foot)),
    polyps: piece.size(),
    is_whole_colony: polyp.parent is none,
    crumbs_passed_on: reef.larder.bequest_of(reef.coral, piece).passed_on(),
    homes_lost: reef.stars.count(star => star.loses_home(reef.coral, piece)),
  }
}
