// What each branch amounts to. A branch is known by its first polyp.
import ./coral { Coral }

// Adds up an amount that each polyp has. The result has each branch's total at its first polyp.
pub fn totals_by_branch(coral: Coral, amounts: [Int]) -> List<Int> {
  require amounts.size == coral.polyps.size
  claim result.size == amounts.size
  claim every branch, total in result { total == total_of(coral, amounts, branch, amounts.size) }

  var totals = List.filled(amounts.size, 0)
  for i, polyp in coral.polyps {
    invariant every branch, total in totals { total == total_of(coral, amounts, branch, i) }

    totals[polyp.branch] += amounts[i]
  }

  totals
}

pub fn lengths_by_branch(coral: Coral) -> List<Int> {
  claim result.size == coral.polyps.size
  claim every branch, length in result { length == length_of(coral, branch) }

  totals_by_branch(coral, List.filled(coral.polyps.size, 1))
}

pub spec fn length_of(coral: Coral, branch: Int) -> Int {
  coral.polyps.count(polyp => polyp.branch == branch)
}

// The total over those of the first `count` polyps that are on the branch.
pub spec fn total_of(coral: Coral, amounts: [Int], branch: Int, count: Int) -> Int {
  range_list(0, count).sum(i => if coral.polyps[i].branch == branch { amounts[i] } else { 0 })
}
