// Which suspects the sheet and the picture list, when there's a limit on how many.
import ./findings { Findings }
import ./suspects { Group }

pub type Limit = Int where 1 <= it <= 1000

// `left_out` counts measurements, and not groups.
pub data Shortlist { groups: List<Group>, left_out: Size }

// A group is never split, since nothing says which of its measurements is the bad one.
pub fn of(findings: Findings, limit: Limit?) -> Shortlist {
  // The first groups are listed, each whole and in its own place, which gives it its badge.
  claim result.groups.size <= findings.suspects.size
    and result.groups == findings.suspects[..result.groups.size]
  claim count(result.groups) + result.left_out == findings.suspect_count()
  claim if limit is some(most) { count(result.groups) <= most }

  // Nothing is left out unless the next group would go over the limit.
  claim if result.groups.size < findings.suspects.size {
    limit is some(most) and count(result.groups) + findings.suspects[result.groups.size].size > most
  }

  var groups = List<Group>(), listed = 0
  for group in findings.suspects {
    if limit is some(most) and listed + group.size > most { break }
    groups.push(group)
    listed += group.size
  }

  Shortlist { groups, left_out: findings.suspect_count() - listed }
}

spec fn count(groups: [Group]) -> Int { groups.sum(group => group.size) }
