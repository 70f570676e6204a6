// Which suspects the sheet and the picture list, when there's a limit on how many.
import ./findings { Findings, are_alike, examine }
import ./survey { Survey }
import ./suspects { Group }
import ./tolerance { Tolerance }

pub type Limit = Int where 1 <= it <= 1000

// `left_out` counts measurements, and not groups.
pub data Shortlist { groups: List<Group>, left_out: Size }

// A group is never split, since nothing says which of its measurements is the bad one.
pub fn of(findings: Findings, limit: Limit?) -> Shortlist {
  // The first groups are listed, each whole and in its own place, which gives it its badge.
  claim result.groups.size <= findings.suspects.size
    and result.groups == findings.suspects[..result.groups.size]
  claim count(result.groups) + result.left_out
    == count(findings.suspects)
    == findings.suspect_count()
  claim if limit is some(most) { count(result.groups) <= most }

  // Nothing is left out unless the next group would go over the limit.
  claim if result.groups.size < findings.suspects.size {
    limit is some(most) and count(result.groups) + findings.suspects[result.groups.size].size > most
  }

  var groups = List<Group>(), listed = 0
  for group in findings.suspects {
    if limit is some(most) and listed + group.size > most { break }
    groups.push(group)
    listed += group.size
  }

  Shortlist { groups, left_out: findings.suspect_count() - listed }
}

// A crew is never sent to level a run again without every other that could as well be the bad one.
pub proof fn alike_suspects_are_listed_together(
  survey: Survey,
  tolerance: Tolerance,
  limit: Limit?,
) {
  claim if examine(survey, tolerance) returns found and of(found, limit) returns listed {
    every group in listed.groups {
      every run in group {
        every other in 0..survey.runs.size {
          if are_alike(run, other, found.closures) { group.has(other) }
        }
      }
    }
  }
}

spec fn count(groups: [Group]) -> Int { groups.sum(group => group.size) }
