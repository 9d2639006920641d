// Shows how many newcomers there are, at the start of a count and after each decision.
part of decision_rules

pub proof fn members_are_counted(statuses: List<Status>, sitting: Set<Candidate>) {
  require every member in sitting { member < statuses.size and statuses[member] == :continuing }

  claim newcomers(statuses, :continuing, sitting).size + sitting.size
    == statuses.count(status => status == :continuing)

  first_members_are_counted(statuses, sitting, statuses.size)
}

proof fn first_members_are_counted(statuses: List<Status>, sitting: Set<Candidate>, end: Int) {
  require 0 <= end <= statuses.size
  require every member in sitting { member < statuses.size and statuses[member] == :continuing }

  claim newcomers(statuses[..end], :continuing, sitting).size
      + sitting.keys().count(member => member < end)
    == statuses[..end].count(status => status == :continuing)

  if end > 0 {
    first_members_are_counted(statuses, sitting, end - 1)
    spec last = Candidate(end - 1)
    prove sitting.keys().count_of(last) == Int(sitting.has(last))
    prove sitting.keys().count(member => member < end)
      == sitting.keys().count(member => member < end - 1) + sitting.keys().count_of(last)
  }
}

pub proof fn one_changes(
  statuses: [Status],
  candidate: Candidate,
  status: Status,
  sitting: Set<Candidate>,
) {
  require candidate < statuses.size

  claim every wanted: Status {
    newcomers(statuses.with_item_at(candidate, status), wanted, sitting).size
      == newcomers(statuses, wanted, sitting).size
        + if sitting.has(candidate) {
          0
        } else {
          Int(status == wanted) - Int(statuses[candidate] == wanted)
        }
  }

  if candidate < statuses.size - 1 {
    one_changes(statuses[..statuses.size - 1], candidate, status, sitting)
  }
}

pub proof fn member_is_no_newcomer(statuses: [Status], member: Candidate, sitting: Set<Candidate>) {
  claim if sitting.has(member) and statuses.get(member) == :continuing {
    newcomers(statuses, :continuing, sitting).size < statuses.count(status => status == :continuing)
  }
}

pub proof fn leaders_are_newcomers(statuses: [Status], votes: [Int], sitting: Set<Candidate>) {
  spec continuing = listed(statuses, :continuing)
  spec leaders = sharing_extreme(continuing, :most, votes)

  claim if every leader in leaders { not sitting.has(leader) } {
    leaders.size <= newcomers(statuses, :continuing, sitting).size
  }

  counts_overlap(
    continuing,
    candidate => is_extreme(candidate, continuing, :most, votes),
    candidate => sitting.has(candidate),
  )
}

pub proof fn newcomer_is_listed(statuses: [Status], candidate: Candidate, sitting: Set<Candidate>) {
  require statuses.get(candidate) == :continuing, not sitting.has(candidate)

  claim newcomers(statuses, :continuing, sitting).has(candidate)

  if candidate < statuses.size - 1 {
    newcomer_is_listed(statuses[..statuses.size - 1], candidate, sitting)
  }
}

pub proof fn group_is_in_order(statuses: [Status], sitting: Set<Candidate>, round: Round) {
  spec group = without_votes(statuses, sitting, round)

  claim every at in 0..group.size {
    every earlier in 0..at { group[earlier] < group[at] }
  }

  if statuses.size > 0 {
    group_is_in_order(statuses[..statuses.size - 1], sitting, round)
  }
}
