// Reads the members who keep their seats in a recount.
import ./candidate_list { BadList }
import ./election { Election }
import ./marks { Candidate }

// Takes their numbers, as in "2,3".
pub fn parse(text: Str, election: Election) -> Set<Candidate> {
  claim if succeeds {
    result.size < election.seats and every member in result {
      member < election.names.size and not election.withdrawn.has(member)
    }
  }

  members = Set.of(candidate_list.parse(text, election.names.size))
  for member in members {
    if election.withdrawn.has(member) {
      fail BadList { message: "candidate {member + 1} has withdrawn, and can't keep a seat" }
    }
  }

  if members.size >= election.seats {
    seats = election.seats.with_noun("seat")
    fail BadList { message: "these members leave no vacancy, since the file has {seats}" }
  }

  members
}
