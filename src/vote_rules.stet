// Where a round may put votes, under either method. These rules are only for claims, and never run.
import ./count { Status }
import ./marks { Candidate }

pub spec fn status_of(statuses: [Status], candidate: Int) -> Status {
  statuses.get(candidate) else :withdrawn
}

pub spec fn first_continuing(ranking: [Candidate], statuses: [Status]) -> Candidate? {
  ranking.first_where(candidate => status_of(statuses, candidate) == :continuing)
}
