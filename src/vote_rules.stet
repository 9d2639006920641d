// Where a round may put votes, under either method. These rules are only for claims, and never run.
import ./ballots { Bundle }
import ./count { Status }
import ./marks { Candidate }
import ./round { Round }

pub spec fn status_of(statuses: [Status], candidate: Int) -> Status {
  statuses.get(candidate) else :withdrawn
}

pub spec fn first_continuing(ranking: [Candidate], statuses: [Status]) -> Candidate? {
  ranking.first_where(candidate => status_of(statuses, candidate) == :continuing)
}

// Returns the voter's favorite among those who are continuing or elected.
pub spec fn favorite(ranking: [Candidate], statuses: [Status]) -> Candidate? {
  ranking.first_where(candidate => status_of(statuses, candidate) is :continuing | :elected)
}

pub spec fn ballots_reaching(holder: Candidate?, bundles: [Bundle], statuses: [Status]) -> Int {
  bundles.sum(bundle => if first_continuing(bundle.ranking, statuses) == holder {
    bundle.size
  } else {
    0
  })
}

pub spec fn ballots_favoring(candidate: Candidate?, bundles: [Bundle], statuses: [Status]) -> Int {
  bundles.sum(bundle => if favorite(bundle.ranking, statuses) == candidate {
    bundle.size
  } else {
    0
  })
}

// This is what a voter can count on, however surpluses are worked out. Nobody holds less than
// nothing, and nobody who's out holds anything. Only a ballot with no continuing candidate left is
// exhausted. A continuing candidate gets nothing from a ballot that prefers a continuing rival,
// at most one vote from any other, and a whole vote from each that has them as its favorite.
pub spec fn is_fair_to_voters(bundles: [Bundle], round: Round, one_vote: Int) -> Bool {
  opaque

  round.tally.is_never_negative()
    and is_fair_worth(round.tally.exhausted, none, bundles, round.statuses, one_vote)
    and every candidate, votes in round.tally.votes {
      is_fair_worth(votes, candidate, bundles, round.statuses, one_vote)
    }
}

// With no holder, the worth is that of the exhausted ballots.
pub spec fn is_fair_worth(
  worth: Int,
  holder: Candidate?,
  bundles: [Bundle],
  statuses: [Status],
  one_vote: Int,
) -> Bool {
  most = ballots_reaching(holder, bundles, statuses) * one_vote
  candidate = holder else return 0 <= worth <= most
  worth >= 0 and match status_of(statuses, candidate) {
    :continuing => ballots_favoring(holder, bundles, statuses) * one_vote <= worth <= most
    :elected => true
    :eliminated | :withdrawn => worth == 0
  }
}

// The same, for the part of one ballot that a holder has.
pub spec fn is_fair_part(
  part: Int,
  holder: Candidate?,
  ranking: [Candidate],
  statuses: [Status],
  one_vote: Int,
) -> Bool {
  is_reached = first_continuing(ranking, statuses) == holder
  candidate = holder else return 0 <= part <= one_vote and (part == 0 or is_reached)
  0 <= part <= one_vote and match status_of(statuses, candidate) {
    :continuing =>
      (part == 0 or is_reached) and (part == one_vote or favorite(ranking, statuses) != holder)
    :elected => true
    :eliminated | :withdrawn => part == 0
  }
}
