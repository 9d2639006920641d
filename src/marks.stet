// Works out what a voter meant from the marks on one ballot paper.

// A candidate's position in the ballot file, counting from 0.
pub type Candidate = Size

// What a voter put at one rank. An overvote is two or more candidates at the same rank.
pub type Mark = single(Candidate) | skipped | overvote

// The ways that a paper can be mismarked, in the order that the count sheet reports them.
pub type Flaw =
  | blank
  | overvote_first
  | only_withdrawn
  | overvote_later
  | skipped_rank
  | repeated_candidate

// A rejected paper has an empty ranking, and one flaw that says why.
pub data Reading { ranking: List<Candidate>, flaws: List<Flaw> }

pub fn read_marks(marks: [Mark], withdrawn: Set<Candidate>) -> Reading {
  claim every candidate in result.ranking { result.ranking.count(each => each == candidate) == 1 }

  // No preference before an overvote is dropped, none after it counts, and they keep their order.
  claim every candidate: Candidate {
    result.ranking.has(candidate)
      == (before_overvote(marks).has(:single(candidate)) and not withdrawn.has(candidate))
  }

  claim is_in_marked_order(result.ranking, marks)

  var ranking = List<Candidate>(), flaws = List<Flaw>(), has_skipped = false
  for at, mark in marks {
    invariant not marks[..at].has(:overvote) and is_in_marked_order(ranking, marks)
    invariant every candidate: Candidate {
      ranking.has(candidate)
        == (marks[..at].has(:single(candidate)) and not withdrawn.has(candidate))
    }

    match mark {
      :overvote => {
        flaws.push(:overvote_later)
        break
      }
      :skipped => has_skipped = true
      :single(candidate) => {
        // Leaving the last ranks empty isn't a mistake, so a gap counts only once a mark follows
        // it.
        if has_skipped { flaws.push_unique(:skipped_rank) }
        if ranking.has(candidate) {
          flaws.push_unique(:repeated_candidate)
        } else if not withdrawn.has(candidate) {
          ranking.push(candidate)
        }
      }
    }
  }

  if ranking.is_empty() { flaws = [reason_to_reject(marks)] }
  Reading { ranking, flaws }
}

spec fn before_overvote(marks: [Mark]) -> [Mark] { marks[..marks.find(:overvote) else marks.size] }

spec fn is_in_marked_order(ranking: [Candidate], marks: [Mark]) -> Bool {
  every at in 1..ranking.size {
    first_rank(ranking[at - 1], marks) < first_rank(ranking[at], marks)
  }
}

spec fn first_rank(candidate: Candidate, marks: [Mark]) -> Int {
  marks.find(:single(candidate)) else marks.size
}

fn reason_to_reject(marks: [Mark]) -> Flaw {
  if marks.has(:overvote) {
    :overvote_first
  } else if marks.all(mark => mark is :skipped) {
    :blank
  } else {
    :only_withdrawn
  }
}
