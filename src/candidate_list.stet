// Reads the candidates that an option lists by their numbers, as in "3,1,2".
import ./candidate_number
import ./marks { Candidate }

pub data BadList { message: Text }

pub fn parse(text: Str, candidates: Size) -> List<Candidate> {
  claim if succeeds {
    every candidate in result { candidate < candidates and result.count_of(candidate) == 1 }
  }

  var listed = List<Candidate>()
  for word in text.split(',') {
    candidate = candidate_number.parse(word.trim(), candidates)
      else fail BadList { message: candidate_number.refusal(word, candidates) }
    if listed.has(candidate) {
      fail BadList { message: "candidate {candidate + 1} is listed twice" }
    }

    listed.push(candidate)
  }

  listed
}
