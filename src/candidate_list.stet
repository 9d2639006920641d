// Reads the candidates that an option lists by their numbers, as in "3,1,2".
import ./marks { Candidate }

pub data BadList { message: Text }

pub fn parse(text: Str, candidates: Size) -> List<Candidate> {
  claim if succeeds {
    every candidate in result { candidate < candidates and result.count_of(candidate) == 1 }
  }

  var listed = List<Candidate>()
  for word in text.split(',') {
    number = word.trim().parse_digits(10) else fail not_a_candidate(word, candidates)
    if not (1 <= number <= candidates) { fail not_a_candidate(word, candidates) }
    if listed.has(number - 1) {
      fail BadList { message: "candidate {number} is listed twice" }
    }

    listed.push(number - 1)
  }

  listed
}

fn not_a_candidate(word: Str, candidates: Size) -> BadList {
  BadList { message: "expected a candidate's number from 1 to {candidates}, but found \"{word}\"" }
}
