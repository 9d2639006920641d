// Reads a candidate's number, from the ballot file or from an option. The numbers count from 1.
import ./marks { Candidate }

pub fn parse(digits: Str, candidates: Size) -> Candidate? {
  number = try digits.parse_digits(10)
  if 1 <= number <= candidates { number - 1 } else { none }
}

// Returns the message for a word that `parse` refused.
pub fn refusal(word: Str, candidates: Size) -> Text {
  "expected a candidate's number from 1 to {candidates}, but found \"{word}\""
}
