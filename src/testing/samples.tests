// The ballot files and sheets that tests compare with. The sheet NAME.txt, or NAME.HOW.txt, is a
// count of NAME.blt.
const examples: [(Str, Str)] = embed "../../examples/"
const sheets: [(Str, Str)] = embed "../../test/sheets/"

// Returns a file from examples/ or test/sheets/.
pub fn sample(name: Str) -> Text {
  found =
    examples.first_where(file => file.0 == name) else sheets.first_where(file => file.0 == name)
  (found else panic("there's no such sample")).1
}
