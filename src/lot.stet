// The public lot. Each candidate's ticket is the SHA-256 of "SEED:ID", and the lowest ticket goes
// first. Anyone can work that out with common tools. Which of two candidates comes first doesn't
// depend on who else has filed, so nobody can improve a position by filing or withdrawing a third.
//
// Recorded draws are replayed with this code, so its answers must never change.
import codec
import sha256

// It's plain ASCII, so that whoever copies it from a screen or a printout gets the same bytes.
pub type Seed = Text
  where is_seed(it), "must be 1 to 200 printable ASCII characters, with no space at either end"

fn is_seed(text: Str) -> Bool {
  1 <= text.size <= 200 and text.trim() == text and text.bytes.all(byte => byte is ' '..='~')
}

pub fn ticket(seed: Str, candidate: Int) -> Text {
  codec.hex(sha256.sha256("{seed}:{candidate}".bytes))
}

// Returns the candidates in ballot order.
pub fn draw(seed: Str, candidates: [Int]) -> List<Int> {
  claim is_permutation(result, candidates)
  claim every i in 1..result.size { ticket(seed, result[i - 1]) <= ticket(seed, result[i]) }

  candidates.sorted_by(candidate => ticket(seed, candidate))
}
