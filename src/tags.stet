// The DNA tags by which a run's reads are sorted into samples.

const max_index_size = 32

// One index, as in "ACGTACGT", or two, as in "ACGTACGT+TTGGCCAA". Only capitals are taken, so a tag
// has just one spelling.
pub type Tag = Text where is_tag(it), "must be 1 to 32 of A, C, G and T, or two such joined by +"

fn is_index(text: Str) -> Bool {
  1 <= text.size <= max_index_size and text.bytes.all(base => base is 'A' | 'C' | 'G' | 'T')
}

pub fn is_tag(text: Str) -> Bool {
  (first, second) = text.cut('+')
  if second is some(index) and not is_index(index) { return false }
  is_index(first)
}

fn agree_as_far_as_both_go(a: Str, b: Str) -> Bool { a.starts_with(b) or b.starts_with(a) }

// Returns whether one sample's reads could be taken for the other's. A run can only tell two tags
// apart by a base that both of them have, so "ACGTAC" also clashes with "ACGTACGG+TTGG".
pub fn clash(a: Str, b: Str) -> Bool {
  claim if a == b { result }

  (a_first, a_second) = a.cut('+')
  (b_first, b_second) = b.cut('+')
  agree_as_far_as_both_go(a_first, b_first)
    and agree_as_far_as_both_go(a_second else "", b_second else "")
}
