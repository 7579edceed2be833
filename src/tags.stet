// The DNA tags by which a run's reads are sorted into samples, and when two of them clash.
// planner.stet keeps a clash out of a new plan, and tag_corrections.stet out of one that's made.

const max_index_size = 32

// One index, as in "ACGTACGT", or two, as in "ACGTACGT+TTGGCCAA". Only capitals are taken, so a tag
// has just one spelling.
pub type Tag = Text where is_tag(it), "must be 1 to 32 of A, C, G and T, or two such joined by +"

fn is_index(text: Str) -> Bool {
  1 <= text.size <= max_index_size and text.bytes.all(base => base is 'A' | 'C' | 'G' | 'T')
}

pub fn is_tag(text: Str) -> Bool {
  (first, second) = text.cut('+')
  if second is some(index) and not is_index(index) { return false }
  is_index(first)
}

fn agree_as_far_as_both_go(a: Str, b: Str) -> Bool { a.starts_with(b) or b.starts_with(a) }

spec fn first_index(tag: [u8]) -> [u8] { tag[..tag.find('+') else tag.size] }

spec fn second_index(tag: [u8]) -> [u8] {
  plus = tag.find('+') else return []
  tag[plus + 1..]
}

spec fn differ_at_a_base(a: [u8], b: [u8]) -> Bool {
  any at in 0..min(a.size, b.size) { a[at] != b[at] }
}

// Returns whether one sample's reads could be taken for the other's. A run can only tell two tags
// apart by a base that both of them have, so "ACGTAC" also clashes with "ACGTACGG+TTGG".
pub fn clash(a: Str, b: Str) -> Bool {
  claim if a == b { result }
  claim result
    == not (differ_at_a_base(first_index(a.bytes), first_index(b.bytes))
      or differ_at_a_base(second_index(a.bytes), second_index(b.bytes)))

  (a_first, a_second) = a.cut('+')
  (b_first, b_second) = b.cut('+')
  agree_as_far_as_both_go(a_first, b_first)
    and agree_as_far_as_both_go(a_second else "", b_second else "")
}
