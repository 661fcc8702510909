// The checks that several files of tests make.

// Only a type that owns no memory and borrows none can be passed here.
pub fn has_fixed_size<T: Plain>(_value: T) -> Bool { true }

pub fn wrong_positions(sent: [u8], got: [u8]) -> List<Int> {
  List
    .filled_by(8 * sent.size, at => at)
    .filter(at => ((sent[at / 8] ^ got[at / 8]) >> (at % 8)) & 1 == 1)
}
