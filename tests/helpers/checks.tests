// The checks that several files of tests make.

// Only a type that owns no memory and borrows none can be passed here.
pub fn has_fixed_size<T: Plain>(_value: T) -> Bool { true }
