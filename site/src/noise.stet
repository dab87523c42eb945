// Unevenness that's the same on every visit.

// A number from 0 up to 1 that looks random, but depends only on the key and the salt.
pub fn noise(key: Int, salt: u32) -> F64 {
  claim 0.0 <= result < 1.0

  var mixed = u32.wrap(key) +% salt *% 0x9e37_79b9
  mixed = (mixed ^ (mixed >> 16)) *% 0x7feb_352d
  mixed = (mixed ^ (mixed >> 15)) *% 0x846c_a68b
  F64(mixed ^ (mixed >> 16)) / 4_294_967_296.0
}

// The same, from -1 up to 1.
pub fn wobble(key: Int, salt: u32) -> F64 { noise(key, salt) * 2.0 - 1.0 }

test "noise stays within its range" (key: Int, salt: u32) { expect 0.0 <= noise(key, salt) < 1.0 }
