// Derives each plan's fault seed. Plan number `index` gets that output of SplitMix64, so that
// neighboring plans get unrelated seeds. Changing a constant here changes every campaign's faults.

const step: u64 = 0x9e37_79b9_7f4a_7c15
const first_factor: u64 = 0xbf58_476d_1ce4_e5b9
const second_factor: u64 = 0x94d0_49bb_1331_11eb

pub fn for_plan(campaign_seed: u64, index: Size) -> u64 {
  // The seed tells which plan it's for, since each step can be undone.
  claim plan_number(campaign_seed, result) == index + 1

  number = u64(index + 1)
  state = campaign_seed +% number *% step
  first = fold(state, 30) *% first_factor
  second = fold(first, 27) *% second_factor

  // Each of the three products is undone by its factor's inverse.
  proof product_is_undone(number, step, step_inverse)
  proof product_is_undone(fold(state, 30), first_factor, first_inverse)
  proof product_is_undone(fold(first, 27), second_factor, second_inverse)
  proof folds_are_undone(state)
  proof folds_are_undone(first)
  proof folds_are_undone(second)
  fold(second, 31)
}

type Shift = Int where 22 <= it <= 31

fn fold(word: u64, shift: Shift) -> u64 { word ^ (word >> shift) }

pub proof fn plans_never_share_a_seed(campaign_seed: u64, one: Size, other: Size) {
  require one != other

  claim for_plan(campaign_seed, one) != for_plan(campaign_seed, other)
}

// The inverses of the constants above, modulo 2^64.
const step_inverse: u64 = 0xf1de_83e1_9937_733d
const first_inverse: u64 = 0x96de_1b17_3f11_9089
const second_inverse: u64 = 0x3196_42b2_d24d_8ec3

// Runs `for_plan` backward. The number counts from 1.
spec fn plan_number(campaign_seed: u64, seed: u64) -> u64 {
  first = unfold_bits(unfold_bits(seed, 31) *% second_inverse, 27)
  state = unfold_bits(first *% first_inverse, 30)
  (state -% campaign_seed) *% step_inverse
}

spec fn unfold_bits(word: u64, shift: Shift) -> u64 {
  word ^ (word >> shift) ^ (word >> (2 * shift))
}

proof fn folds_are_undone(word: u64) {
  claim unfold_bits(fold(word, 30), 30) == word by bits
  claim unfold_bits(fold(word, 27), 27) == word by bits
  claim unfold_bits(fold(word, 31), 31) == word by bits
}

proof fn product_is_undone(word: u64, factor: u64, inverse: u64) {
  require Int(factor) * Int(inverse) % (1 << 64) == 1

  claim (word *% factor) *% inverse == word
}

test "the seeds are SplitMix64's published outputs" {
  expect for_plan(1_234_567, 0) == 6_457_827_717_110_365_317
  expect for_plan(1_234_567, 1) == 3_203_168_211_198_807_973
  expect for_plan(1_234_567, 2) == 9_817_491_932_198_370_423
}
