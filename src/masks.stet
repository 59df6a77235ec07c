// Deals the random numbers that hide the counts. A mask that's used twice, or that's worked out
// from another, would let too few collectors learn something about a count.
import random { Rng }
import ./shares { Modulus, Share }

// Deals one generator's numbers in order, each just once.
pub type Dealer {
  pub readonly origin: ProofOnly<Rng>,  // the generator before its first draw
  pub readonly modulus: Modulus,
  pub readonly dealt: Int = 0,
  rng: Rng,
}
  claim @dealt >= 0 and @rng == after_draws(@origin, @modulus, @dealt)
  claim every method { @origin == old @origin and @modulus == old @modulus }

pub fn Dealer.new(rng: Rng, modulus: Modulus) -> Dealer {
  claim result.origin == rng and result.modulus == modulus and result.dealt == 0

  Dealer { origin: proof_only(rng), modulus, rng }
}

pub fn Dealer.deal(edit self, count: Size) -> List<Share> {
  claim result.size == count and @dealt == old @dealt + count
  claim every at, mask in result { mask == nth_draw(@origin, @modulus, old @dealt + at) }

  var masks = List<Share>()
  for _ in 0..count {
    masks.push(@rng.below(@modulus))
    @dealt += 1
  }

  masks
}

// Counts from 0. Each draw ranges over every possible share.
pub spec fn nth_draw(origin: Rng, modulus: Modulus, index: Int) -> Int {
  var rng = after_draws(origin, modulus, index)
  rng.below(modulus)
}

spec fn after_draws(origin: Rng, modulus: Modulus, count: Int) -> Rng {
  if count <= 0 { return origin }
  var rng = after_draws(origin, modulus, count - 1)
  _ = rng.below(modulus)
  rng
}
