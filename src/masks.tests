import ./polynomial { prime }

test "each deal carries on where the last one stopped" (seed: Int) {
  modulus = each(shares.modulus_without_quorum, prime)
  var rng = random.new(seed), dealer = Dealer.new(random.new(seed), modulus)
  for count in [2, 0, 3] {
    expect dealer.deal(count) == List.filled_by(count, _ => Share(rng.below(modulus)))
  }
}
