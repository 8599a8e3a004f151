type Length = Int where 5 <= it <= 120
type Percent = Int where 0 <= it <= 99
type Pull = Int where 1 <= it <= 20_000

fn chain_of(length: Length, depth: Percent) -> Chain {
  Chain { length: F64(length), weight: 12.0, depth: F64(length * depth) / 100.0 }
}

// A model with no catenary in it: short straight links, each in line with the force on it. `lift`
// is the upward force at the bow. Returns the joints, from the anchor to the bow.
fn joints(chain: Chain, pull: F64, lift: F64) -> List<(F64, F64)> {
  link = chain.length / 1000.0
  var x = 0.0, y = 0.0, found = List<(F64, F64)>()
  for from_bow in reverse 0..1000 {
    upward = max(lift - chain.weight * link * (F64(from_bow) + 0.5), 0.0)
    tension = (pull * pull + upward * upward).sqrt()
    x += link * pull / tension
    y += link * upward / tension
    found.push((x, y))
  }

  found
}

// Lifts the model's end until it reaches the surface.
fn hang_links(chain: Chain, pull: F64) -> List<(F64, F64)> {
  var low = 0.0, high = 1e6
  for _ in 0..32 {
    lift = (low + high) / 2.0
    if joints(chain, pull, lift)[999].1 > chain.depth { high = lift } else { low = lift }
  }

  joints(chain, pull, low)
}

test "the sag matches a chain of separate links" (length: Length, depth: Percent, newtons: Pull) {
  chain = chain_of(length, depth)
  pull = F64(newtons)
  links = hang_links(chain, pull)
  expect (chain.span(pull) - links[999].0).abs() < 0.02

  // Where the chain is steep, a small error along the bottom is a large one in height.
  for index in [100, 500, 900] {
    (x, y) = links[index]
    expect chain.height_at(pull, x - 0.02) - 0.001 <= y <= chain.height_at(pull, x + 0.02) + 0.001
  }
}

test "no pull stretches the chain" (length: Length, depth: Percent, pull: Pull) {
  chain = chain_of(length, depth)
  expect chain.span(F64(pull)).hypot(chain.depth) <= chain.length
}

test "the solved pull brings boat and chain to the same place" (
  length: Length,
  depth: Percent,
  pull: Pull,
  guess: Pull,
) {
  chain = chain_of(length, depth)
  give = each(0.0, 0.0005)
  distance = chain.span(F64(pull)) + give * F64(pull)
  :holds(found) = chain.strain(distance, give, 20_001.0, F64(guess)) else panic("it dragged")
  expect (chain.span(found) + give * found - distance).abs() <= 1e-5
}

test "the anchor drags just when the pull would exceed its hold" {
  chain = Chain { length: 30.0, weight: 12.0, depth: 6.0 }
  distance = chain.span(1000.0) + 0.5
  expect chain.strain(distance, 0.0005, 1001.0, 0.0) is :holds(_)
  expect chain.strain(distance, 0.0005, 999.0, 0.0) is :drags
}

test "a slack chain doesn't pull" {
  expect Chain { length: 30.0, weight: 12.0, depth: 6.0 }.strain(24.0, 0.001, 1.0, 0.5)
    == :holds(0.0)
}
