import random
import ./ledger { Grade }
import ./timing { Range }

test "a rack gives up just the parts that suit, at any size of part" (seed: u32) {
  var rng = random.new(seed)
  base = [1, 30_000, timing.nominal, timing.largest_value - 6000][rng.below(4)]
  parts = List.filled_by(40, id => {
    low = base + rng.below(3000)
    range = Range { low, high: low + rng.below(3000) }
    Part { kind: Kind.all[id % 2], range, grade: Grade.all[rng.below(2)] }
  })

  terms = Terms {
    kind: Kind.all[rng.below(2)],
    outlook: Outlook.all[rng.below(3)],
    tolerance: [1, 60, 86_399][rng.below(3)],
  }

  var left = List<PartId>.filled_by(40, id => id).filter(id => parts[id].kind == terms.kind)
  var rack = Rack.new(parts, left, terms)
  for other in parts.filter(part => part.kind != terms.kind) {
    suitable = left.filter(id => {
      (spring, wheel) = if other.kind is :wheel { (parts[id], other) } else { (other, parts[id]) }
      terms.outlook.allows(spring, wheel, terms.tolerance)
    })

    expect rack.take_suitable(parts, other).sorted() == suitable
    left.retain(id => not suitable.has(id))
  }
}
