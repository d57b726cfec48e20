// Two bindings of an entry conflict if they compete for one physical input.
import ./bindings { Binding, Input }

pub data Conflict { first: Binding, second: Binding }

pub Conflict is Shown {
  fn text(self) -> Text { "{@first} and {@second} compete for one input" }
}

pub fn compete(a: Input, b: Input) -> Bool {
  // An input competes with itself, and with the whole of the axis that it's on.
  claim if a == b { result }
  claim if a is :axis(i, :whole, _) and b is :axis(j, _, _) { result == (i == j) }

  match (a, b) {
    (:button(i), :button(j)) => i == j
    (:hat(i, directions), :hat(j, others)) => i == j and (directions & others) != 0
    (:axis(i, part, _), :axis(j, other, _)) => i == j and part.overlaps(other)
    else => false
  }
}

pub proof fn order_is_ignored(a: Input, b: Input) { claim compete(a, b) == compete(b, a) }

spec fn are_opposite_halves(a: Input, b: Input) -> Bool {
  (a is :axis(_, :positive, _) and b is :axis(_, :negative, _))
    or (a is :axis(_, :negative, _) and b is :axis(_, :positive, _))
}

pub spec fn are_apart(bindings: [Binding]) -> Bool {
  every a in bindings {
    every b in bindings { a == b or not compete(a.input, b.input) }
  }
}

spec fn is_noted(first: Binding, second: Binding, conflicts: [Conflict]) -> Bool {
  first == second
    or not compete(first.input, second.input)
    or conflicts.has(Conflict { first, second })
}

pub fn find(bindings: [Binding]) -> List<Conflict> {
  claim result.is_empty() == are_apart(bindings)
  claim every found in result {
    not are_opposite_halves(found.first.input, found.second.input)
  }

  claim every found in result {
    bindings.has(found.first)
      and bindings.has(found.second)
      and found.first != found.second
      and compete(found.first.input, found.second.input)
  }

  claim every j in 0..bindings.size {
    every i in 0..j { is_noted(bindings[i], bindings[j], result) }
  }

  var conflicts = List<Conflict>()
  for at, second in bindings {
    // Without these invariants, the prover only sometimes finds the proof.
    invariant every j in 0..at {
      every i in 0..j { is_noted(bindings[i], bindings[j], conflicts) }
    }

    for done, first in bindings[..at] {
      // The earlier rows stay noted as this one grows.
      invariant every j in 0..at {
        every i in 0..j { is_noted(bindings[i], bindings[j], conflicts) }
      }

      // So does the part of this row that's done.
      invariant every i in 0..done { is_noted(bindings[i], second, conflicts) }

      if compete(first.input, second.input) and first != second {
        conflicts.push(Conflict { first, second })
      }
    }
  }

  conflicts
}
