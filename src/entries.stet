// A device's entry, and how a correction changes it.
import ./bindings { Binding, Target }
import ./devices { Device }
import ./sources { Invalid }

pub data Entry {
  device: Device,
  name: Text,
  // In the order that they were written, which decides between two bindings of one control.
  bindings: List<Binding>,
  // Pairs that are passed on as they are, by their key.
  extras: Map<Text, Text> = Map(),
}

pub fn Entry.line(self, platform: Text?) -> Text {
  var line = "{@device},{@name},"
  for binding in @bindings { line.add("{binding},") }
  for key, value in @extras { line.add("{key}:{value},") }
  if platform is some(name) { line.add("platform:{name},") }
  line
}

pub const condition_keys: List<Text> = ["hint", "sdk>=", "sdk<="]

// The pairs that say when the entry applies. They're compared as text, and never evaluated.
pub fn Entry.conditions(self) -> Map<Text, Text> {
  Map.of_pairs(condition_keys.filter_map(key => (key, try @extras.get(key))))
}

pub data Amendment {
  name: Text?,
  // Every target that the line names, including those that it binds to nothing.
  targets: List<Target>,
  bindings: List<Binding>,
  // An empty value removes the pair.
  extras: Map<Text, Text>,
}

fn Amendment.replaces(self, binding: Binding) -> Bool {
  @targets.any(target => target.overlaps(binding.target))
}

// Whether the target is a whole axis, of which the line names just one half.
fn Amendment.names_half_of(self, target: Target) -> Bool {
  if target.part != :whole or @targets.has(target) { return false }
  @targets.any(named => named.control == target.control and named.part == :positive)
    != @targets.any(named => named.control == target.control and named.part == :negative)
}

fn how_to_split(in_the_way: [Binding]) -> Text {
  shown = in_the_way.map(binding => "{binding}").join(",")
  unbinding = Set.of(in_the_way.map(binding => "{binding.target}:")).keys().join(",")
  "`{shown}` binds the whole axis. Name both halves, or add `{unbinding}` to unbind it"
}

// It names one half of an axis that the entry binds whole, and no other part of that axis.
pub spec fn splits_a_stick(amendment: Amendment, entry: Entry) -> Bool {
  any half in amendment.targets {
    half.part != :whole
      and entry.bindings.any(binding => binding.target == Target { control: half.control })
      and amendment.targets.all(other => other.control != half.control or other == half)
  }
}

// Naming a control names all of it, but naming half of a stick leaves out the other half.
spec fn is_named(old_target: Target, amendment: Amendment) -> Bool {
  amendment.targets.any(target => {
    target.control == old_target.control
      and (target.part, old_target.part) is not (:positive, :negative) | (:negative, :positive)
  })
}

// Fails if it would take away a half of a stick that it doesn't name.
pub fn Entry.amended(self, amendment: Amendment) -> Entry {
  claim fails == splits_a_stick(amendment, self)
  claim if succeeds { result.device == @device }
  claim if succeeds { result.name == (amendment.name else @name) }

  // Exactly what isn't named is kept, in its order. That includes the other half of a stick.
  claim if succeeds {
    result.bindings
      == @bindings.filter(binding => not is_named(binding.target, amendment)) + amendment.bindings
  }

  // No direction of a stick that it doesn't name is lost, however that direction was bound.
  claim if succeeds {
    every binding in @bindings {
      every side: Target {
        if binding.target.overlaps(side)
            and not amendment.targets.any(target => target.overlaps(side)) {
          result.bindings.has(binding)
        }
      }
    }
  }

  // A pair that's passed on has the amendment's value, or else its old one, and is never empty.
  claim if succeeds {
    every key: Text {
      value = amendment.extras.get(key) else @extras.get(key)
      result.extras.get(key) == if value == "" { none } else { value }
    }
  }

  in_the_way = @bindings.filter(binding => amendment.names_half_of(binding.target))
  if not in_the_way.is_empty() { fail Invalid { reason: how_to_split(in_the_way) } }

  var extras = @extras
  for key, value in amendment.extras {
    invariant every other: Text {
      given = if _rest.has(other) { none } else { amendment.extras.get(other) }
      extras.get(other) == (given else @extras.get(other))
    }

    extras[key] = value
  }

  extras.retain((_, value) => not value.is_empty())

  Entry {
    device: @device,
    name: amendment.name else @name,
    bindings: @bindings.filter(binding => not amendment.replaces(binding)) + amendment.bindings,
    extras,
  }
}
