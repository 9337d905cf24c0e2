// Looks a key up in a table whose keys and values have been worked out.
import ./algebra { Atoms }
import ./inputs { Inputs }
import ./rational { Rational }
import ./region { Region }
import ./split { Split }
import ./syntax { Lookup }
import ./value { Outcome, Value, truth_value }

pub data Entry { key: Value, value: Value }

// Whether Python's == holds between the key and this entry's.
spec fn Entry.is_for(self, key: Value, inputs: Inputs, x: Rational) -> Bool {
  key.beside(@key, inputs, x) == @key.beside(key, inputs, x)
}

spec fn has_key(entries: [Entry], key: Value, inputs: Inputs, x: Rational) -> Bool {
  any entry in entries { entry.is_for(key, inputs, x) }
}

spec fn has_entry(entries: [Entry], key: Value, value: Value, inputs: Inputs, x: Rational) -> Bool {
  any entry in entries { entry.is_for(key, inputs, x) and entry.value == value }
}

spec fn gives(outcomes: [Outcome<Value>], value: Value, inputs: Inputs, x: Rational) -> Bool {
  any outcome in outcomes { outcome.region.holds(inputs, x) and outcome.value == value }
}

// The arguments are the key, and any fallback.
pub fn look_up(
  entries: [Entry],
  lookup: Lookup,
  arguments: [Value],
  region: Region,
  atoms: Atoms,
) -> List<Outcome<Value>> {
  // A key gets its own value, so one that's missing never gets another key's.
  claim every inputs: Inputs, x: Rational, value: Value {
    if atoms.agree_with(inputs) {
      is_there = has_key(entries, arguments[0], inputs, x)
      is_right = if lookup == :contains {
        value == if is_there { truth_value(true) } else { truth_value(false) }
      } else if is_there {
        has_entry(entries, arguments[0], value, inputs, x)
      } else {
        lookup == :get and value == (arguments.get(1) else :literal(:none_value))
      }

      gives(result, value, inputs, x) == (region.holds(inputs, x) and is_right)
    }
  }

  key = arguments[0]
  outcomes = found(entries, key, region, atoms)
  if lookup == :index { return outcomes }  // Python raises an error for a missing key.

  missing = missing(entries, key, region, atoms)
  if lookup == :contains {
    split = Split { yes: outcomes.map(each => each.region), no: missing }
    prove every inputs: Inputs, x: Rational {
      if atoms.agree_with(inputs) {
        (every outcome in outcomes {
          if outcome.region.holds(inputs, x) {
            gives(outcomes, outcome.value, inputs, x)
              and has_entry(entries, key, outcome.value, inputs, x)
              and region.holds(inputs, x)
          }
        })
          and every entry in entries {
            if region.holds(inputs, x) and entry.is_for(key, inputs, x) {
              gives(outcomes, entry.value, inputs, x)
            }
          }
      }
    }

    prove every inputs: Inputs, x: Rational {
      if atoms.agree_with(inputs) {
        split.divides(region, inputs, x, has_key(entries, key, inputs, x))
      }
    }

    return split.outcomes(truth_value(true), truth_value(false))
  }

  fallback: Value = if arguments is [_, given, ..] { given } else { :literal(:none_value) }
  outcomes + missing.map(part => Outcome { region: part, value: fallback })
}

// Returns each entry's value, where the key equals its own. No two entries have equal keys, so a
// region needn't rule out the earlier ones, as it does after a run of `if` lines.
fn found(entries: [Entry], key: Value, region: Region, atoms: Atoms) -> List<Outcome<Value>> {
  claim every inputs: Inputs, x: Rational, value: Value {
    if atoms.agree_with(inputs) {
      gives(result, value, inputs, x)
        == (region.holds(inputs, x) and has_entry(entries, key, value, inputs, x))
    }
  }

  var outcomes = List<Outcome<Value>>()
  for at, entry in entries {
    invariant every inputs: Inputs, x: Rational, value: Value {
      if atoms.agree_with(inputs) {
        gives(outcomes, value, inputs, x)
          == (region.holds(inputs, x) and has_entry(entries[..at], key, value, inputs, x))
      }
    }

    parts = Split.by_equality(region, key, entry.key, atoms).yes
    outcomes.append(parts.map(part => Outcome { region: part, value: entry.value }))
  }

  outcomes
}

// Returns the part of the region where the key equals none of the entries' keys.
fn missing(entries: [Entry], key: Value, region: Region, atoms: Atoms) -> List<Region> {
  claim every inputs: Inputs, x: Rational {
    if atoms.agree_with(inputs) {
      (any part in result { part.holds(inputs, x) })
        == (region.holds(inputs, x) and not has_key(entries, key, inputs, x))
    }
  }

  var parts: List<Region> = [region]
  for at, entry in entries {
    invariant every inputs: Inputs, x: Rational {
      if atoms.agree_with(inputs) {
        (any part in parts { part.holds(inputs, x) })
          == (region.holds(inputs, x) and not has_key(entries[..at], key, inputs, x))
      }
    }

    parts = parts.flat_map(part => Split.by_equality(part, key, entry.key, atoms).no)
  }

  parts
}
