// Lookups in the script's tables.
part of branches

// The arguments are the key, and any fallback.
fn Explorer.look_in(
  edit self,
  site: Site,
  name: Str,
  lookup: Lookup,
  arguments: [Value],
  region: Region,
) -> List<Outcome<Value>> fails Refusal {
  entries = @entries(site, name, region) else return []
  for entry in entries { @check_text(site, arguments[0], entry.key) }
  outcomes = look_up(entries, lookup, arguments, region, @atoms)
  @count_split(site, outcomes.size)
  outcomes
}

// Works out a whole table, as Python does before any lookup. Returns none if that raises an error.
fn Explorer.entries(edit self, site: Site, name: Str, region: Region) -> List<Entry>?
    fails Refusal {
  if @tables.get(name) is some(entries) { return entries }

  @enter(site, name)
  script = @script
  var by_key = Map<Value, Value>()
  for row in script.tables[name] {
    outcomes = @evaluate_all([row.key, row.value], Map(), region) catch e {
      fail @refusal(site, :bad_row(name, e.site, e.reason))
    }

    outcome = outcomes.first() else {
      _ = @entered.pop()
      return none
    }

    by_key[outcome.value[0].as_key()] = outcome.value[1]  // Of equal keys, the last one counts.
  }

  _ = @entered.pop()
  entries = by_key.map((key, value) => Entry { key, value })
  @tables[name] = entries
  entries
}
