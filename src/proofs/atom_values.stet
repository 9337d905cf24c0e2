// Most claims only speak of inputs that the atoms agree with. This shows that they leave no call
// out.
part of algebra

pub proof fn every_call_is_covered(atoms: Atoms, call: Inputs) {
  claim any inputs: Inputs { is_same_call(inputs, call) and atoms.agree_with(inputs) }

  prove atoms.agree_with(worked_out(atoms, atoms.all.size, call)) by {
    first_atoms_agree(atoms, atoms.all.size, call)
  }
}

spec fn is_same_call(a: Inputs, b: Inputs) -> Bool {
  identical(a.by_name, b.by_name)
    and identical(a.infinite, b.infinite)
    and identical(a.decimals, b.decimals)
    and identical(a.readable, b.readable)
}

// Gives the first few atoms their values, in order.
spec fn worked_out(atoms: Atoms, count: Int, call: Inputs) -> Inputs {
  opaque

  require 0 <= count <= atoms.all.size
  decreases count
  claim is_same_call(result, call)

  if count == 0 { return call }
  with_atom(worked_out(atoms, count - 1, call), count - 1, atoms.all[count - 1])
}

spec fn with_atom(before: Inputs, id: Size, atom: Atom) -> Inputs {
  (value, is_defined) = match atom {
    :input(name) if before.given(name) is :number(number) => (number, true)
    :sum(sum) => (sum.value(before), sum.is_defined(before))
    else => (whole(0), true)
  }

  Inputs {
    ..before,
    values: before.values.with_entry(id, value),
    undefined: if is_defined {
      before.undefined.without(id)
    } else {
      before.undefined.with_key(id)
    },
  }
}

spec fn match_below(a: Inputs, b: Inputs, limit: Int) -> Bool {
  every id in 0..limit {
    a.value_of(id) == b.value_of(id) and a.undefined.has(id) == b.undefined.has(id)
  }
}

proof fn first_atoms_agree(atoms: Atoms, count: Int, call: Inputs) {
  require 0 <= count <= atoms.all.size
  decreases count
  claim every id in 0..count {
    atoms.all[id].agrees_with(worked_out(atoms, count, call), id)
  }

  if count > 0 {
    first_atoms_agree(atoms, count - 1, call)
    (before, after) = (worked_out(atoms, count - 1, call), worked_out(atoms, count, call))
    prove every id in 0..count { atoms.all[id].agrees_with(after, id) } by {
      if atoms.all[id] is :sum(sum) { same_sums(sum.terms, before, after, count - 1) }
    }
  }
}

proof fn same_sums(terms: [Term], a: Inputs, b: Inputs, limit: Size) {
  require match_below(a, b, limit)
  require every term in terms {
    every factor in term.factors { factor.atom < limit }
  }

  decreases terms.size
  claim sum_of(terms, a) == sum_of(terms, b)
  claim every term in terms { are_defined(term.factors, a) == are_defined(term.factors, b) }

  if terms.last() is some(last) {
    same_sums(terms[..terms.size - 1], a, b, limit)
    same_products(last.factors, a, b, limit)
  }
}

proof fn same_products(factors: [Factor], a: Inputs, b: Inputs, limit: Size) {
  require match_below(a, b, limit)
  require every factor in factors { factor.atom < limit }
  decreases factors.size
  claim product_of(factors, a) == product_of(factors, b)
  claim are_defined(factors, a) == are_defined(factors, b)

  if factors.size > 0 { same_products(factors[..factors.size - 1], a, b, limit) }
}
