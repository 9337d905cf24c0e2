// Runs the statements of a function.
part of branches

type Locals = Map<Text, Value>

data Returned { site: Site, value: Value }

// Runs a block from each of these states, and returns the states that reach its end.
fn Explorer.run(
  edit self,
  block: [Statement],
  take states: List<Outcome<Locals>>,
  edit returns: List<Outcome<Returned>>,
) -> List<Outcome<Locals>> fails Refusal {
  for statement in block {
    var next = List<Outcome<Locals>>()
    for state in take states {
      match statement.action {
        :assign(assignments) => next.append(@assign(assignments, state, into: state.value))
        :branch(arms, otherwise) => next.append(@branch(arms, otherwise, state, edit returns))
        :give(expr) => for Outcome { region, value } in @evaluate(expr, state.value, state.region) {
          returns.push(Outcome { region, value: Returned { site: statement.site, value } })
        }
        :raise_error => {}
        :unsupported(reason) => fail @refusal(statement.site, :unsupported(reason))
      }
    }

    states = next
  }

  states
}

// Works out the values in this state, and adds them to `into`.
fn Explorer.assign(
  edit self,
  assignments: [Assignment],
  state: Outcome<Locals>,
  into: Locals,
) -> List<Outcome<Locals>> fails Refusal {
  @evaluate_all(assignments.map(each => each.value), state.value, state.region).map(outcome => {
    var locals = into
    for at, assignment in assignments { locals[assignment.name] = outcome.value[at] }
    Outcome { region: outcome.region, value: locals }
  })
}

fn Explorer.branch(
  edit self,
  arms: [Arm],
  otherwise: [Statement],
  state: Outcome<Locals>,
  edit returns: List<Outcome<Returned>>,
) -> List<Outcome<Locals>> fails Refusal {
  var ends = List<Outcome<Locals>>(), undecided: List<Region> = [state.region]
  for arm in arms {
    Split { yes, no } = @decide(arm.condition, state.value, undecided)
    ends.append(
      @run(arm.body, yes.map(region => Outcome { region, value: state.value }), edit returns)
    )
    undecided = no
  }

  ends
    + @run(otherwise, undecided.map(region => Outcome { region, value: state.value }), edit returns)
}
