"""Judges the reverses of functions whose other inputs may be infinite."""
import types
from decimal import Decimal

from common.harness import type_error
from common.judges import check_answers
from common.originals import Infinite
from common.watching import lines_that_raise


def with_real_infinities(rng, back):
    """Returns the reverse's functions, which get a float or a Decimal for each Infinite."""
    def real(others):
        return {name: rng.choice([float, Decimal])(given.value) if isinstance(given, Infinite) else given
                for name, given in others.items()}

    def calling(function):
        return lambda *target, **others: function(*target, **real(others))

    return types.SimpleNamespace(Range=back.Range, x_for=calling(back.x_for),
                                 unreachable_in=calling(back.unreachable_in),
                                 unreachable_targets=calling(back.unreachable_targets))


def check_call(forward, back, report, others, is_complete, has_own_infinity, has_own_text=False):
    """Returns how the call ended."""
    def finite_result(x, others):
        result = forward(x, others)
        return None if isinstance(result, (str, Infinite)) else result

    has_infinity = has_own_infinity or any(isinstance(given, Infinite) for given in others.values())
    has_text = has_own_text or any(given is None or isinstance(given, str) for given in others.values())
    if not lines_that_raise(TypeError, forward, others):
        check_answers(finite_result, back, report, others, is_complete)
        return "answered" if has_infinity else "finite"

    for message in type_error(back.x_for, 1, **others), type_error(back.unreachable_targets, **others):
        assert has_infinity if "infinity" in message else has_text and message.endswith("isn't a number"), message
    return "raised"
