"""Judges the reverses of functions whose other inputs may be infinite."""
import dataclasses
import types
from decimal import Decimal
from fractions import Fraction

from common.harness import load, refusal, run, set_options, showing, type_error
from common.judges import check_answers, check_misuse
from common.originals import Infinite
from common.watching import lines_that_raise


@dataclasses.dataclass
class Family:
    """A kind of random function f(x, a, b, c), and how to try one."""
    settings: dict  # What --set may be given, each with its value in the original.
    values: list  # What a call may be given.
    calls: int
    reasons: tuple = ()  # What the function may be refused for.
    optional: tuple = ()  # The inputs that have a default.
    has_own_infinity: bool = False
    has_own_text: bool = False

    def draw_settings(self, rng):
        return {name: rng.choice(list(self.settings)) for name in rng.sample("abc", rng.randrange(4)) if self.settings}

    def draw_call(self, rng, free):
        return {name: rng.choice(self.values) for name in free if name not in self.optional or rng.random() < 0.7}


def with_real_infinities(rng, back):
    """Returns the reverse's functions, which get a float or a Decimal for each Infinite."""
    def real(others):
        return {name: rng.choice([float, Decimal])(given.value) if isinstance(given, Infinite) else given
                for name, given in others.items()}

    def calling(function):
        return lambda *target, **others: function(*target, **real(others))

    return types.SimpleNamespace(Range=back.Range, x_for=calling(back.x_for),
                                 unreachable_in=calling(back.unreachable_in),
                                 unreachable_targets=calling(back.unreachable_targets))


def check_call(family, forward, back, report, others, is_complete):
    """Returns how the call ended."""
    def finite_result(x, others):
        result = forward(x, others)
        return None if isinstance(result, (str, Infinite)) else result

    has_infinity = family.has_own_infinity or any(isinstance(given, Infinite) for given in others.values())
    has_text = family.has_own_text or any(given is None or isinstance(given, str) for given in others.values())
    if not lines_that_raise(TypeError, forward, others):
        check_answers(finite_result, back, report, others, is_complete)
        return "answered" if has_infinity else "finite"

    for message in type_error(back.x_for, 1, **others), type_error(back.unreachable_targets, **others):
        assert has_infinity if "infinity" in message else has_text and message.endswith("isn't a number"), message
    return "raised"


def check_script(rng, family, source, unfixed, settings):
    """Yields how each call ended, or that the script was refused. `unfixed` is the original, without the settings."""
    fixed = {name: family.settings[text] for name, text in settings.items()}
    free = [name for name in "abc" if name not in fixed]

    def forward(x, others):
        return unfixed(x, fixed | others)

    result = run(source, "f", "x", *set_options(settings))
    if result.returncode == 1:
        line, _, reason = refusal(result, source)
        assert reason in family.reasons, reason
        check_misuse(line, reason, forward, free)
        yield "refused"
        return

    assert result.returncode == 0, result.stderr
    back = with_real_infinities(rng, load(result.stdout))
    for _ in range(family.calls if free else 1):
        others = family.draw_call(rng, free)
        with showing(f"with {others}"):
            ending = check_call(family, forward, back, result.stderr, others, is_complete=not free)
            is_finite = all(isinstance(others.get(name), Fraction) for name in free)
            assert not (is_finite and ending == "raised"), "a misuse wasn't refused"
        yield ending
