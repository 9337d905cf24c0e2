"""Runs the built program on a script, and loads the module that it writes."""
import collections
import contextlib
import functools
import os
import pathlib
import re
import subprocess
import types

TIME_LIMIT = 90  # seconds


def run(source, *arguments, time_limit=TIME_LIMIT):
    pathlib.Path("script.py").write_text(source)
    command = [os.environ["PROGRAM"], "script.py", *arguments]
    return subprocess.run(command, capture_output=True, text=True, timeout=time_limit)


def set_options(settings):
    return [word for name, text in settings.items() for word in ("--set", f"{name}={text}")]


def load(text):
    module = types.ModuleType("reverse")
    exec(text, vars(module))
    return module


def reverse(source, *options):
    """Returns the module that reverses f for x."""
    result = run(source, "f", "x", *options)
    assert result.returncode == 0, result.stderr
    return load(result.stdout)


def refusal(result, source):
    """Returns the line, the step and the reason that the command gave."""
    assert (result.returncode, result.stdout) == (1, ""), result.stderr
    message = r"backward: script\.py:(\d+): can't reverse `(.*)`: (.*)\n"
    line, step, reason = re.fullmatch(message, result.stderr).groups()
    assert step.removesuffix(" ...") in source.split("\n")[int(line) - 1], f"{step} isn't on line {line}"
    return int(line), step, reason


def refuse(source, *arguments):
    """Returns the `refusal` of a run that has to write no file."""
    result = run(source, *arguments, "-o", "reverse.py")
    assert not pathlib.Path("reverse.py").exists(), result.stderr
    return refusal(result, source)


def same(actual, expected):
    assert actual == expected, f"expected {expected!r}, but got {actual!r}"


def raised(error_type, call, /, *arguments, **named):
    """Returns the message of the error that the call has to raise."""
    try:
        result = call(*arguments, **named)
    except error_type as error:
        return str(error)
    raise AssertionError(f"expected a {error_type.__name__} for {arguments} and {named}, but got {result!r}")


type_error = functools.partial(raised, TypeError)


def run_tests(names):
    """Calls each `test_` function among a script's globals."""
    for name, test in list(names.items()):
        if name.startswith("test_"):
            test()


@contextlib.contextmanager
def showing(text):
    """Prints the text if the block fails."""
    try:
        yield
    except Exception:
        print(text)
        raise


def try_seeds(check_seed, count, first_seed):
    """Checks each seed in turn, and counts the endings that the checks yield."""
    endings = collections.Counter()
    for seed in range(first_seed, first_seed + count):
        with showing(f"seed {seed}"):
            endings.update(check_seed(seed))
    return endings
