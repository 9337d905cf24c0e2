"""Runs the built program on a script, and loads the module that it writes."""
import functools
import os
import pathlib
import subprocess
import types

TIME_LIMIT = 90  # seconds


def run(source, *arguments, time_limit=TIME_LIMIT):
    pathlib.Path("script.py").write_text(source)
    command = [os.environ["PROGRAM"], "script.py", *arguments]
    return subprocess.run(command, capture_output=True, text=True, timeout=time_limit)


def load(text):
    module = types.ModuleType("reverse")
    exec(text, vars(module))
    return module


def reverse(source, *options):
    """Returns the module that reverses f for x."""
    result = run(source, "f", "x", *options)
    assert result.returncode == 0, result.stderr
    return load(result.stdout)


def same(actual, expected):
    assert actual == expected, f"expected {expected!r}, but got {actual!r}"


def raised(error_type, call, /, *arguments, **named):
    """Returns the message of the error that the call has to raise."""
    try:
        result = call(*arguments, **named)
    except error_type as error:
        return str(error)
    raise AssertionError(f"expected a {error_type.__name__} for {arguments} and {named}, but got {result!r}")


type_error = functools.partial(raised, TypeError)
