"""Runs an original script in exact arithmetic, as the model that its reverse is judged by."""
import ast
import math
import operator
import re
from decimal import Decimal
from fractions import Fraction

from common.watching import Watched

NO_RESULT = (ZeroDivisionError, AssertionError, ValueError, UnboundLocalError)


class Word(str):
    """Text that refuses arithmetic and ordering, some of which Python's own allows."""

    def refuse(self, _):
        raise TypeError

    __add__ = __mul__ = __rmul__ = __mod__ = __lt__ = __le__ = __gt__ = __ge__ = refuse


class Infinite:
    """Python's infinity, with none of its arithmetic, rounding or conversions."""

    def __init__(self, value):
        self.value = value

    def compare(self, relation, other):
        return relation(self.value, other.value if isinstance(other, (Infinite, Watched)) else other)

    def __repr__(self): return repr(self.value)
    def __neg__(self): return Infinite(-self.value)
    def __pos__(self): return self
    def __abs__(self): return Infinite(math.inf)
    def __eq__(self, other): return self.compare(operator.eq, other)
    def __lt__(self, other): return self.compare(operator.lt, other)
    def __le__(self, other): return self.compare(operator.le, other)
    def __gt__(self, other): return self.compare(operator.gt, other)
    def __ge__(self, other): return self.compare(operator.ge, other)


INFINITY = Infinite(math.inf)


class Reached(Exception):
    """The original has got to a step that a test replaced with `reached()`."""


def reached():
    raise Reached


def exactly(convert):
    """Returns the conversion without its rounding, and with TypeError for text that it can't read."""
    def call(value):
        if isinstance(value, str):
            try:
                convert(value)
            except (ValueError, ArithmeticError):
                raise TypeError
        return Fraction(int(value) if convert is int else value)
    return call


CONVERSIONS = {convert.__name__: exactly(convert) for convert in (float, int, Fraction, Decimal)}


class Exactly(ast.NodeTransformer):
    """Makes each number a Fraction and each text a Word, and keeps every step on its line."""

    def visit_Import(self, node):
        return None  # `original` gives these names their values.

    visit_ImportFrom = visit_Import

    def visit_Call(self, node):
        if isinstance(node.func, ast.Name) and node.func.id == "round":
            node.args[0] = self.visit(node.args[0])  # The number of places has to stay an int.
            return node
        return self.generic_visit(node)

    def visit_Constant(self, node):
        if node.value is None:
            return node
        kind, text = ("Word", node.value) if isinstance(node.value, str) else ("Fraction", str(+node.value))
        return ast.copy_location(ast.Call(ast.Name(kind, ast.Load()), [ast.Constant(text)], []), node)


def original(source, replaced_names=()):
    """Returns the function in exact arithmetic. It gives None where it would raise an error."""
    names = {"math": math, "Fraction": Fraction, "Word": Word, **dict(replaced_names)}
    exec(compile(ast.fix_missing_locations(Exactly().visit(ast.parse(source))), "script.py", "exec"), names)

    def call(x, others):
        try:
            return names["f"](x=x, **others)
        except NO_RESULT:
            return None
    return call


def with_infinite(source, **names):
    """Returns the original function, with an Infinite wherever the script writes infinity."""
    plain = re.sub(r"math\.inf|float\('(-?)inf'\)", lambda found: f"({found[1] or ''}inf)", source)
    return original(plain, {**CONVERSIONS, "inf": INFINITY, **names})
