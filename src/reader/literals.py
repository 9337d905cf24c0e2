"""Reads numbers, text and None as they're written, in a script or by --set."""
import re
from decimal import Decimal
from fractions import Fraction

from stet import Builtin, Conversion, Expr, Form, Literal, Reading, Site

from reader.nodes import Unsupported

CONVERSIONS = {"int": (Conversion.int, int), "float": (Conversion.float, float),
               "fractions.Fraction": (Conversion.fraction, Fraction), "decimal.Decimal": (Conversion.decimal, Decimal)}
INFINITIES = {"inf": Form.infinity, "-inf": Form.negate(Expr(Site(0, "inf"), Form.infinity))}


class TooLarge(Unsupported):
    """The text is a number, but it would take too long to work out."""


def literal(value):
    """Returns the form of text or None."""
    return Form.literal(Literal.none_value if value is None else Literal.text(ascii(value)))


def written_number(text):
    """Returns a number's value as it's written, so that 0.1 is a tenth."""
    if re.fullmatch(r"[-+]?(\d+(\.\d*)?|\.\d+)[eE][-+]?0*[1-9]\d{5,}", text.replace("_", "").strip()):
        raise TooLarge("its exponent is too large")
    try:
        return Form.number(*Fraction(text).as_integer_ratio())
    except (ValueError, ZeroDivisionError):
        raise Unsupported("it can't be read as a finite number")


def converted_text(text, name):
    """Returns the named conversion of the number that it reads from the text, without rounding."""
    number = written_number(text)
    conversion, convert = CONVERSIONS[name]
    try:
        convert(text)
    except (ValueError, ArithmeticError):
        raise Unsupported("it can't be read as a finite number")
    return Form.builtin(Builtin.convert(conversion), [Expr(Site(0, text), number)])


def readings(text):
    for name, (conversion, convert) in CONVERSIONS.items():
        try:
            yield Reading(conversion, Expr(Site(0, text), converted_text(text, name)))
        except Unsupported as reason:
            if isinstance(reason, TooLarge) or (convert in (float, Decimal) and is_spelled(text, "inf|infinity|nan")):
                yield Reading(conversion, None)


def is_spelled(text, words):
    return re.fullmatch(rf"\s*[-+]?({words})\s*", text, re.IGNORECASE)
