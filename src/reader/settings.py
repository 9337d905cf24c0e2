"""Reads a value that's given by --set."""
from stet import Form

from reader.literals import INFINITIES, TooLarge, literal, written_number
from reader.nodes import Unsupported


def value_form(text):
    if len(text) >= 2 and text[0] == text[-1] and text[0] in "'\"":
        return literal(text[1:-1])
    if text in INFINITIES:
        return INFINITIES[text]
    if text.capitalize() in ("True", "False", "None") and text != text.capitalize():
        return Form.unsupported(f"""write {text.capitalize()}, or '"{text}"' if it's text""")
    try:
        return written_number({"True": "1", "False": "0"}.get(text, text))
    except TooLarge as reason:
        return Form.unsupported(str(reason))
    except Unsupported:
        return literal(None if text == "None" else text)
