"""Guesses whether a default that can't be worked out may be infinity or text."""
import ast
import collections

from stet import Expr

from reader.literals import INFINITIES, is_spelled, literal


def stand_ins(module, default):
    """Returns both infinities if the default is made from one, and some text if it's written as text."""
    forms = []
    if any(mentions_infinity(module, node) for node in made_from(module, default, ast.iter_child_nodes)):
        forms += INFINITIES.values()
    if any(map(gives_text, made_from(module, default, text_operands))):
        forms.append(literal(module.text(default)))
    return [Expr(module.site(default), form) for form in forms]


def made_from(module, root, parts_of):
    """Returns the node and its parts, with those of each constant, table and function that they name."""
    definitions = collections.ChainMap(module.constants, module.tables, module.functions)
    found, pending = set(), [root]
    while pending:
        if (node := pending.pop()) not in found:
            found.add(node)
            pending += parts_of(node)
            if isinstance(node, ast.Name) and node.id in definitions:
                pending.append(definitions[node.id])
    return found


def mentions_infinity(module, node):
    match node:
        case ast.Name(id=word) | ast.Attribute(attr=word) | ast.Constant(value=str(word)):
            return is_spelled(module.imports.get(word, word).rpartition(".")[2], "inf|infinity")
    return False


def text_operands(node):
    """Returns the parts of a node that may make it text by being text, as in `a + b` and `a.strip()`."""
    match node:
        case ast.BinOp():
            return [node.left, node.right]
        case ast.Call(func=ast.Attribute(value=owner)):
            return [owner]
    return []


def gives_text(node):
    match node:
        case ast.Constant(value=str()) | ast.JoinedStr() | ast.Call(func=ast.Name(id="str")):
            return True
    return False
