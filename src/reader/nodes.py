"""What the other modules all need to know of Python's tree."""
import ast


class Unsupported(Exception):
    """Holds the reason, which goes into the tree in place of the node."""


def position(node):
    return node.lineno, node.col_offset


def defaults(function):
    """Maps each of a function's named parameters to its default, or to None."""
    args = function.args
    positional = args.posonlyargs + args.args
    values = [None] * (len(positional) - len(args.defaults)) + args.defaults + args.kw_defaults
    return {arg.arg: value for arg, value in zip(positional + args.kwonlyargs, values)}


def targets(assignment):
    return assignment.targets if isinstance(assignment, ast.Assign) else [assignment.target]


def assignments(node):
    """Returns each name that an assignment sets, with its value."""
    pairs = []
    for target in targets(node):
        is_parallel = (isinstance(target, ast.Tuple) and isinstance(node.value, ast.Tuple)
                       and len(target.elts) == len(node.value.elts)
                       and not any(isinstance(item, ast.Starred) for item in node.value.elts))
        pairs += zip(target.elts, node.value.elts) if is_parallel else [(target, node.value)]
    if not all(isinstance(target, ast.Name) for target, _ in pairs):
        raise Unsupported("it doesn't give each name a value of its own")
    return [(target.id, value) for target, value in pairs]
