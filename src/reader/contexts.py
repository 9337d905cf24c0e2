"""Finds the lines that may set Decimal's rounding."""
import ast
import sys

from reader.nodes import targets

# What the decimal module has that gives a context, which holds the way of rounding, or that puts one to use.
CONTEXT_SETTERS = {"setcontext", "localcontext"}
CONTEXT_NAMES = {*CONTEXT_SETTERS, "getcontext", "Context", "DefaultContext", "BasicContext", "ExtendedContext"}


class Contexts:
    """Finds what a script does with Decimal's contexts. It goes by names alone, whatever scope they're in."""

    def __init__(self, tree):
        self.nodes = list(ast.walk(tree))
        self.originals = {node.asname: node.name for node in self.nodes if isinstance(node, ast.alias) and node.asname}
        self.calls = {node.func: node for node in self.nodes if isinstance(node, ast.Call)}
        self.assigned = {target: node.value for node in self.nodes if isinstance(node, (ast.Assign, ast.AnnAssign))
                         for target in targets(node)}

    def first_rounding_line(self):
        """Returns the first line that may set the rounding, or None."""
        if not any(map(self.may_give_context, self.nodes)):
            return None
        return min((node.lineno for node in self.nodes if self.may_set_rounding(node)), default=None)

    def name(self, node):
        """Returns the last part of the name that the node reads, as it was before any `import ... as`."""
        match node:
            case ast.Name(ctx=ast.Load()):
                return self.originals.get(node.id, node.id)
            case ast.Attribute():
                return node.attr
        return None

    def may_give_context(self, node):
        match node:
            case ast.Import():
                return any(alias.name.partition(".")[0] not in sys.stdlib_module_names for alias in node.names)
            case ast.ImportFrom():
                return node.level > 0 or node.module.partition(".")[0] not in sys.stdlib_module_names
            case ast.Constant():  # getattr(decimal, "getcontext")
                return node.value in CONTEXT_NAMES
        return self.name(node) in CONTEXT_NAMES

    def may_set_rounding(self, node):
        match node:
            case ast.Attribute(attr="rounding", ctx=ast.Store()):
                return True
            case ast.Call() if self.name(node.func) in ("setattr", "__setattr__"):
                return not (len(node.args) >= 2 and isinstance(key := node.args[-2], ast.Constant)
                            and key.value != "rounding")
        return self.name(node) in CONTEXT_SETTERS and not self.is_plain(self.calls.get(node), set())

    def is_plain(self, node, seen):
        """Whether this context, or this call that sets one, plainly has no rounding of its own."""
        match node:
            case ast.Call(func=ast.Attribute(attr="copy", value=context)):
                return self.is_plain(context, seen)
            case ast.Call() if any(keyword.arg in ("rounding", None) for keyword in node.keywords):
                return False
            case ast.Call() if self.name(node.func) == "Context":  # Its second parameter is the rounding.
                return len(node.args) <= 1 and not any(isinstance(each, ast.Starred) for each in node.args)
            case ast.Call() if self.name(node.func) in ("getcontext", *CONTEXT_SETTERS):
                given = node.args + [keyword.value for keyword in node.keywords if keyword.arg == "ctx"]
                return all(self.is_plain(context, seen) for context in given)
            case _ if self.name(node) in ("DefaultContext", "ExtendedContext"):  # These round halves to even.
                return True
            case ast.Name() if node.id in seen:
                return True
            case ast.Name():
                seen.add(node.id)
                values = list(self.values_of(node.id))
                return bool(values) and all(self.is_plain(value, seen) for value in values)
        return False

    def values_of(self, name):
        """Yields the value of each variable with this name, or None where that isn't a plain assignment."""
        for node in self.nodes:
            match node:
                case ast.Name(id=bound, ctx=ast.Store()) | ast.arg(arg=bound) if bound == name:
                    yield self.assigned.get(node)
                case ast.alias() if (node.asname or node.name) == name:
                    yield None
