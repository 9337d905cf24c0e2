"""Finds the lines that may change a table."""
import ast
import contextlib

from reader.names import Scope
from reader.nodes import Unsupported

# None of these changes a table that it's given, or keeps hold of it.
READING_METHODS = {"get", "keys", "values", "items", "copy"}
READING_FUNCTIONS = {"print", "len", "str", "repr", "dict", "list", "tuple", "set", "frozenset", "sorted", "reversed",
                     "enumerate", "zip", "iter", "json.dump", "json.dumps", "pprint.pprint"}
READING_SYNTAX = (ast.Compare, ast.BinOp, ast.UnaryOp, ast.If, ast.Assert, ast.For, ast.comprehension, ast.Starred,
                  ast.FormattedValue)


class TableChanges:
    def __init__(self, module):
        self.module = module
        self.lines = dict(find_changes(module)) if module.tables else {}

    def check_unchanged(self, name):
        """Refuses a table, unless it's sure to have just the rows that are written in it."""
        for each in self.module.table_names[self.module.tables[name]]:
            self.module.check_stable(each)
            if each in self.lines:
                raise Unsupported(f"line {self.lines[each]} may change {name}, or hands it to code that may")


def find_changes(module):
    """Yields a table's name and a line, wherever the script may change it or hands it to code that may."""
    pending = [(module.tree, Scope(module))]
    while pending:
        parent, outer = pending.pop()
        is_function = isinstance(parent, ast.FunctionDef) and module.functions.get(parent.name) is parent
        inner = Scope(module, parent) if is_function else outer
        for node in ast.iter_child_nodes(parent):
            scope = inner if isinstance(node, ast.stmt) else outer  # Defaults don't see a function's locals.
            if scope.is_table(node) and not only_reads(scope, parent, node):
                yield node.id, node.lineno
            pending.append((node, scope))


def only_reads(scope, parent, table):
    """Whether the parent plainly can't change the table that this child of it names."""
    match parent:
        case ast.Subscript(ctx=ast.Load()):
            return parent.value is table
        case ast.Attribute():
            return parent.attr in READING_METHODS
        case ast.keyword():
            return parent.arg is None  # **table
        case ast.Dict():
            return (None, table) in zip(parent.keys, parent.values)
        case ast.Call(func=ast.Attribute(value=ast.Constant(value=str()))):  # ", ".join(table)
            return True
        case ast.Call():
            with contextlib.suppress(Unsupported):
                name = scope.library_name(parent.func)
                return name in READING_FUNCTIONS or (name in ("min", "max") and len(parent.args) == 1)
    return isinstance(parent, READING_SYNTAX) or table in scope.module.namings
