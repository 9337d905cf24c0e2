"""Finds what a script defines, and decides what each name means."""
import ast
import builtins
import collections
import contextlib
import symtable
import types

from stet import Site

from reader.nodes import Unsupported, assignments, position

MAX_EXCERPT = 80
CO_GENERATOR = 0x20  # As in inspect, which would add a tenth to the time of a short run if it were imported.
DEFINITIONS = (ast.FunctionDef, ast.AsyncFunctionDef, ast.ClassDef)


class Module:
    """A script's tree, and the functions, constants, tables and imports at its top level."""

    def __init__(self, text):
        self.tree = ast.parse(text)
        self.lines = text.encode().split(b"\n")  # The tree's columns count bytes.
        self.binding_counts = collections.Counter([*names_bound(self.tree), *builtins_replaced_late(self.tree)])
        self.symbols = {(table.get_name(), table.get_lineno()): table
                        for table in symtable.symtable(text, "script", "exec").get_children()}
        self.imports = dict(imported_names(self.tree))
        self.stars = [node for node in ast.walk(self.tree) if isinstance(node, ast.alias) and node.name == "*"]
        self.functions = {node.name: node for node in self.tree.body
                          if isinstance(node, (ast.FunctionDef, ast.AsyncFunctionDef))}
        self.constants = {}
        self.tables = {}
        self.table_names = collections.defaultdict(list)  # Every name that a table has had.
        self.namings = set()  # The nodes that are assigned to those names.
        for node in self.tree.body:
            if isinstance(node, (ast.Assign, ast.AnnAssign)) and node.value:
                with contextlib.suppress(Unsupported):  # Its names are refused where they're read.
                    self.define(node)

        # Compiling finds the errors that parsing misses, and says which functions are generators.
        code = compile(text, "script", "exec")
        self.generators = {inner.co_name for inner in code.co_consts
                           if isinstance(inner, types.CodeType) and CO_GENERATOR & inner.co_flags}

    def define(self, assignment):
        pairs = assignments(assignment)
        # After `A, B = both = {}, {}`, a table could be changed through `both`.
        is_held = any(value is assignment.value and isinstance(value, ast.Tuple) for _, value in pairs)
        for name, value in pairs:
            table = self.tables.get(value.id) if isinstance(value, ast.Name) else value
            if isinstance(table, ast.Dict) and not is_held:
                self.tables[name] = table
                self.table_names[table].append(name)
                self.namings.add(value)
            else:
                self.constants[name] = value

    def text(self, node):
        """Returns the part of the node that's on its first line."""
        end = node.end_col_offset if node.end_lineno == node.lineno else None
        return self.lines[node.lineno - 1][node.col_offset:end].decode().strip()

    def site(self, node):
        text = self.text(node)
        is_cut = len(text) > MAX_EXCERPT or node.end_lineno > node.lineno
        return Site(node.lineno, text[:MAX_EXCERPT] + (" ..." if is_cut else ""))

    def check_stable(self, name, set_at=(0, 0)):
        """Refuses a name from outside the function, unless it can only mean one thing.

        An `import *` doesn't count if it comes before the position at which the name is known to be set.
        """
        if self.binding_counts[name] > 1:
            raise Unsupported(f"the script sets {name} in more than one place")
        if any(position(star) > set_at for star in self.stars):
            raise Unsupported(f"an `import *` may have replaced {name}")


class Scope:
    """Says what the names mean in one of the script's functions, or else at its top level."""

    def __init__(self, module, function=None):
        self.module = module
        self.local_names = set(module.symbols[function.name, function.lineno].get_locals() if function else ())

    def is_table(self, node):
        return (isinstance(node, ast.Name) and isinstance(node.ctx, ast.Load)
                and node.id in self.module.tables and node.id not in self.local_names)

    def library_name(self, node):
        """Returns the full name of the built-in or imported function that the node means, or None."""
        if isinstance(node, ast.Attribute) and isinstance(node.value, ast.Name):
            module = self.library_name(node.value)
            return module and f"{module}.{node.attr}"
        if isinstance(node, ast.Name) and node.id not in self.local_names:
            self.module.check_stable(node.id)
            if self.module.binding_counts[node.id]:
                return self.module.imports.get(node.id)
            if is_builtin(node.id):
                return node.id
        return None


def names_bound(tree):
    """Yields a name each time that the top level binds it, or that a function declares it global."""
    pending = [tree]
    while pending:
        match node := pending.pop():
            case ast.Name(ctx=ast.Store() | ast.Del()):
                yield node.id
            case ast.alias():
                yield node.asname or node.name.partition(".")[0]
            case ast.ExceptHandler(name=name) | ast.MatchAs(name=name) | ast.MatchStar(name=name):
                yield name
            case ast.MatchMapping():
                yield node.rest
        if isinstance(node, DEFINITIONS):
            yield node.name
            for inner in ast.walk(node):
                if isinstance(inner, ast.Global):
                    yield from inner.names
            # Defaults and decorators run at the top level.
            pending.extend(child for child in ast.iter_child_nodes(node) if not isinstance(child, ast.stmt))
        else:
            pending.extend(ast.iter_child_nodes(node))


def builtins_replaced_late(tree):
    """Yields each built-in name that's used above the script's own definition or import, where it may mean either."""
    for node in tree.body:
        if isinstance(node, DEFINITIONS):
            names = [node.name]
        elif isinstance(node, (ast.Import, ast.ImportFrom)):
            names = names_bound(node)
        else:
            continue
        for name in filter(is_builtin, names):
            uses = (inner for inner in ast.walk(tree) if isinstance(inner, ast.Name) and inner.id == name)
            if any(position(use) < position(node) for use in uses):
                yield name


def is_builtin(name):
    return hasattr(builtins, name)


def imported_names(tree):
    """Yields each name that the top level imports, with its full name, such as fractions.Fraction."""
    for node in tree.body:
        if isinstance(node, ast.Import):
            yield from ((alias.asname or alias.name, alias.name) for alias in node.names)
        elif isinstance(node, ast.ImportFrom) and node.level == 0:
            yield from ((alias.asname or alias.name, f"{node.module}.{alias.name}") for alias in node.names)
