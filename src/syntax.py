"""The Python side of syntax.stet: turns Python's tree into ours, and decides what each name means."""
import ast
import builtins
import collections
import contextlib
import importlib.util
import inspect
import symtable
import types
import warnings

from stet import (Action, Alternative, Arm, Assignment, Builtin, Expr, Form, Function, InvalidPython, Link, Lookup,
                  Operator, Parameter, Relation, Rounding, Row, Script, Site, Statement, Step)

from reader.contexts import Contexts
from reader.literals import CONVERSIONS, INFINITIES, converted_text, is_spelled, literal, readings, written_number
from reader.nodes import Unsupported, assignments, defaults, position
from reader.settings import value_form

MAX_DEPTH = 50  # A deeper tree may not be able to cross into Stet.
MAX_EXCERPT = 80

OPERATORS = {ast.Add: Operator.add, ast.Sub: Operator.subtract, ast.Mult: Operator.multiply,
             ast.Div: Operator.divide, ast.FloorDiv: Operator.floor_divide, ast.Mod: Operator.modulo,
             ast.Pow: Operator.power}
RELATIONS = {ast.Lt: Relation.below, ast.LtE: Relation.at_most, ast.Eq: Relation.equal,
             ast.NotEq: Relation.unequal, ast.GtE: Relation.at_least, ast.Gt: Relation.above}
BUILTINS = {"min": Builtin.min, "max": Builtin.max, "abs": Builtin.abs,
            **{name: Builtin.convert(conversion) for name, (conversion, _) in CONVERSIONS.items()}}
ROUNDINGS = {"math.floor": Rounding.floor, "math.ceil": Rounding.ceiling, "math.trunc": Rounding.truncate,
             "round": Rounding.nearest}
DEFINITIONS = (ast.FunctionDef, ast.AsyncFunctionDef, ast.ClassDef)

# None of these changes a table that it's given, or keeps hold of it.
READING_METHODS = {"get", "keys", "values", "items", "copy"}
READING_FUNCTIONS = {"print", "len", "str", "repr", "dict", "list", "tuple", "set", "frozenset", "sorted", "reversed",
                     "enumerate", "zip", "iter", "json.dump", "json.dumps", "pprint.pprint"}
READING_SYNTAX = (ast.Compare, ast.BinOp, ast.UnaryOp, ast.If, ast.Assert, ast.For, ast.comprehension, ast.Starred,
                  ast.FormattedValue)


def parse(source):
    try:
        with warnings.catch_warnings(action="ignore"):
            module = Module(importlib.util.decode_source(source))
    except SyntaxError as error:
        place = f"line {error.lineno}: " if error.lineno else ""
        raise InvalidPython(place + error.msg)
    except (ValueError, LookupError) as error:
        raise InvalidPython(str(error))
    except (RecursionError, MemoryError):
        raise InvalidPython("it's nested too deeply for Python to read")
    return module.script()


def parse_value(text):
    return Expr(Site(0, text), value_form(text))


def read_numbers(text):
    return list(readings(ast.literal_eval(text)))


def names_bound(tree):
    """Yields a name each time that the top level binds it, or that a function declares it global."""
    pending = [tree]
    while pending:
        match node := pending.pop():
            case ast.Name(ctx=ast.Store() | ast.Del()):
                yield node.id
            case ast.alias():
                yield node.asname or node.name.partition(".")[0]
            case ast.ExceptHandler(name=name) | ast.MatchAs(name=name) | ast.MatchStar(name=name):
                yield name
            case ast.MatchMapping():
                yield node.rest
        if isinstance(node, DEFINITIONS):
            yield node.name
            for inner in ast.walk(node):
                if isinstance(inner, ast.Global):
                    yield from inner.names
            # Defaults and decorators run at the top level.
            pending.extend(child for child in ast.iter_child_nodes(node) if not isinstance(child, ast.stmt))
        else:
            pending.extend(ast.iter_child_nodes(node))


def builtins_replaced_late(tree):
    """Yields each built-in name that's used above the script's own definition or import, where it may mean either."""
    for node in tree.body:
        if isinstance(node, DEFINITIONS):
            names = [node.name]
        elif isinstance(node, (ast.Import, ast.ImportFrom)):
            names = names_bound(node)
        else:
            continue
        for name in filter(is_builtin, names):
            uses = (inner for inner in ast.walk(tree) if isinstance(inner, ast.Name) and inner.id == name)
            if any(position(use) < position(node) for use in uses):
                yield name


def is_builtin(name):
    return hasattr(builtins, name)


def imported_names(tree):
    """Yields each name that the top level imports, with its full name, such as fractions.Fraction."""
    for node in tree.body:
        if isinstance(node, ast.Import):
            yield from ((alias.asname or alias.name, alias.name) for alias in node.names)
        elif isinstance(node, ast.ImportFrom) and node.level == 0:
            yield from ((alias.asname or alias.name, f"{node.module}.{alias.name}") for alias in node.names)


class Module:
    def __init__(self, text):
        self.tree = ast.parse(text)
        self.lines = text.encode().split(b"\n")  # The tree's columns count bytes.
        self.binding_counts = collections.Counter([*names_bound(self.tree), *builtins_replaced_late(self.tree)])
        self.symbols = {(table.get_name(), table.get_lineno()): table
                        for table in symtable.symtable(text, "script", "exec").get_children()}
        self.imports = dict(imported_names(self.tree))
        self.stars = [node for node in ast.walk(self.tree) if isinstance(node, ast.alias) and node.name == "*"]
        self.functions = {node.name: node for node in self.tree.body
                          if isinstance(node, (ast.FunctionDef, ast.AsyncFunctionDef))}
        self.constants = {}
        self.tables = {}
        self.table_names = collections.defaultdict(list)  # Every name that a table has had.
        self.namings = set()  # The nodes that are assigned to those names.
        for node in self.tree.body:
            if isinstance(node, (ast.Assign, ast.AnnAssign)) and node.value:
                with contextlib.suppress(Unsupported):  # Its names are refused where they're read.
                    self.define(node)
        self.changes = dict(self.table_changes()) if self.tables else {}

        # Compiling finds the errors that parsing misses, and says which functions are generators.
        code = compile(text, "script", "exec")
        self.generators = {inner.co_name for inner in code.co_consts
                           if isinstance(inner, types.CodeType) and inspect.CO_GENERATOR & inner.co_flags}

    def define(self, assignment):
        pairs = assignments(assignment)
        # After `A, B = both = {}, {}`, a table could be changed through `both`.
        is_held = any(value is assignment.value and isinstance(value, ast.Tuple) for _, value in pairs)
        for name, value in pairs:
            table = self.tables.get(value.id) if isinstance(value, ast.Name) else value
            if isinstance(table, ast.Dict) and not is_held:
                self.tables[name] = table
                self.table_names[table].append(name)
                self.namings.add(value)
            else:
                self.constants[name] = value

    def table_changes(self):
        """Yields a table's name and a line, wherever the script may change it or hands it to code that may."""
        pending = [(self.tree, Scope(self, set()))]
        while pending:
            parent, outer = pending.pop()
            is_function = isinstance(parent, ast.FunctionDef) and self.functions.get(parent.name) is parent
            inner = self.inside(parent) if is_function else outer
            for node in ast.iter_child_nodes(parent):
                scope = inner if isinstance(node, ast.stmt) else outer  # Defaults don't see a function's locals.
                if scope.is_table(node) and not scope.only_reads(parent, node):
                    yield node.id, node.lineno
                pending.append((node, scope))

    def script(self):
        return Script({name: self.function(node) for name, node in self.functions.items()},
                      {name: self.top_level(node) for name, node in self.constants.items()},
                      {name: self.rows(node) for name, node in self.tables.items()},
                      {ascii(node.value): list(readings(node.value)) for node in ast.walk(self.tree)
                       if isinstance(node, ast.Constant) and isinstance(node.value, str)},
                      Contexts(self.tree).first_rounding_line())

    def top_level(self, node):
        return Scope(self, set()).expression(node, 0)

    def inside(self, function):
        return Scope(self, set(self.symbols[function.name, function.lineno].get_locals()))

    def rows(self, table):
        return [Row(self.top_level(key) if key else self.spread(value), self.top_level(value))
                for key, value in zip(table.keys, table.values)]

    def spread(self, node):
        return Expr(self.site(node), Form.unsupported("`**` doesn't write its keys out"))

    def text(self, node):
        """Returns the part of the node that's on its first line."""
        end = node.end_col_offset if node.end_lineno == node.lineno else None
        return self.lines[node.lineno - 1][node.col_offset:end].decode().strip()

    def site(self, node):
        text = self.text(node)
        is_cut = len(text) > MAX_EXCERPT or node.end_lineno > node.lineno
        return Site(node.lineno, text[:MAX_EXCERPT] + (" ..." if is_cut else ""))

    def check_stable(self, name):
        """Refuses a name from outside the function, unless it can only mean one thing."""
        if self.binding_counts[name] > 1:
            raise Unsupported(f"the script sets {name} in more than one place")
        if self.stars:
            raise Unsupported(f"an `import *` may have replaced {name}")

    def check_unchanged(self, name):
        """Refuses a table, unless it's sure to have just the rows that are written in it."""
        for each in self.table_names[self.tables[name]]:
            self.check_stable(each)
            if each in self.changes:
                raise Unsupported(f"line {self.changes[each]} may change {name}, or hands it to code that may")

    def function(self, node):
        parameters = [Parameter(name, default and self.top_level(default), self.stand_ins(default) if default else [])
                      for name, default in defaults(node).items()]
        try:
            self.check_plain(node)
        except Unsupported as reason:
            return Function(parameters, [Statement(self.site(node), Action.unsupported(str(reason)))])

        return Function(parameters, self.inside(node).block(node.body, 0))

    def stand_ins(self, default):
        """Returns both infinities if the default is made from one, and some text if it's written as text."""
        forms = []
        if any(map(self.mentions_infinity, self.made_from(default, ast.iter_child_nodes))):
            forms += INFINITIES.values()
        if any(map(gives_text, self.made_from(default, text_operands))):
            forms.append(literal(self.text(default)))
        return [Expr(self.site(default), form) for form in forms]

    def made_from(self, root, parts_of):
        """Returns the node and its parts, with those of each constant, table and function that they name."""
        definitions = collections.ChainMap(self.constants, self.tables, self.functions)
        found, pending = set(), [root]
        while pending:
            if (node := pending.pop()) not in found:
                found.add(node)
                pending += parts_of(node)
                if isinstance(node, ast.Name) and node.id in definitions:
                    pending.append(definitions[node.id])
        return found

    def mentions_infinity(self, node):
        match node:
            case ast.Name(id=word) | ast.Attribute(attr=word) | ast.Constant(value=str(word)):
                return is_spelled(self.imports.get(word, word).rpartition(".")[2], "inf|infinity")
        return False

    def check_plain(self, node):
        if self.binding_counts[node.name] > 1:
            raise Unsupported(f"the script sets {node.name} in more than one place")
        if any(position(star) > position(node) for star in self.stars):
            raise Unsupported(f"an `import *` may have replaced {node.name}")
        if node.decorator_list:
            raise Unsupported("a decorator may change what it returns")
        if isinstance(node, ast.AsyncFunctionDef) or node.name in self.generators:
            raise Unsupported("an async function or a generator doesn't return a number")
        if node.args.vararg or node.args.kwarg:
            raise Unsupported("it takes any number of arguments")


class Scope:
    """Translates the code of one function, or of the top level, which has no locals."""

    def __init__(self, module, local_names):
        self.module = module
        self.local_names = local_names

    def block(self, nodes, depth):
        return [self.statement(node, depth + 1) for node in nodes if not does_nothing(node)]

    def statement(self, node, depth):
        try:
            action = self.action(node, depth)
        except Unsupported as reason:
            action = Action.unsupported(str(reason))
        return Statement(self.module.site(node), action)

    def action(self, node, depth):
        check_depth(depth)
        match node:
            case ast.Assign() | ast.AnnAssign():
                return Action.assign([Assignment(name, self.expression(value, depth))
                                      for name, value in assignments(node)])
            case ast.AugAssign(target=ast.Name()):
                value = ast.copy_location(ast.BinOp(node.target, node.op, node.value), node)
                return Action.assign([Assignment(node.target.id, self.expression(value, depth))])
            case ast.If():
                arms, rest = [], [node]
                while len(rest) == 1 and isinstance(arm := rest[0], ast.If):
                    arms.append(Arm(self.expression(arm.test, depth), self.block(arm.body, depth)))
                    rest = arm.orelse
                return Action.branch(arms, self.block(rest, depth))
            case ast.Assert():
                failure = Statement(self.module.site(node), Action.raise_error)
                return Action.branch([Arm(self.expression(node.test, depth), [])], [failure])
            case ast.Return():
                value = node.value or ast.copy_location(ast.Constant(None), node)
                return Action.give(self.expression(value, depth))
            case ast.Raise():
                return Action.raise_error
            case ast.For() | ast.While():
                raise Unsupported("it's a loop")
        raise Unsupported("it isn't an assignment, if, return, raise or assert")

    def expression(self, node, depth):
        try:
            form = self.form(node, depth + 1)
        except Unsupported as reason:
            form = Form.unsupported(str(reason))
        return Expr(self.module.site(node), form)

    def form(self, node, depth):
        check_depth(depth)

        def inner(child, added_levels=0):
            return self.expression(child, depth + added_levels)

        match node:
            case ast.Constant(value=int()):
                return Form.number(int(node.value), 1)
            case ast.Constant(value=float()):
                return written_number(self.module.text(node))
            case ast.Constant(value=str() | None):
                return literal(node.value)
            case ast.Name() | ast.Attribute() | ast.Call() if (infinity := self.infinity(node)) is not None:
                return infinity
            case ast.Name():
                return self.name(node.id)
            case ast.UnaryOp(op=ast.UAdd()):
                return Form.builtin(Builtin.plus, [inner(node.operand)])
            case ast.UnaryOp(op=ast.USub()):
                return Form.negate(inner(node.operand))
            case ast.UnaryOp(op=ast.Not()):
                return Form.invert(inner(node.operand))
            case ast.BinOp() if type(node.op) in OPERATORS:
                steps = []
                while isinstance(node, ast.BinOp) and type(node.op) in OPERATORS:
                    steps.append(Step(self.module.site(node), OPERATORS[type(node.op)], inner(node.right)))
                    node = node.left
                return Form.arithmetic(inner(node), steps[::-1])
            case ast.Compare() if all(type(op) in RELATIONS for op in node.ops):
                links = [Link(RELATIONS[type(op)], inner(operand)) for op, operand in zip(node.ops, node.comparators)]
                return Form.comparison(inner(node.left), links)
            case ast.Compare(ops=[ast.Is() | ast.IsNot() as op], comparators=[ast.Constant(value=None) as none]):
                relation = Relation.equal if isinstance(op, ast.Is) else Relation.unequal
                return Form.comparison(inner(node.left), [Link(relation, inner(none))])
            case ast.Compare(ops=[ast.In() | ast.NotIn() as op], comparators=[items]) if self.lists_literals(items):
                site, left = self.module.site(node), inner(node.left, added_levels=2)
                found = Form.disjunction([Expr(site, Form.comparison(left, [Link(Relation.equal, inner(item, 2))]))
                                          for item in items.elts])
                return found if isinstance(op, ast.In) else Form.invert(Expr(site, found))
            case ast.Subscript(value=table) if self.is_table(table):
                return self.lookup(table.id, Lookup.index, [inner(node.slice)])
            case ast.Call(func=ast.Attribute(value=table, attr="get")) if self.is_table(table):
                if node.keywords or len(node.args) not in (1, 2):
                    raise Unsupported("get can't be reversed with these arguments")
                return self.lookup(table.id, Lookup.get, [inner(argument) for argument in node.args])
            case ast.Compare(ops=[ast.In() | ast.NotIn() as op], comparators=[table]) if self.is_table(table):
                found = self.lookup(table.id, Lookup.contains, [inner(node.left, added_levels=1)])
                return found if isinstance(op, ast.In) else Form.invert(Expr(self.module.site(node), found))
            case ast.Subscript(value=ast.Subscript()):
                raise Unsupported("it looks in a list or a table that's inside another")
            case ast.BoolOp():
                join = Form.conjunction if isinstance(node.op, ast.And) else Form.disjunction
                return join([inner(value) for value in node.values])
            case ast.IfExp():
                alternatives = []
                while isinstance(node, ast.IfExp):
                    alternatives.append(Alternative(inner(node.test), inner(node.body)))
                    node = node.orelse
                return Form.choice(alternatives, inner(node))
            case ast.Call(func=ast.Name(id=name)) if name in self.module.functions and name not in self.local_names:
                self.module.check_stable(name)
                arguments = arguments_by_name(self.module.functions[name], node)
                return Form.call(name, [Assignment(key, inner(value)) for key, value in arguments.items()])
            case ast.Call():
                return self.library_call(node, inner)
        raise Unsupported("it isn't linear arithmetic, a comparison, a cap or a minimum")

    def name(self, name):
        if name in self.local_names:
            return Form.local(name)
        self.module.check_stable(name)
        if name in self.module.constants:
            return Form.constant(name)
        if name in self.module.tables:
            raise Unsupported("a table can only have a key looked up in it")
        raise Unsupported("it isn't an input, a variable or a constant of this script")

    def is_table(self, node):
        return (isinstance(node, ast.Name) and isinstance(node.ctx, ast.Load)
                and node.id in self.module.tables and node.id not in self.local_names)

    def lookup(self, name, kind, arguments):
        self.module.check_unchanged(name)
        return Form.lookup(name, kind, arguments)

    def only_reads(self, parent, table):
        """Whether the parent plainly can't change the table that this child of it names."""
        match parent:
            case ast.Subscript(ctx=ast.Load()):
                return parent.value is table
            case ast.Attribute():
                return parent.attr in READING_METHODS
            case ast.keyword():
                return parent.arg is None  # **table
            case ast.Dict():
                return (None, table) in zip(parent.keys, parent.values)
            case ast.Call(func=ast.Attribute(value=ast.Constant(value=str()))):  # ", ".join(table)
                return True
            case ast.Call():
                with contextlib.suppress(Unsupported):
                    name = self.library_name(parent.func)
                    return name in READING_FUNCTIONS or (name in ("min", "max") and len(parent.args) == 1)
        return isinstance(parent, READING_SYNTAX) or table in self.module.namings

    def infinity(self, node):
        """Returns the infinity that the node spells, or None."""
        match node:
            case ast.Name() | ast.Attribute(attr="inf") if self.library_name(node) == "math.inf":
                return Form.infinity
            case ast.Call(args=[ast.Constant(value=text)], keywords=[]) if text in INFINITIES:
                return INFINITIES[text] if self.library_name(node.func) == "float" else None
        return None

    def lists_literals(self, node):
        def is_literal(item):
            signed = item.operand if isinstance(item, ast.UnaryOp) and isinstance(item.op, ast.USub) else item
            return isinstance(item, ast.Constant) or self.infinity(signed) is not None

        return (isinstance(node, (ast.Tuple, ast.List, ast.Set)) and len(node.elts) > 0
                and all(map(is_literal, node.elts)))

    def library_call(self, node, inner):
        name = self.library_name(node.func)
        if name not in BUILTINS and name not in ROUNDINGS:
            raise Unsupported("it calls a function whose reverse isn't known")
        if node.keywords:
            raise Unsupported(f"{name} can't be reversed with keyword arguments")

        match name, node.args:
            case "round", [value, digits]:  # It's several steps, which count toward MAX_DEPTH.
                return Form.rounded_to_digits(inner(value, added_levels=2), inner(digits, added_levels=3))
            case _, [value] if name in ROUNDINGS:
                return Form.rounded(ROUNDINGS[name], inner(value))
            case "min" | "max", [ast.List(elts=[_, *_] as items) | ast.Tuple(elts=[_, *_] as items)]:
                return Form.builtin(BUILTINS[name], [inner(item) for item in items])
            case "min" | "max", [_, _, *_]:
                return Form.builtin(BUILTINS[name], [inner(argument) for argument in node.args])
            case "fractions.Fraction", [top, bottom]:
                return Form.arithmetic(inner(top), [Step(self.module.site(node), Operator.divide, inner(bottom))])
            case "float" | "fractions.Fraction" | "decimal.Decimal", [ast.Constant(value=str(text))]:
                return converted_text(text, name)
            case _, [argument] if name not in ("min", "max"):
                return Form.builtin(BUILTINS[name], [inner(argument)])
        raise Unsupported(f"{name} can't be reversed with these arguments")

    def library_name(self, node):
        """Returns the full name of the built-in or imported function that the node means, or None."""
        if isinstance(node, ast.Attribute) and isinstance(node.value, ast.Name):
            module = self.library_name(node.value)
            return module and f"{module}.{node.attr}"
        if isinstance(node, ast.Name) and node.id not in self.local_names:
            self.module.check_stable(node.id)
            if self.module.binding_counts[node.id]:
                return self.module.imports.get(node.id)
            if is_builtin(node.id):
                return node.id
        return None


def text_operands(node):
    """Returns the parts of a node that may make it text by being text, as in `a + b` and `a.strip()`."""
    match node:
        case ast.BinOp():
            return [node.left, node.right]
        case ast.Call(func=ast.Attribute(value=owner)):
            return [owner]
    return []


def gives_text(node):
    match node:
        case ast.Constant(value=str()) | ast.JoinedStr() | ast.Call(func=ast.Name(id="str")):
            return True
    return False


def check_depth(depth):
    if depth > MAX_DEPTH:
        raise Unsupported(f"it's nested more than {MAX_DEPTH} levels deep")


def does_nothing(node):
    match node:
        case ast.Pass() | ast.Expr(value=ast.Constant()) | ast.AnnAssign(target=ast.Name(), value=None):
            return True
    return False


def arguments_by_name(function, call):
    args = function.args
    by_position = {arg.arg: value for arg, value in zip(args.posonlyargs + args.args, call.args)}
    by_keyword = {keyword.arg: keyword.value for keyword in call.keywords}
    free = {arg.arg for arg in args.args + args.kwonlyargs} - by_position.keys()
    given = by_position | by_keyword
    is_complete = all(default or name in given for name, default in defaults(function).items())
    if len(by_position) < len(call.args) or not by_keyword.keys() <= free or not is_complete:
        raise Unsupported(f"its arguments can't be matched with the parameters of {function.name}")
    return given
