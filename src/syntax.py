"""The Python side of syntax.stet: turns Python's tree into ours. What that has to find out first is in reader/."""
import ast
import importlib.util
import warnings

from stet import (Action, Alternative, Arm, Assignment, Builtin, Expr, Form, Function, InvalidPython, Link, Lookup,
                  Operator, Parameter, Relation, Rounding, Row, Script, Site, Statement, Step)

from reader.contexts import Contexts
from reader.guesses import stand_ins
from reader.literals import CONVERSIONS, INFINITIES, converted_text, literal, readings, written_number
from reader.names import Module, Scope
from reader.nodes import Unsupported, assignments, defaults, position
from reader.settings import value_form
from reader.table_changes import TableChanges

MAX_DEPTH = 50  # A deeper tree may not be able to cross into Stet.
NOT_LINEAR = "it isn't linear arithmetic, a comparison, a cap or a minimum"

OPERATORS = {ast.Add: Operator.add, ast.Sub: Operator.subtract, ast.Mult: Operator.multiply,
             ast.Div: Operator.divide, ast.FloorDiv: Operator.floor_divide, ast.Mod: Operator.modulo,
             ast.Pow: Operator.power}
RELATIONS = {ast.Lt: Relation.below, ast.LtE: Relation.at_most, ast.Eq: Relation.equal,
             ast.NotEq: Relation.unequal, ast.GtE: Relation.at_least, ast.Gt: Relation.above}
BUILTINS = {"min": Builtin.min, "max": Builtin.max, "abs": Builtin.abs,
            **{name: Builtin.convert(conversion) for name, (conversion, _) in CONVERSIONS.items()}}
ROUNDINGS = {"math.floor": Rounding.floor, "math.ceil": Rounding.ceiling, "math.trunc": Rounding.truncate,
             "round": Rounding.nearest}


def parse(source):
    try:
        with warnings.catch_warnings(action="ignore"):
            module = Module(importlib.util.decode_source(source))
    except SyntaxError as error:
        place = f"line {error.lineno}: " if error.lineno else ""
        raise InvalidPython(place + error.msg)
    except (ValueError, LookupError) as error:
        raise InvalidPython(str(error))
    except (RecursionError, MemoryError):
        raise InvalidPython("it's nested too deeply for Python to read")
    return translate(module)


def parse_value(text):
    return Expr(Site(0, text), value_form(text))


def read_numbers(text):
    return list(readings(ast.literal_eval(text)))


def translate(module):
    changes = TableChanges(module)
    top_level = Translator(Scope(module), changes)
    return Script({name: top_level.function(node) for name, node in module.functions.items()},
                  {name: top_level.expression(node, 0) for name, node in module.constants.items()},
                  {name: top_level.rows(node) for name, node in module.tables.items()},
                  {ascii(node.value): list(readings(node.value)) for node in ast.walk(module.tree)
                   if isinstance(node, ast.Constant) and isinstance(node.value, str)},
                  Contexts(module.tree).first_rounding_line())


class Translator:
    """Translates the code of one function, or of the top level."""

    def __init__(self, scope, changes):
        self.scope = scope
        self.module = scope.module
        self.changes = changes

    def function(self, node):
        """This is for the top level's translator, since that's where the defaults are worked out."""
        parameters = [self.parameter(name, default) for name, default in defaults(node).items()]
        try:
            self.check_plain(node)
        except Unsupported as reason:
            return Function(parameters, [Statement(self.module.site(node), Action.unsupported(str(reason)))])

        inside = Translator(Scope(self.module, node), self.changes)
        return Function(parameters, inside.block(node.body, 0))

    def parameter(self, name, default):
        if default is None:
            return Parameter(name, None, [])
        return Parameter(name, self.expression(default, 0), stand_ins(self.module, default))

    def check_plain(self, function):
        self.module.check_stable(function.name, set_at=position(function))
        if function.decorator_list:
            raise Unsupported("a decorator may change what it returns")
        if isinstance(function, ast.AsyncFunctionDef) or function.name in self.module.generators:
            raise Unsupported("an async function or a generator doesn't return a number")
        if function.args.vararg or function.args.kwarg:
            raise Unsupported("it takes any number of arguments")

    def rows(self, table):
        return [Row(self.expression(key, 0) if key else self.spread(value), self.expression(value, 0))
                for key, value in zip(table.keys, table.values)]

    def spread(self, node):
        return Expr(self.module.site(node), Form.unsupported("`**` doesn't write its keys out"))

    def block(self, nodes, depth):
        return [self.statement(node, depth + 1) for node in nodes if not does_nothing(node)]

    def statement(self, node, depth):
        try:
            action = self.action(node, depth)
        except Unsupported as reason:
            action = Action.unsupported(str(reason))
        return Statement(self.module.site(node), action)

    def action(self, node, depth):
        check_depth(depth)
        match node:
            case ast.Assign() | ast.AnnAssign():
                return Action.assign([Assignment(name, self.expression(value, depth))
                                      for name, value in assignments(node)])
            case ast.AugAssign(target=ast.Name()):
                value = ast.copy_location(ast.BinOp(node.target, node.op, node.value), node)
                return Action.assign([Assignment(node.target.id, self.expression(value, depth))])
            case ast.If():
                arms, rest = [], [node]
                while len(rest) == 1 and isinstance(arm := rest[0], ast.If):
                    arms.append(Arm(self.expression(arm.test, depth), self.block(arm.body, depth)))
                    rest = arm.orelse
                return Action.branch(arms, self.block(rest, depth))
            case ast.Assert():
                failure = Statement(self.module.site(node), Action.raise_error)
                return Action.branch([Arm(self.expression(node.test, depth), [])], [failure])
            case ast.Return():
                value = node.value or ast.copy_location(ast.Constant(None), node)
                return Action.give(self.expression(value, depth))
            case ast.Raise():
                return Action.raise_error
            case ast.For() | ast.While():
                raise Unsupported("it's a loop")
        raise Unsupported("it isn't an assignment, if, return, raise or assert")

    def expression(self, node, depth):
        try:
            form = self.form(node, depth + 1)
        except Unsupported as reason:
            form = Form.unsupported(str(reason))
        return Expr(self.module.site(node), form)

    def expressions(self, nodes, depth):
        return [self.expression(node, depth) for node in nodes]

    def form(self, node, depth):
        check_depth(depth)
        if (infinity := self.infinity(node)) is not None:
            return infinity

        match node:
            case ast.Constant():
                return self.constant(node)
            case ast.Name():
                return self.name(node.id)
            case ast.UnaryOp():
                return self.unary(node, depth)
            case ast.BinOp() if type(node.op) in OPERATORS:
                return self.arithmetic(node, depth)
            case ast.Compare():
                return self.comparison(node, depth)
            case ast.BoolOp():
                join = Form.conjunction if isinstance(node.op, ast.And) else Form.disjunction
                return join(self.expressions(node.values, depth))
            case ast.IfExp():
                return self.choice(node, depth)
            case ast.Subscript():
                return self.subscript(node, depth)
            case ast.Call():
                return self.call(node, depth)
        raise Unsupported(NOT_LINEAR)

    def infinity(self, node):
        """Returns the infinity that the node spells, or None."""
        match node:
            case ast.Name() | ast.Attribute(attr="inf") if self.scope.library_name(node) == "math.inf":
                return Form.infinity
            case ast.Call(args=[ast.Constant(value=text)], keywords=[]) if text in INFINITIES:
                return INFINITIES[text] if self.scope.library_name(node.func) == "float" else None
        return None

    def constant(self, node):
        match node.value:
            case int():
                return Form.number(int(node.value), 1)
            case float():
                return written_number(self.module.text(node))
            case str() | None:
                return literal(node.value)
        raise Unsupported(NOT_LINEAR)

    def name(self, name):
        if name in self.scope.local_names:
            return Form.local(name)
        self.module.check_stable(name)
        if name in self.module.constants:
            return Form.constant(name)
        if name in self.module.tables:
            raise Unsupported("a table can only have a key looked up in it")
        raise Unsupported("it isn't an input, a variable or a constant of this script")

    def unary(self, node, depth):
        match node.op:
            case ast.UAdd():
                return Form.builtin(Builtin.plus, [self.expression(node.operand, depth)])
            case ast.USub():
                return Form.negate(self.expression(node.operand, depth))
            case ast.Not():
                return Form.invert(self.expression(node.operand, depth))
        raise Unsupported(NOT_LINEAR)

    def arithmetic(self, node, depth):
        steps = []
        while isinstance(node, ast.BinOp) and type(node.op) in OPERATORS:
            steps.append(Step(self.module.site(node), OPERATORS[type(node.op)], self.expression(node.right, depth)))
            node = node.left
        return Form.arithmetic(self.expression(node, depth), steps[::-1])

    def comparison(self, node, depth):
        match node.ops, node.comparators:
            case _ if all(type(op) in RELATIONS for op in node.ops):
                relations = [RELATIONS[type(op)] for op in node.ops]
            case [ast.Is()], [ast.Constant(value=None)]:
                relations = [Relation.equal]
            case [ast.IsNot()], [ast.Constant(value=None)]:
                relations = [Relation.unequal]
            case [ast.In()], _:
                return self.membership(node, depth)
            case [ast.NotIn()], _:
                return Form.invert(Expr(self.module.site(node), self.membership(node, depth)))
            case _:
                raise Unsupported(NOT_LINEAR)

        links = list(map(Link, relations, self.expressions(node.comparators, depth)))
        return Form.comparison(self.expression(node.left, depth), links)

    def membership(self, node, depth):
        """Returns the test that `in` makes. Its operands are deeper in our tree than in Python's."""
        [items] = node.comparators
        if self.scope.is_table(items):
            return self.lookup(items.id, Lookup.contains, [node.left], depth + 1)
        if not self.lists_literals(items):
            raise Unsupported(NOT_LINEAR)

        site, left = self.module.site(node), self.expression(node.left, depth + 2)
        return Form.disjunction([Expr(site, Form.comparison(left, [Link(Relation.equal, item)]))
                                 for item in self.expressions(items.elts, depth + 2)])

    def lists_literals(self, node):
        def is_literal(item):
            signed = item.operand if isinstance(item, ast.UnaryOp) and isinstance(item.op, ast.USub) else item
            return isinstance(item, ast.Constant) or self.infinity(signed) is not None

        return (isinstance(node, (ast.Tuple, ast.List, ast.Set)) and len(node.elts) > 0
                and all(map(is_literal, node.elts)))

    def choice(self, node, depth):
        alternatives = []
        while isinstance(node, ast.IfExp):
            alternatives.append(Alternative(self.expression(node.test, depth), self.expression(node.body, depth)))
            node = node.orelse
        return Form.choice(alternatives, self.expression(node, depth))

    def subscript(self, node, depth):
        if self.scope.is_table(node.value):
            return self.lookup(node.value.id, Lookup.index, [node.slice], depth)
        if isinstance(node.value, ast.Subscript):
            raise Unsupported("it looks in a list or a table that's inside another")
        raise Unsupported(NOT_LINEAR)

    def lookup(self, name, kind, arguments, depth):
        self.changes.check_unchanged(name)
        return Form.lookup(name, kind, self.expressions(arguments, depth))

    def call(self, node, depth):
        match node.func:
            case ast.Attribute(value=table, attr="get") if self.scope.is_table(table):
                if node.keywords or len(node.args) not in (1, 2):
                    raise Unsupported("get can't be reversed with these arguments")
                return self.lookup(table.id, Lookup.get, node.args, depth)
            case ast.Name(id=name) if name in self.module.functions and name not in self.scope.local_names:
                self.module.check_stable(name)
                given = arguments_by_name(self.module.functions[name], node)
                return Form.call(name, [Assignment(key, self.expression(value, depth)) for key, value in given.items()])
        return self.library_call(node, depth)

    def library_call(self, node, depth):
        name = self.scope.library_name(node.func)
        if name not in BUILTINS and name not in ROUNDINGS:
            raise Unsupported("it calls a function whose reverse isn't known")
        if node.keywords:
            raise Unsupported(f"{name} can't be reversed with keyword arguments")

        match name, node.args:
            case "round", [value, digits]:  # It's several steps, which count toward MAX_DEPTH.
                return Form.rounded_to_digits(self.expression(value, depth + 2), self.expression(digits, depth + 3))
            case _, [value] if name in ROUNDINGS:
                return Form.rounded(ROUNDINGS[name], self.expression(value, depth))
            case "min" | "max", [ast.List(elts=[_, *_] as items) | ast.Tuple(elts=[_, *_] as items)]:
                return Form.builtin(BUILTINS[name], self.expressions(items, depth))
            case "min" | "max", [_, _, *_]:
                return Form.builtin(BUILTINS[name], self.expressions(node.args, depth))
            case "fractions.Fraction", [top, bottom]:
                division = Step(self.module.site(node), Operator.divide, self.expression(bottom, depth))
                return Form.arithmetic(self.expression(top, depth), [division])
            case "float" | "fractions.Fraction" | "decimal.Decimal", [ast.Constant(value=str(text))]:
                return converted_text(text, name)
            case _, [argument] if name not in ("min", "max"):
                return Form.builtin(BUILTINS[name], [self.expression(argument, depth)])
        raise Unsupported(f"{name} can't be reversed with these arguments")


def check_depth(depth):
    if depth > MAX_DEPTH:
        raise Unsupported(f"it's nested more than {MAX_DEPTH} levels deep")


def does_nothing(node):
    match node:
        case ast.Pass() | ast.Expr(value=ast.Constant()) | ast.AnnAssign(target=ast.Name(), value=None):
            return True
    return False


def arguments_by_name(function, call):
    args = function.args
    by_position = {arg.arg: value for arg, value in zip(args.posonlyargs + args.args, call.args)}
    by_keyword = {keyword.arg: keyword.value for keyword in call.keywords}
    free = {arg.arg for arg in args.args + args.kwonlyargs} - by_position.keys()
    given = by_position | by_keyword
    is_complete = all(default or name in given for name, default in defaults(function).items())
    if len(by_position) < len(call.args) or not by_keyword.keys() <= free or not is_complete:
        raise Unsupported(f"its arguments can't be matched with the parameters of {function.name}")
    return given
