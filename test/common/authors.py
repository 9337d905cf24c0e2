"""Writes random scripts. The tests that need other kinds of step extend these authors."""
import re
from fractions import Fraction

from common.originals import CONVERSIONS, INFINITY, NO_RESULT, Word, original

NUMBERS = ["0", "1", "1", "2", "3", "-1", "-2", "0.5", "0.1", "1.5"]  # Few, so that ties are common.
RELATIONS = ["<", "<=", "==", "!=", ">=", ">"]
IMPORTS = "import math\nfrom decimal import Decimal\nfrom fractions import Fraction\n"
UNKNOWN_DEFAULT = "len('ab')"

# What to give the other inputs of a function by AnyInputAuthor, and of one by LimitAuthor.
ANY_VALUES = [None, None, *map(Word, ["", "", "red", "blue", "None", "0", "1", "0.5", "1/2"]),
              *map(Fraction, [0, 0, 1, 1, 2, -1, "1/2"])]
LIMIT_VALUES = [*[INFINITY] * 5, *[-INFINITY] * 3, *map(Fraction, [0, 0, 1, 2, -1, "1/2"]), None, Word("1")]


class Author:
    """Writes a function f(x, ...) that's linear in x, piece by piece."""

    def __init__(self, rng):
        self.rng = rng
        self.others = ["a", "b"][:rng.randrange(3)]

    def fill(self, depth, *templates):
        """Chooses a template. In it, K is free of x, V may depend on x, C is a condition, and R a relation."""
        parts = {"K": self.known, "V": self.value, "C": self.condition, "R": lambda _: self.rng.choice(RELATIONS)}
        return re.sub(r"\b[KVCR]\b", lambda found: parts[found[0]](depth - 1), self.rng.choice(templates))

    def known(self, depth):
        if depth <= 0 or self.rng.random() < 0.6:
            return self.rng.choice(NUMBERS + self.others * 4)
        return self.fill(depth, "(K + K)", "(K - K)", "(K * K)", "(K / K)", "max(K, K)",
                         "Fraction(K // K)", "(K % K)", "(K ** 2)", "(K ** -1)", "Fraction(round(K))", "round(K, 1)",
                         "Fraction(int(K))", "Fraction(math.ceil(K))")

    def value(self, depth):
        if depth <= 0:
            return self.rng.choice(["x", "x", "y"])
        return self.fill(depth, "(V + K)", "(K - V)", "(V + V)", "(V - V)", "(V * K)", "(K * V)", "(V / K)",
                         "min(V, K)", "max(K, V)", "min(V, V, K)", "abs(V)", "(-V)", "(V if C else K)", "(V or K)")

    def condition(self, depth):
        return self.fill(depth, "V R K", "V R K", "V R V", "K R K", "K R V R K",
                         "(V R K and V R K)", "(K R K or not V R K)", "V")

    def script(self):
        lines = [self.fill(3, "y = V", "y += V", "y *= K", "x, y = y, V", "assert C", "if C: return K",
                           "if C: return V", "if C: y = V\n    elif C: y = K", "if C: raise ValueError")
                 for _ in range(self.rng.randrange(4))]
        lines = ["y = x", *lines, self.fill(4, "return V")]
        start = f"import math\nfrom fractions import Fraction\ndef f({', '.join(['x', *self.others])}):\n"
        return start + "".join(f"    {line}\n" for line in lines)


class AnyInputAuthor(Author):
    """Also uses the other inputs in the ways that text and None allow."""

    def __init__(self, rng):
        super().__init__(rng)
        self.others = ["a", "b", "c"]

    def choose(self, depth, *templates):
        """As fill. In a template, I is an input or an expression that gives one, and E is == or !=."""
        parts = {"I": lambda: self.rng.choice([*self.others * 4, "(a or b)", "(b and c)", "min([a])"]),
                 "E": lambda: self.rng.choice(["==", "!="])}
        words = self.rng.choice(templates).split(" ")
        return self.fill(depth, " ".join(parts[word]() if word in parts else word for word in words))

    def known(self, depth):
        if self.rng.random() < 0.4:
            return self.rng.choice(["0", "1", "2"])
        if depth > 0 and self.rng.random() < 0.3:
            return self.choose(depth, "( I or K)", "( I and K)", "(K if I is None else I )", "(+ I )", "abs( I )",
                               "float( I )", "int( I )", "Fraction( I )", "Decimal( I )")
        return super().known(depth)

    def condition(self, depth):
        if self.rng.random() < 0.3:
            return super().condition(depth)
        return self.choose(depth, "I", "not I", "I is None", "I is not None", "I E 'red'", "I E ''", "I E 0",
                           "I E K", "I E I", "I E I", "I E V", "V E I", "I E I E I", "I in ('blue', 1, None)",
                           "(C and C)", "(C or C)")

    def statement(self, depth):
        return self.choose(depth, "if C: return V", "if C: return K", "if C: return I",
                           "if C: y = V", "if C: y = V\n    elif C: y = K", "if C: unused = V", "if C: c = I",
                           "assert C", "if C: raise ValueError")

    def script(self):
        lines = [self.statement(self.rng.choice([1, 2, 2, 3])) for _ in range(1 + self.rng.randrange(4))]
        lines = ["y = x", *lines, self.fill(self.rng.randrange(1, 4), "return V")]
        return IMPORTS + "def f(x, a, b, c):\n" + "".join(f"    {line}\n" for line in lines)


class LimitAuthor(AnyInputAuthor):
    """Mostly uses the other inputs in the ways that infinity allows. In a template, L is such a use."""

    def fill(self, depth, *templates):
        return re.sub(r"\bL\b", lambda _: self.limit(depth - 1), super().fill(depth, *templates))

    def limit(self, depth):
        if depth <= 0 or self.rng.random() < 0.5:
            return self.rng.choice(self.others)
        return self.choose(depth, "(-L)", "(-L)", "abs(L)", "(+L)", "min(L, L)", "max(L, K)",
                           "min(K, L, L)", "(L or L)")

    def known(self, depth):
        if self.rng.random() < 0.6:
            return self.rng.choice(["0", "1", "2", "-1"])
        return super().known(depth) if self.rng.random() < 0.6 else self.limit(depth)

    def value(self, depth):
        if depth > 0 and self.rng.random() < 0.4:
            return self.fill(depth, "min(V, L)", "min(L, V)", "max(V, -L)", "max(-L, min(V, L))")
        return super().value(depth)

    def condition(self, depth):
        if self.rng.random() < 0.3:
            return super().condition(depth)
        return self.fill(depth + 1, "V R L", "V R L", "L R L", "L R K", "L R V R L", "L")


class ScriptAuthor(AnyInputAuthor):
    """Writes the constants a, b and c, and functions that each take some of those names as parameters."""

    def __init__(self, rng):
        super().__init__(rng)
        self.constants = []  # Those that no parameter hides.
        self.defaults = {}  # For each function, its parameters in order, each with its default or None.
        self.positional = {}  # For each function, the parameters that come before its `*`.

    def known(self, depth):
        if self.constants and self.rng.random() < 0.1:
            return self.rng.choice(self.constants)
        if self.rng.random() < 0.02:
            return f"{self.rng.choice(list(CONVERSIONS))}(TEXT)"
        if self.defaults and depth > 0 and self.rng.random() < 0.1:
            return self.call("K")
        return super().known(depth)

    def value(self, depth):
        if self.defaults and depth > 0 and self.rng.random() < 0.4:
            return self.call("V")
        return super().value(depth)

    def call(self, kind):
        """Calls a helper with a value of this kind for its x."""
        helper = self.rng.choice(list(self.defaults))
        arguments = {name: self.choose(self.rng.choice([1, 1, 2]), *([kind] if name == "x" else ["K", "I"]))
                     for name in self.defaults[helper]}
        by_position = self.positional[helper][:self.rng.randrange(4)]
        by_keyword = [f"{name}={arguments[name]}" for name, default in self.defaults[helper].items()
                      if name not in by_position and (default is None or self.rng.random() < 0.4)]
        self.rng.shuffle(by_keyword)
        return f"{helper}({', '.join([arguments[name] for name in by_position] + by_keyword)})"

    def default(self, function):
        if function == "f" and self.rng.random() < 0.4:
            return self.rng.choice(["None", "''", "'red'", "True", UNKNOWN_DEFAULT])
        return self.choose(2, *["K"] * 12, "None", "'red'", "'2'", "'1/2'")

    def body(self, function):
        lines = [self.statement(self.rng.choice([1, 2, 2])) for _ in range(self.rng.randrange(3))]
        if function == "f":
            return ["y = x", *lines, self.fill(3, "return V")]
        return ["y = x", *lines[:1], self.fill(2, *["return V"] * 9, "if C: return V")]

    def definition(self, function):
        names = self.rng.sample(["a", "b", "c"], self.rng.randrange(4))
        names.insert(self.rng.randrange(len(names) + 1), "x")
        positional = names[:self.rng.randrange(1, 6)]
        first_optional = self.rng.randrange(len(names) + 1)
        defaults = {}
        for at, name in enumerate(names):
            is_optional = at >= first_optional if name in positional else self.rng.random() < 0.6
            defaults[name] = self.default(function) if is_optional else None

        parameters = [name if default is None else f"{name}={default}" for name, default in defaults.items()]
        if positional != names:
            parameters.insert(len(positional), "*")
        body = "".join(f"    {line}\n" for line in self.body(function))
        self.defaults[function], self.positional[function] = defaults, positional
        return f"def {function}({', '.join(parameters)}):\n{body}"

    def constant(self, name):
        definition = self.fill(3, f"{name} = K\n", f"{name}: float = K\n", f"{name}, _{name} = K, K\n")
        self.constants.append(name)
        return definition

    def script(self):
        a, b, c = (self.rng.choice(NUMBERS) for _ in range(3))
        text = self.rng.choice(["2", "2", "-3", " 1_0 ", "0.5", "1/2"])
        start = f"{IMPORTS}a, b = {a}, {b}\nc = {c}\nTEXT = {text!r}\n"
        return "".join([start, self.constant("LOW"), self.definition("g"), self.constant("HIGH"),
                        self.definition("h"), self.definition("f")])


def loadable(new_author, names=CONVERSIONS):
    """Returns an author, its script and the original function. A script whose top level raises is drawn again."""
    while True:
        author = new_author()
        source = author.script()
        try:
            return author, source, original(source, names)
        except (*NO_RESULT, TypeError):
            pass
