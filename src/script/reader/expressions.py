"""Reduces expressions. One that isn't followed is still searched for calls and divisions."""
import ast
import itertools
import math

from stet import Argument, Chain, Comparison, Detail, Expression, Form, Hint, Operation, Refusal, Sort, Span

from .callees import callee
from .scopes import Scopes, split_scope
from .slots import Slots
from .sorts import Sorts
from .unseen import UnseenCode

NO_SPAN = Span(0, 0)

OPERATORS = {
    ast.Add: Operation.add,
    ast.Sub: Operation.subtract,
    ast.Mult: Operation.multiply,
    ast.Div: Operation.divide,
    ast.FloorDiv: Operation.floor_divide,
    ast.Mod: Operation.remainder,
    ast.And: Operation.both,
    ast.Or: Operation.either,
    ast.Eq: Operation.equal,
    ast.Lt: Operation.less,
    ast.Gt: Operation.greater,
}

NEGATED = {ast.NotEq: Operation.equal, ast.GtE: Operation.less, ast.LtE: Operation.greater}

COMPARISONS = {
    **{op: Comparison(OPERATORS[op], False) for op in (ast.Eq, ast.Lt, ast.Gt)},
    **{op: Comparison(opposite, True) for op, opposite in NEGATED.items()},
    ast.In: Comparison(Operation.member, False),
    ast.NotIn: Comparison(Operation.member, True),
}


def made_up(form):
    return Expression(form, 0, NO_SPAN)


def unknown(*parts):
    return made_up(Form.apply(Operation.other, list(parts)))


def unseen(*parts):
    """Makes an expression that evaluates its parts, and then runs code that isn't followed."""
    return made_up(Form.apply(Operation.unseen, list(parts)))


def as_tuple(node):
    """A list that's unpacked, searched or looped over right where it's written can't change, so it's like a tuple."""
    return ast.copy_location(ast.Tuple(node.elts), node) if isinstance(node, ast.List) else node


def path(node):
    try:
        return Detail.path(ast.unparse(node))
    except ValueError:  # Python can't write out every number or f-string that it can read.
        return None


def nothing():
    return Expression(Form.apply(Operation.other, []), 0, NO_SPAN, Hint.plain, Sort.nothing)


def power_of_two(places):
    return made_up(Form.number(2**places)) if places < 53 else unknown()


def is_shifted_by(node, places):
    """Shifting such a count back, as in `n >> 2 << 2`, rounds it."""
    match node:
        case ast.BinOp(_, ast.RShift(), ast.Constant(int(shift))):
            return shift == places
    return False


class ExpressionReader:
    def __init__(self, text, tree, is_detailed):
        self.is_detailed = is_detailed
        self.is_in_comment = False
        self.scopes = Scopes(tree)
        self.scope = self.scopes.module
        self.unseen = UnseenCode(self.scopes)
        self.slots = Slots(self.unseen)
        self.sorts = Sorts(self.scopes)
        self.line_starts = [0, *itertools.accumulate(len(line) + 1 for line in text.encode().split(b"\n"))]
        self.function_ids = {}
        self.called = set()  # definitions that are called by name
        self.read = set()  # symbols that are used in any other way

    def function_id(self, node):
        return self.function_ids.setdefault(node, len(self.function_ids))

    def define(self, node):
        """Reads a function, and returns the expressions that are evaluated where it's defined."""
        raise NotImplementedError

    def span(self, node):
        start, end = self.line_starts[node.lineno - 1], self.line_starts[node.end_lineno - 1]
        return Span(start + node.col_offset, end + node.end_col_offset)

    def expression(self, node):
        form = self.form(node)
        detail = self.detail(node) if self.is_detailed else None
        hint, sort = self.hint(node), self.sorts.of(node)
        return Expression(form, node.lineno, self.span(node), hint, sort, detail, self.is_in_comment)

    def expression_in_comment(self, node):
        uses = set(self.called), set(self.read)
        self.is_in_comment = True
        count = self.expression(node)
        self.is_in_comment = False
        self.called, self.read = uses  # A comment isn't one of a function's callers.
        return count

    def hint(self, node):
        match node:
            case ast.Constant(float(value)) if math.isfinite(value):
                return Hint.float(value)
            case ast.BinOp(op=ast.RShift() | ast.LShift()):
                return Hint.shift
            case ast.NamedExpr() | ast.BinOp(op=ast.BitOr() | ast.BitAnd()):
                return Hint.same_sort
            case ast.Compare(tested, [ast.Is() | ast.IsNot() | ast.Eq() | ast.NotEq() as op], [ast.Constant(None)]):
                is_name = isinstance(tested, ast.Name)
                if symbol := self.scopes.find(tested.id, self.scope) if is_name else self.slots.find(tested):
                    return Hint.none_test(symbol.id, isinstance(op, (ast.Is, ast.Eq)))
        return Hint.plain

    def detail(self, node):
        match node:
            case ast.Constant(bool(value)):
                return Detail.truth(value)
            case ast.Name(name) if not self.scopes.find(name, self.scope):
                return Detail.path(name)
            case ast.Attribute() | ast.Subscript():
                return path(node)
            case ast.Compare(_, ops) if len(ops) > 1 or isinstance(ops[0], (ast.In, ast.NotIn)):
                if all(type(op) in COMPARISONS for op in ops):
                    return Detail.comparisons(Chain([COMPARISONS[type(op)] for op in ops], self.may_change_slots(node)))
            case ast.Lambda() | ast.GeneratorExp():
                names = (part.id for part in ast.walk(node) if isinstance(part, ast.Name))
                inner = self.scopes.of_node[node]
                symbols = (self.scopes.find(name, inner) for name in names if name not in inner.symbols)
                return Detail.closure([symbol.id for symbol in symbols if symbol])

    def expressions(self, nodes):
        """Reads the outermost expressions in nodes of any kind."""
        found = []
        for node in nodes:
            is_expression = isinstance(node, ast.expr)
            found += [self.expression(node)] if is_expression else self.expressions(ast.iter_child_nodes(node))
        return found

    def outcome(self, node, parts):
        """Makes an expression for a node whose result isn't followed."""
        return unseen(*parts) if self.unseen.runs_at(node) else unknown(*parts)

    def may_change_slots(self, node):
        return not self.unseen.is_calm(node)

    def perhaps(self, node, parts):
        """Makes an expression for a node that may evaluate each of these any number of times, or never.

        `Chain.operand` in syntax.stet finds them again.
        """
        if self.may_change_slots(node):
            parts = [unseen(), *map(unseen, parts)]
        return made_up(Form.apply(Operation.both, [unknown(), unknown(*parts)]))

    def form(self, node):
        match node:
            case ast.Constant(value) if type(value) in (int, float) and value < 2**53 and value == int(value):
                return Form.number(int(value))
            case ast.Name() | ast.Attribute() if self.reaches_variables(node):
                raise Refusal(node.lineno, f"'{ast.unparse(node)}' could change any count")
            case ast.Name(name) if symbol := self.scopes.find(name, self.scope):
                self.read.add(symbol)
                return Form.variable(symbol.id)
            case (
                ast.BinOp(whole, ast.Mult(), ast.Constant(0.5 | 0.25 as share))
                | ast.BinOp(ast.Constant(0.5 | 0.25 as share), ast.Mult(), whole)
            ):
                return Form.apply(Operation.divide, [self.expression(whole), made_up(Form.number(int(1 / share)))])
            case ast.BinOp(whole, ast.RShift(), ast.Constant(int(places))):
                return Form.apply(Operation.floor_divide, [self.expression(whole), power_of_two(places)])
            case ast.BinOp(piece, ast.LShift(), ast.Constant(int(places))) if is_shifted_by(piece, places):
                return Form.apply(Operation.multiply, [self.expression(piece), power_of_two(places)])
            case ast.Attribute() | ast.Subscript() if symbol := self.slot(node):
                return Form.variable(symbol.id)
            case ast.Subscript(pair, ast.Constant(0)) if quotient := self.quotient_in(pair):
                return self.form(quotient)
            case ast.BinOp(left, op, right) | ast.Compare(left, [op], [right]) if type(op) in OPERATORS:
                return Form.apply(OPERATORS[type(op)], self.expressions([left, right]))
            case ast.Compare(left, [op], [right]) if type(op) in NEGATED:
                opposite = Form.apply(NEGATED[type(op)], self.expressions([left, right]))
                return Form.apply(Operation.negate, [made_up(opposite)])
            case ast.Compare(left, ops, others):
                if isinstance(ops[-1], (ast.In, ast.NotIn)):
                    others = [*others[:-1], as_tuple(others[-1])]
                return self.perhaps(node, self.expressions([left, *others])).form
            case ast.UnaryOp(ast.USub() | ast.UAdd() as op, operand):
                operation = Operation.subtract if isinstance(op, ast.USub) else Operation.add
                return Form.apply(operation, [made_up(Form.number(0)), self.expression(operand)])
            case ast.UnaryOp(ast.Not(), operand):
                return Form.apply(Operation.negate, [self.expression(operand)])
            case ast.BoolOp(op, values):
                *earlier, result = self.expressions(values)
                for operand in reversed(earlier):
                    result = made_up(Form.apply(OPERATORS[type(op)], [operand, result]))
                return result.form
            case ast.IfExp(test, yes, no):
                return Form.apply(Operation.choose, self.expressions([test, yes, no]))
            case ast.Tuple(items) if not any(isinstance(item, ast.Starred) for item in items):
                return Form.apply(Operation.tuple, self.expressions(items))
            case ast.Call() if form := self.known_call(node):
                return form
            case ast.Lambda() | ast.GeneratorExp():
                return unknown(*self.define(node)).form
            case ast.ListComp() | ast.SetComp() | ast.DictComp():
                outside, inside = split_scope(node)
                self.scope = self.scopes.of_node[node]
                repeated = self.expressions(inside)
                self.scope = self.scope.parent
                return unknown(*self.expressions(outside), self.perhaps(node, repeated)).form
            case ast.Dict(keys, values):  # Python evaluates each key just before its value.
                return unknown(*self.expressions(part for pair in zip(keys, values) for part in pair if part)).form
        return self.outcome(node, self.expressions(ast.iter_child_nodes(node))).form

    def slot(self, node):
        """Returns the symbol of a field or an item that's followed, and counts that as a use of its owner."""
        if symbol := self.slots.find(node):
            self.expression(node.value)
        return symbol

    def quotient_in(self, node):
        """Returns `a // b` if the node is `divmod(a, b)`."""
        match node:
            case ast.Call(function, [a, b], []) if self.scopes.meaning(function, self.scope) == "divmod":
                return ast.copy_location(ast.BinOp(a, ast.FloorDiv(), b), node)

    def reaches_variables(self, node):
        meaning = self.scopes.meaning(node, self.scope)
        return meaning in ("exec", "eval", "globals") or meaning == "locals" and self.scope is self.scopes.module

    def known_call(self, node):
        meaning = self.scopes.meaning(node.func, self.scope)
        if meaning == "vars" and not (node.args or node.keywords) and self.scope is self.scopes.module:
            raise Refusal(node.lineno, "'vars()' could change any count")

        match callee(node, meaning):
            case None:
                return None
            case ast.FunctionDef():
                self.called.add(meaning)
                arguments = [Argument(None, self.expression(each)) for each in node.args]
                arguments += [Argument(each.arg, self.expression(each.value)) for each in node.keywords]
                return Form.call(self.function_id(meaning), arguments)
            case operation:
                return Form.apply(operation, self.expressions(node.args + node.keywords))
