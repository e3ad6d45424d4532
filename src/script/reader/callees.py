"""Says which calls are followed."""
import ast

from stet import Operation

from .scopes import may_yield

# Each has its operation, and the fewest and the most arguments with which it means that.
LIBRARY = {
    "round": (Operation.round, 1, 1),
    "int": (Operation.truncate, 1, 1),
    "math.trunc": (Operation.truncate, 1, 1),
    "math.floor": (Operation.floor, 1, 1),
    "math.ceil": (Operation.ceil, 1, 1),
    "abs": (Operation.absolute, 1, 1),
    "len": (Operation.length, 1, 1),
    "divmod": (Operation.divide_with_remainder, 2, 2),
    "range": (Operation.range, 1, 3),
    "min": (Operation.least, 2, float("inf")),
    "max": (Operation.greatest, 2, float("inf")),
}


def is_plain_function(node):
    """Says whether calling this definition just runs its body, with one value for each parameter."""
    return (
        isinstance(node, ast.FunctionDef)
        and not (node.decorator_list or node.args.vararg or node.args.kwarg)
        and not may_yield(node)
    )


def callee(call, meaning):
    """Returns the operation or the definition that a call is followed as, or None."""
    if any(isinstance(each, ast.Starred) for each in call.args) or any(not each.arg for each in call.keywords):
        return None

    if meaning in LIBRARY and not call.keywords:
        operation, fewest, most = LIBRARY[meaning]
        if fewest <= len(call.args) <= most:
            return operation
    match meaning, call.args + [each.value for each in call.keywords if each.arg == "ndigits"]:
        case "round", [_, ast.Constant(0 | None)]:
            return Operation.round
    return meaning if is_plain_function(meaning) else None
