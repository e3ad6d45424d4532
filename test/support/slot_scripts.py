"""Makes up scripts whose fields and items are changed in roundabout ways."""

# Each time, `other` is `piece`, `same` is `sts` and `also` is `row`. SLOT stands for any of the places below.
START = """\
class Piece:
    @property
    def spoiled(self): spoil()
class Fitting:
    def __enter__(self): pass
    def __exit__(self, *error): spoil()
class Odd(Exception):
    def __init__(self): spoil()
def spoil(*unused): piece.a = piece.b = sts['a'] = sts['b'] = row[0] = row[-1] = 1; return 1
def grow(): SLOT += 2
def reset(): SLOT = 8 * round(x)
def put(into, key): into[key] = 1
def tidy():
    try:
        SLOT = 8 * round(x)
        return
    finally: SLOT += 1
def fitted():
    with fitting:
        SLOT = 8 * round(x)
        return
def again(times):
    if times > 0: again(times - 1); SLOT += 2
piece = other = Piece()
sts = same = {}
row = also = [0, 0]
fitting, key, index = Fitting(), 'a', len(row) - 1
spoil()
"""

SLOTS = ["piece.a", "piece.b", "sts['a']", "sts['b']", "row[0]", "row[1]", "row[-1]"]

# What a script has to set up first, and a statement that may then change a count.
MEDDLING = [("", line) for line in [
    "other.a = 1", "other.b += 1", "same['a'] = 1", "same |= {'b': 1}", "sts[key] = 1", "sts[key] += 1",
    "also[0] = 1", "row[index] = 1", "row[:1] = [1]", "also += [1]", "row[True] = 1", "del row[0]; row += [1]",
    "[piece][0].a = 1", "sts = same = {'a': 1, 'b': 1}", "for sts in [{'a': 1, 'b': 1}]: pass",
    "for other.a in [1]: pass", "[0 for same['a'] in [1]]", "sts.update(a=1)", "setattr(piece, 'a', 1)",
    "put(sts, 'a')", "spoil()", "grow()", "reset()", "tidy()", "fitted()", "again(2)", "piece.spoiled",
    "[grow() for _ in range(3)]", "{0: grow(), reset(): 0}", "{reset(): grow(), reset(): 0}", "with fitting: reset()",
    "class Now: spoil()", "pass  # require reset(): even", "for _ in [grow(), 0]: pass  # fixed",
]] + [
    ("fields = vars(piece)", "fields['a'] = 1"),
    ("sts = piece.__dict__", "other.a = 1"),
    ("steps = (spoil() for _ in range(99))", "for _ in steps: break"),
    ("steps = map(spoil, range(99))", "None in steps"),
    ("steps = map(spoil, range(99))", "also += steps"),
    ("steps = map(spoil, range(99))", "[*unused] = steps"),
    ("def paused():\n    try: yield\n    finally: spoil()\nheld = paused()\nnext(held)", "held = None"),
    ("class Bent:\n    def __neg__(self): spoil()\nbent = Bent()", "-bent"),
    ("Piece.a = property(lambda self: 1, lambda self, count: None)", "pass"),
    ("class Tight(dict):\n    def __getitem__(self, key): return 1\nsts = Tight()", "pass"),
    ("import collections\nspare = collections.defaultdict(spoil)", "spare[x]"),
]


def block(rng, slots, meddling, depth, is_in_loop):
    def nested(is_loop=is_in_loop):
        return ["    " + line for line in block(rng, slots, meddling, depth + 1, is_loop)]

    lines = []
    for _ in range(rng.randint(1, 3) if depth else 12):
        slot = rng.choice(slots)
        match rng.randrange(13 if depth < 2 else 8):
            case 0 | 1 | 2:
                lines += [f"{slot} = 8 * round(y)"]
            case 3:
                lines += [f"{slot} += {rng.choice([1, 2, 4])}"]
            case 4 | 5 | 6:
                lines += [rng.choice(meddling)]
            case 7:
                lines += [f"if x > 80: {rng.choice(['break', 'continue']) if is_in_loop else 'pass'}"]
            case 8:
                lines += ["if y > 80:", *nested(), "else:", *nested()]
            case 9:
                lines += [f"for {rng.choice('_k')} in range({rng.choice(['2', 'round(x) % 3'])}):", *nested(True)]
            case 10:
                way_out = f"    if y < 40: raise {rng.choice(['Odd', 'ValueError'])}"
                lines += ["try:", *nested(), way_out, *nested(), "except Exception:", *nested()]
            case 11:
                lines += ["with fitting:", *nested()]
            case 12:
                lines += ["match 0:", f"    case 0 if {rng.choice(['grow()', 'x > y'])}: pass", "    case _:"]
                lines += ["    " + line for line in nested()]
        lines += [f"# require {each}: multiple of {rng.choice([2, 4])} plus 0" for each in slots]
    return lines


def script(seed, rng):
    slots = rng.sample(SLOTS, 2)

    # Each way of meddling has its turn at every slot, in a script with no other setup to give it away.
    setup, first = MEDDLING[seed % len(MEDDLING)]
    meddling = [first, *rng.sample([line for needs, line in MEDDLING if not needs], 2)]
    lines = START.replace("SLOT", slots[0]).splitlines()
    for slot in SLOTS:
        lines += [*setup.splitlines(), f"{slot} = 8 * round(y)", first, f"# require {slot}: multiple of 4 plus 0"]
    return lines + block(rng, slots, meddling, 0, False)
