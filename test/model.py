"""A slow model of the whole search, written from SPEC.md and NOTES.md.

Every ordered pair of rows has a bit in one large integer for each relation in each column. Nothing
is sorted, bounded, derived or skipped. A term is a column's number and a relation's name.
"""
import functools
import itertools
import operator
import statistics
from fractions import Fraction

TESTS = {
    "equal": operator.eq,
    "greater": operator.gt,
    "smaller": operator.lt,
    "unequal": operator.ne,
    "known": lambda a, b: True,
}
MIRRORS = {"greater": "smaller", "smaller": "greater"}


def mirrored(terms):
    return tuple((column, MIRRORS.get(relation, relation)) for column, relation in terms)


def has_order(terms):
    return any(relation in MIRRORS for _, relation in terms)


class Table:
    """Its rows are lists of values, with None for a missing one."""

    def __init__(self, rows):
        self.rows = rows
        self.row_bytes = len(rows) // 8 + 1
        self.mask = functools.cache(self.mask)
        self.count = functools.cache(self.count)
        self.crowd = functools.cache(self.crowd)
        self.others = self.join(((1 << len(rows)) - 1) ^ (1 << i) for i in range(len(rows)))

    def join(self, lines):
        packed = b"".join(line.to_bytes(self.row_bytes, "little") for line in lines)
        return int.from_bytes(packed, "little")

    def mask(self, column, relation):
        values, test = [row[column] for row in self.rows], TESTS[relation]
        lines = {None: 0}
        for a in set(values) - {None}:
            bits = ["1" if b is not None and test(a, b) else "0" for b in reversed(values)]
            lines[a] = int("".join(bits), 2)
        return self.join(lines[a] for a in values)

    def pairs(self, terms):
        return functools.reduce(operator.and_, (self.mask(*term) for term in terms), self.others)

    def count(self, terms):
        return self.pairs(terms).bit_count()

    def tally(self, conditions, breach):
        """Returns how many ordered pairs a rule applies to, and how many of those break it."""
        ends = [(breach[0], "known"), breach]
        return [self.count(frozenset([*conditions, end])) for end in ends]

    def crowd(self, column, relation):
        values = [row[column] for row in self.rows if row[column] is not None]
        choose = {"smaller": min, "greater": max, "equal": statistics.mode}[relation]
        return values.count(choose(values))


def patterns(is_ordered, size):
    for columns in itertools.combinations(range(len(is_ordered)), size):
        choices = [["equal", "unequal", *(MIRRORS if is_ordered[i] else [])] for i in columns]
        for relations in itertools.product(*choices):
            rest = [relation for relation in relations if relation != "equal"]
            is_orders = len(rest) >= 2 and rest[0] == "greater" and "unequal" not in rest
            if is_orders or rest in ([], ["unequal"]):
                yield tuple(zip(columns, relations))


def implies(wide, narrow):
    """Tries every way that the narrow pattern's columns can compare."""

    def matches(terms, signs):
        return any(
            all(TESTS[relation](signs[column], 0) for column, relation in way)
            for way in [terms, mirrored(terms)]
        )

    columns = [column for column, _ in narrow]
    if any(column not in columns for column, _ in wide):
        return False
    all_signs = itertools.product([-1, 0, 1], repeat=len(narrow))
    cases = (dict(zip(columns, signs)) for signs in all_signs)
    return all(matches(wide, signs) for signs in cases if matches(narrow, signs))


def judge(table, conditions, breach, options):
    """Returns the rule's supporting and violating pairs if it qualifies."""
    applicable, violating = table.tally(conditions, breach)
    if not has_order(conditions):
        applicable, violating = applicable // 2, violating // 2

    exceptions, total = violating, applicable
    if not conditions and breach[1] == "equal":
        values = [row[breach[0]] for row in table.rows if row[breach[0]] is not None]
        exceptions, total = len(values) - len(set(values)), len(values)
    if applicable - violating < options["min-support"]:
        return None
    if exceptions * 100 > total * Fraction(str(options["max-exceptions"])):
        return None

    margin = 20
    if breach[1] in MIRRORS:
        sides = [(*conditions, breach), mirrored((*conditions, breach))]
        margin = max(20, 5 * max(min(table.crowd(*term) for term in side) for side in sides))

    for dropped in [] if options["keep-coincidences"] else conditions:
        whole, broken = table.tally([term for term in conditions if term != dropped], breach)
        if applicable * Fraction(broken, whole) < 4 * violating + margin:
            return None
    return applicable - violating, violating


def wordings(pattern):
    for breach in pattern:
        if breach[1] != "equal" or all(relation == "equal" for _, relation in pattern):
            terms = (*(term for term in pattern if term != breach), breach)
            if next((r for _, r in terms if r in MIRRORS), None) == "smaller":
                terms = mirrored(terms)
            yield terms[:-1], terms[-1]


def discover(table, is_ordered, options):
    """Returns each rule as its conditions, its breach, and its supporting and violating pairs."""
    found, bans = [], {}
    for size in range(1, options["max-conditions"] + 2):
        for pattern in patterns(is_ordered, size):
            simpler = (ban for column, _ in pattern for ban in bans.get(column, []))
            if any(len(ban) < size and implies(ban, pattern) for ban in simpler):
                continue
            passed = [
                (conditions, breach, *counts)
                for conditions, breach in wordings(pattern)
                if (counts := judge(table, conditions, breach, options))
            ]
            if passed:
                found.append(max(passed, key=lambda rule: (rule[2], rule[1][0])))
                bans.setdefault(pattern[0][0], []).append(pattern)
    return found


def culprits(table, terms, usual=10, extended=100, cleared=()):
    """Returns each listed row with its number of pairs, and the row that's shown under it."""
    size, step = len(table.rows), table.row_bytes
    packed = (table.pairs(terms) | table.pairs(mirrored(terms))).to_bytes(size * step, "little")
    lines = [int.from_bytes(packed[i * step : (i + 1) * step], "little") for i in range(size)]
    left = [line.bit_count() for line in lines]
    violating, covered, listed = sum(left) // 2, 0, {}
    while max(left) > 0 and len(listed) < (usual if 2 * covered > violating else extended):
        row = max(range(size), key=lambda i: (left[i], i not in cleared))
        partners = [i for i in range(size) if lines[row] >> i & 1 and i not in listed]
        listed[row] = (row, len(partners), min(partners, key=left.__getitem__))
        covered, left[row] = covered + len(partners), 0
        for i in partners:
            left[i] -= 1
    return list(listed.values())[: None if 2 * covered > violating else usual]


def worklist(table, rules, limit, cleared):
    """Takes each rule's terms. Returns the lines, and the rules that are left out."""
    size, picks, left_out = len(table.rows), {}, []
    for number, terms in enumerate(rules, 1):
        picked = culprits(table, terms, size, size, cleared)
        out_of = sum(pairs for _, pairs, _ in picked)
        if len(picked) > limit:
            left_out.append(number)
            continue
        for row, pairs, partner in picked:
            pick = (-Fraction(pairs, out_of), row, number, pairs, out_of, partner)
            picks.setdefault(row, []).append(pick)

    lines = []
    for row in picks.keys() - cleared:
        chief = min(picks[row])
        lines.append((*chief, [pick[2] for pick in picks[row] if pick != chief]))
    return [line[1:] for line in sorted(lines)], left_out
