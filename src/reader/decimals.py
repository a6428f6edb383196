"""The digits of a decimal are what its author meant. Python's parser rounds them to a float."""
import ast
import math
from decimal import Decimal
from fractions import Fraction

# A larger power is left unknown, since 9 ** 9999999999 or 1e-9999999999 would fill the memory.
MAX_EXPONENT = 1000


def parse_keeping_digits(text, mode):
    tree = ast.parse(text, mode=mode)
    lines = text.encode().splitlines()  # A node's columns count bytes.
    for node in ast.walk(tree):
        if isinstance(node, ast.Constant) and isinstance(node.value, float):
            node.digits = lines[node.lineno - 1][node.col_offset : node.end_col_offset]
    return tree


def exact_value(node):
    """A decimal as a Fraction, or None if it's too long, or is infinite to Python as 1e999 is."""
    digits = node.digits.decode().lower()
    exponent = float(digits.partition("e")[2] or 0)
    if math.isinf(node.value) or abs(exponent) > MAX_EXPONENT:
        return None
    return Fraction(Decimal(digits))
