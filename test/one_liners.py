"""Lets a table of cases give several lines of Python on one."""
import re


def as_lines(text, indent=""):
    """A `|` stands for a line break. After a space it's Python's own, as in `a | b` and `a |= b`."""
    return re.sub(r"(?<! )\|", "\n" + indent, text)
