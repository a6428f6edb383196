"""Turns a tree from the ast module into the types of syntax.stet."""
