"""Where a list may get to. It's like copies.py, but knows that `sorted(batch)` and `batch[:]` aren't `batch`."""
import ast

from .copies import Copies
from .places import Value
from .shapes import is_slice


class Holdings(Copies):
    is_wary = False

    def place(self, node):
        return Value(node) if is_slice(node) else super().place(node)

    def read_expression(self, node):
        super().read_expression(node)
        if is_slice(node):
            self.share_items(self.place(node), self.place(node.value))
            if isinstance(node.ctx, ast.Store):
                self.share_items(self.place(node.value), self.place(node))
