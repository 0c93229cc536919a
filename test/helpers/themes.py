"""Runs a check in high contrast."""
import sys

from .chromium import open_page
from .screens import prepare


def check_both_themes(find_faults):
    """Gives `find_faults` a fresh page in each theme, and ends the script with what it yields."""
    faults = []
    for theme in ["light", "dark"]:
        with open_page() as page:
            prepare(page, theme)
            faults += [f"{theme}: {fault}" for fault in find_faults(page)]
    sys.exit("\n".join(dict.fromkeys(faults)) or 0)
