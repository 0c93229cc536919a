"""Reads the dates in Daily puzzles as a player sees them, from the pixels that are drawn."""
import itertools, json

from .colors import contrast

SIZES = [(400, 700), (1000, 800)]

read_pixels = open("test/helpers/date_pixels.js").read()


def is_readable(colors):
    behind, *inks = colors
    return any(contrast(ink, behind) >= 4.5 for ink in inks)


def is_gold(color):
    """It's brighter under the pointer."""
    red, green, blue = color
    return red > 240 and green > 190 and blue < 90


def is_thick(across_edge):
    """An edge's thickness only shows if it stands out from what's on both sides of it."""
    bands = [(color, len(list(run))) for color, run in itertools.groupby(across_edge)]
    (outside, _), (edge, thickness), (inside, _) = bands[:3]
    return thickness >= 3 and contrast(edge, outside) >= 3 and contrast(edge, inside) >= 3


def describe(line):
    text = line["text"] if is_readable(line["colors"]) else "???"
    return f"_{text}_" if line["is_underlined"] else text


def read_date(page, day, has_pointer=False, has_focus=False):
    """Gives a text such as "Jan 9 ??? _unfinished_, thick edge", where ??? can't be read."""
    date = f"[...document.querySelectorAll('.date')].find(it => it.querySelector('small').textContent == '{day}')"
    box = page.run(f"""(date => {{
        for (const animation of document.getAnimations()) animation.finish();
        date.scrollIntoView({{ block: "center" }});
        {"date.focus({ focusVisible: true })" if has_focus else "date.blur()"};
        return {{ ...date.getBoundingClientRect().toJSON(), scrollX, scrollY }};
    }})({date})""")
    x, y = (box["x"] + box["width"] / 2, box["y"] + box["height"] / 2) if has_pointer else (0, 0)
    page.call("Input.dispatchMouseEvent", type="mouseMoved", x=x, y=y)
    assert page.run(f"[':hover', ':focus-visible'].map(it => {date}.matches(it))") == [has_pointer, has_focus]
    page.run("for (const animation of document.getAnimations()) animation.finish()")

    clip = {"x": int(box["x"] + box["scrollX"]) - 2, "y": int(box["y"] + box["scrollY"]) - 2, "scale": 1}
    clip |= {"width": int(box["width"]) + 6, "height": int(box["height"]) + 6}
    png = page.call("Page.captureScreenshot", clip=clip)["data"]
    seen = page.run(f"({read_pixels})({date}, {json.dumps(clip)}, '{png}')")
    marks = {
        "gold": any(is_gold(line["colors"][0]) for line in seen["lines"]),
        "moon": seen["moon"] and is_readable(seen["moon"]),
        "thick edge": is_thick(seen["across_edge"]),
    }
    return ", ".join([" ".join(map(describe, seen["lines"])), *(name for name in marks if marks[name])])


def faults_in_date(page, expected, **state):
    """`expected` is what read_date should give, at each size."""
    day = " ".join(expected.split()[:2])
    for width, height in SIZES:
        page.resize(width, height)
        if (seen := read_date(page, day, **state)) != expected:
            yield f'{width} by {height}{"".join(f", {it}" for it in state if state[it])}: "{seen}" should be "{expected}"'
