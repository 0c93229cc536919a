"""Compares colors, each of which is red, green and blue from 0 to 255."""


def contrast(one, other):
    """WCAG's ratio, which should be 4.5 for text and 3 for the edge of a control."""

    def lightness(color):
        red, green, blue = (c / 3294.6 if c <= 10 else ((c / 255 + 0.055) / 1.055) ** 2.4 for c in color)
        return 0.2126 * red + 0.7152 * green + 0.0722 * blue + 0.05

    return max(lightness(one), lightness(other)) / min(lightness(one), lightness(other))
