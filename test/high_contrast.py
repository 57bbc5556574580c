#!/usr/bin/env -S python3 -B
"""What's painted when colors are forced, as in Windows' contrast themes. A page test can't force them."""
import json
from collections import namedtuple

from chromium import expect, open_tab

Box = namedtuple("Box", "x y width height name")

BOATS = {"Upepo": "ffc94d", "Nyota": "ff7a66", "Bahati": "63d9a4", "Subira": "b79bff"}

# WCAG asks this much contrast of a control's parts.
ENOUGH = 3.0


def boxes(tab, selector):
    found = tab.ask(f"""[...document.querySelectorAll({json.dumps(selector)})].map(it => {{
      const box = it.getBoundingClientRect(), name = it.closest("[aria-label]")?.ariaLabel ?? it.outerHTML
      return [...[box.x, box.y, box.width, box.height].map(Math.round), name]
    }})""")
    return [Box(*box) for box in found]


def luminance(color):
    linear = [part / 3294.6 if part <= 10 else ((part / 255 + 0.055) / 1.055) ** 2.4 for part in color]
    return 0.2126 * linear[0] + 0.7152 * linear[1] + 0.0722 * linear[2]


def contrast(*colors):
    levels = [luminance(color) + 0.05 for color in colors]
    return max(levels) / min(levels)


def is_green(color):
    return color[1] > max(color[0], color[2]) + 30


def where_the_handle_is(tab):
    """Finds the track, the band and the handle by their paint, and compares the last two."""
    tab.take_picture()
    [slider], [track] = boxes(tab, ".trim input"), boxes(tab, ".trim-track")
    [page] = tab.pixels(slider.x - 4, slider.y)
    for x in [track.x + 20, track.x + track.width - 20]:
        assert contrast(page, *tab.pixels(x, track.y, 1, track.height)) >= ENOUGH, "the track doesn't show"

    # Only the handle stands above the track.
    above = tab.pixels(slider.x, track.y - 3, slider.width)
    along = tab.pixels(slider.x, track.y + track.height // 2, slider.width)
    handle = [x for x, color in enumerate(above) if contrast(color, page) >= ENOUGH]
    band = [x for x, color in enumerate(along) if is_green(color)]
    assert 6 <= len(handle) <= 16, "the handle doesn't show"
    assert len(band) >= 10, "the band doesn't show"

    middle, green = handle[len(handle) // 2], max((along[x] for x in band), key=along.count)
    for name, color in [("handle", along[middle]), ("track", along[25])]:
        assert contrast(green, color) >= ENOUGH, f"the band is too like the {name}"
    return "inside" if band[0] < middle < band[-1] else "outside"


def owners_by_color(tab, dots):
    """Names the boat whose color fills each dot."""
    owners = []
    for dot in dots:
        colors = [bytes(color).hex() for color in tab.pixels(*dot[:4])]
        owners += [boat for boat, color in BOATS.items() if colors.count(color) > len(colors) / 5] or [None]
    return owners


def the_slider_and_the_dots_show_at_sea(tab):
    tab.click("Put to sea", "Cast off")
    tab.frames(2)
    expect(where_the_handle_is(tab), "inside", "at the start")
    expect(owners_by_color(tab, boxes(tab, ".fish-kingfish .dot")), ["Upepo", "Nyota", "Bahati"], "Kingfish")
    tab.press("ArrowDown", "ArrowDown", frames=5)
    expect(where_the_handle_is(tab), "outside", "with the sheet eased")


def check_screen(tab, screen):
    """Whatever is shown without words has to stand out, and each dot has to have its boat's color."""
    tab.frames(1)
    tab.take_picture()
    dimmed_on_purpose = ":disabled, :disabled *, .lacking .stepper *"
    marks = boxes(tab, f"main :is(.dot, span:empty, div:empty, svg, [type=range]):not({dimmed_on_purpose})")
    marks = [mark for mark in marks if mark.width > 1 and mark.height > 1]
    faint = [mark.name for mark in marks if contrast(*set(tab.pixels(*mark[:4]))) < ENOUGH]
    expect(faint, [], f"too faint on {screen}")
    dots = boxes(tab, ".dot")
    expect(owners_by_color(tab, dots), [dot.name.split(":")[0] for dot in dots], f"the dots on {screen}")
    return len(dots)


def give_up(tab):
    tab.click("Pause", "Give up")
    while not tab.text(".closing"):
        tab.frames(1)


def everything_shows_on_every_screen(tab):
    check_screen(tab, "the first screen")
    tab.click("Sail a week", "More snapper", "More snapper")
    assert check_screen(tab, "the loading") > 7
    tab.click("Cast off")
    assert check_screen(tab, "the bay") > 4
    give_up(tab)
    expect(check_screen(tab, "the closing chart"), 4, "its dots")
    for _ in range(4):
        tab.click("Next evening", "More snapper", "More snapper", "Cast off")
        give_up(tab)
    tab.click("See the week's table")
    expect(check_screen(tab, "the week's table"), 4, "its dots")


def the_row_button_shows_a_spell(tab):
    def paint():
        tab.take_picture()
        return tab.pixels(*boxes(tab, ".oars")[0][:4])

    tab.frames(30)
    before = paint()
    tab.press("KeyR", "r", frames=1)
    expect(tab.text("#spells"), "1 spell left", "R")
    assert sum(contrast(*pair) >= ENOUGH for pair in zip(before, paint())) > 100, "Row looks the same"


for theme in ["light", "dark"]:
    with open_tab() as tab:
        media = {"forced-colors": "active", "prefers-color-scheme": theme}
        tab.call("Emulation.setEmulatedMedia", features=[{"name": k, "value": v} for k, v in media.items()])
        print(f"In a {theme} theme", flush=True)
        tab.visit(1366, 768)
        the_slider_and_the_dots_show_at_sea(tab)
        the_row_button_shows_a_spell(tab)

        # This is tall enough for the whole of each screen. The bay is cramped, so it has its button.
        tab.visit(1100, 1000)
        everything_shows_on_every_screen(tab)
