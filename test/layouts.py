#!/usr/bin/env -S python3 -B
"""The letter keys in other keyboard layouts. A page test's keyboard is always a US one."""
from chromium import expect, open_tab

CTRL, SHIFT = 2, 8

# What each layout types in the places of a US keyboard's letters.
PLACES = "QWERTYUIOPASDFGHJKLZXCVBNM"
LAYOUTS = {
    "Russian": "йцукенгшщзфывапролдячсмить",
    "Colemak": "qwfpgjluy;arstdhneizxcvbkm",
    "Dvorak": "',.pyfgcrlaoeuidhtn;qjkxbm",
    "AZERTY": "azertyuiopqsdfghjklwxcvbn,",
}
JOBS = {"W": "haul", "S": "ease", "A": "port", "D": "starboard", "R": "row", "P": "pause"}


def sheet(tab):
    return int(tab.ask("document.querySelector('.trim input').value"))


def is_paused(tab):
    return tab.text("dialog h2") == "Paused"


def start_over(tab):
    if not is_paused(tab):
        tab.click("Pause")
    tab.click("Start over", "Cast off")
    tab.frames(1)


def crawl_until_17_40(tab):
    start_over(tab)
    tab.press("ArrowDown", "ArrowDown", frames=5)
    while tab.text("[role=timer]") < "17:40":
        tab.frames(1)


def the_key_in_rs_place_rows(tab):
    for typed, modifiers in [("r", 0), ("R", 0), ("R", SHIFT), ("к", 0), ("ق", 0), ("p", 0)]:
        crawl_until_17_40(tab)
        tab.press("KeyR", typed, frames=1, modifiers=modifiers)
        expect((tab.text("#spells"), is_paused(tab)), ("1 spell left", False), f"KeyR types {typed}")


def other_keys_that_type_r_dont_row(tab):
    crawl_until_17_40(tab)
    tab.press("KeyW", "w", frames=1)
    hauled = sheet(tab)
    tab.press("KeyS", "r", frames=1)
    expect((sheet(tab) > hauled, tab.text("#spells")), (True, "2 spells left"), "Colemak's R")

    tab.ask("addEventListener('keydown', event => { window.wasTaken = event.defaultPrevented })")
    tab.press("KeyR", "r", frames=1, modifiers=CTRL)
    expect((tab.ask("wasTaken"), tab.text("#spells")), (False, "2 spells left"), "Ctrl with R")


def the_key_in_ps_place_pauses_and_sails_on(tab):
    start_over(tab)
    for wanted in [True, False]:
        for is_repeat in [False, True, True, True]:
            tab.key("keyDown", "KeyP", "з", autoRepeat=is_repeat)
            expect(is_paused(tab), wanted, f"KeyP types з, with repeat {is_repeat}")
        tab.key("keyUp", "KeyP", "з")


def jobs_done_by(tab, code, typed):
    """At the start, the sheet is at 43, the wind is 101 degrees to port, and rowing is refused."""
    start_over(tab)
    tab.press(code, typed, frames=1)
    turn = int(tab.text("#off-wind").rstrip("°")) - 101
    signs = {
        "haul": sheet(tab) < 43,
        "ease": sheet(tab) > 43,
        "port": turn < -5,
        "starboard": turn > 5,
        "row": "oars" in tab.text(".callout"),
        "wear": tab.text(".callout").startswith("Bearing away"),
        "pause": is_paused(tab),
    }
    return [job for job, is_seen in signs.items() if is_seen]


def every_letter_key_goes_by_its_place(tab):
    for layout, letters in LAYOUTS.items():
        for place, typed in zip(PLACES, letters, strict=True):
            case = f"Key{place} in {layout}"
            expect(jobs_done_by(tab, f"Key{place}", typed), [JOBS[place]] if place in JOBS else [], case)
            if not is_paused(tab):
                tab.click("Pause")
            tab.press(f"Key{place}", typed)
            expect(is_paused(tab), place != "P", f"{case}, in a pause")


with open_tab() as tab:
    tab.visit(568, 320)
    tab.click("Put to sea", "Cast off")
    every_letter_key_goes_by_its_place(tab)
    the_key_in_rs_place_rows(tab)
    other_keys_that_type_r_dont_row(tab)
    the_key_in_ps_place_pauses_and_sails_on(tab)
