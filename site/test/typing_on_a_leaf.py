#!/usr/bin/env -S python3 -B
"""Whatever keys make a character in the entry field make it on a leaf too, and no others do.

A page test can't say what text a key makes, so this sends what each kind of keyboard would.
"""
import sys

from chromium import open_tab

ALT, CTRL, META, SHIFT = 1, 2, 4, 8
ALT_GR = CTRL | ALT  # This is how Windows reports it.
CHARACTERS = "÷×−≠²€ż[/|@7 "
FOCUSES = {
    "the field": "document.querySelector('form input').focus()",
    "the leaf": "document.querySelector('#leaf-1').focus()",
    "a button": "document.querySelector('.tools button').focus()",
    "nothing": "document.activeElement.blur()",
}


def makes(text, modifiers):
    return lambda tab: tab.key(text, text, modifiers)


def makes_nothing(key, modifiers):
    return lambda tab: tab.key(key, None, modifiers)


def alt_code(digits, text):
    """On Windows, the character comes when Alt is let go."""
    def press(tab):
        for digit in digits:
            tab.key(digit, None, ALT, code=f"Numpad{digit}")
        tab.call("Input.dispatchKeyEvent", type="char", key=text, text=text)

    return press


def ligature(text):
    """Chromium has no name for such a key, and sends its characters one by one."""
    def press(tab):
        tab.key("Unidentified")
        for character in text:
            tab.call("Input.dispatchKeyEvent", type="char", key=character, text=character)

    return press


# Each case has a name, its keys, and what they add to an entry, in the field as on a leaf.
cases = [
    *((f"{text} with modifiers {held}", makes(text, held), text)
      for text in CHARACTERS for held in [0, ALT, ALT | SHIFT]),
    *((f"the shortcut {key} with modifiers {held}", makes_nothing(key, held), "")
      for key in "d1/в" for held in [ALT, CTRL, META, ALT_GR]),
    ("Shift+H", makes("H", SHIFT), "H"),
    ("a key with two characters", ligature("لا"), "لا"),
    ("Alt+0247", alt_code("0247", "÷"), "÷"),
    ("a key with no character", makes_nothing("F2", 0), ""),
    ("Shift alone", makes_nothing("Shift", SHIFT), ""),
    ("AltGr alone", makes_nothing("AltGraph", 0), ""),
]


def entry_after(tab, focus, press):
    """What the entry reads, once these keys have been pressed between a 4 and a 5."""
    tab.run(FOCUSES["the leaf"])
    tab.key("Escape")
    tab.key("4", "4")
    tab.run(FOCUSES[focus])
    press(tab)
    tab.key("5", "5")
    return tab.run("document.querySelector('form input').value").lower()


with open_tab() as tab:
    tab.visit("/panel/1")
    faults = [
        f"{name}, on {focus}, gave {entry}"
        for name, press, added in cases for focus in FOCUSES
        if (entry := entry_after(tab, focus, press)) != f"4{added.lower()}5"
    ]

    # A field takes Ctrl and Alt for AltGr only on Windows, so these aren't tried in it.
    for text in CHARACTERS:
        if (entry := entry_after(tab, "the leaf", makes(text, ALT_GR))) != f"4{text}5":
            faults.append(f"{text} with AltGr gave {entry}")

    if (entry := entry_after(tab, "the leaf", makes("d", ALT))) != "45":
        faults.append(f"Alt+D, where it comes with a keypress, gave {entry}")

    # Only a field is told which accent a dead key has, but 4^5 mustn't become 45.
    for held in [0, SHIFT, ALT, ALT_GR]:
        if (entry := entry_after(tab, "the leaf", makes_nothing("Dead", held))) != "4^5":
            faults.append(f"a dead key with modifiers {held} gave {entry}")

if faults:
    sys.exit("\n".join([*faults, f"{len(faults)} ways of typing went wrong."]))
