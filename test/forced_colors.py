#!/usr/bin/env -S python3 -B
"""Looks at the page with forced colors on, as a contrast theme in Windows has them."""
import unittest

from chromium import PageTest, family
from private_screens import PRIVATE_SCREENS

THEMES = ["light", "dark"]

# Each kind of control that can be chosen, when it is and when it isn't.
KINDS_OF_CONTROL = [
    ("label:has([type=radio]:checked)", "label:has([type=radio]:not(:checked))"),
    ("[type=checkbox]:checked", "[type=checkbox]:not(:checked)"),
    ("[aria-pressed=true]", "[aria-pressed=false]"),
]

SPILLING = """[...document.querySelectorAll('html, main, .question, label')]
    .filter(it => it.scrollWidth > it.clientWidth).map(it => it.innerText)"""


class ForcedColors(PageTest):
    def open_in(self, theme, saved):
        tab = self.open_family(saved)
        tab.set_media({"forced-colors": "active", "prefers-color-scheme": theme})
        return tab

    def test_a_request_shows_whether_yes_or_no_is_chosen(self):
        for theme in THEMES:
            with self.subTest(theme):
                tab = self.open_in(theme, family(budgets=[220] * 4))
                tab.open_as("Cy")
                self.assertIn("Could you spend up to $20 more?", tab.text())
                neither = tab.picture(".options")
                tab.click("Yes")
                yes = tab.picture(".options")
                tab.click("No")
                no = tab.picture(".options")
                for one, other in [(neither, yes), (neither, no), (yes, no)]:
                    self.assertGreater(contrast(one, other), 0.2)

    def expect_marks(self, tab, count):
        """That many controls are chosen, and each stands out from one of its kind that isn't."""
        marked = 0
        for chosen, other in KINDS_OF_CONTROL:
            for index in range(len(tab.texts(chosen))):
                self.assertGreater(contrast(tab.picture(chosen, index), tab.picture(other)), 0.4, chosen)
                marked += 1
        self.assertEqual(marked, count)

    def test_every_choice_in_a_reopened_interview_is_marked(self):
        for theme in THEMES:
            with self.subTest(theme):
                tab = self.open_in(theme, family(stage="reopened"))
                tab.open_as("Cy")
                for step, count in enumerate([6, 4, 1, 0, 8, 3]):
                    if step == 2:
                        tab.click("Can’t go")
                    self.expect_marks(tab, count)
                    tab.click("Next")

    def test_a_celebration_has_its_picture_and_jobs_marked(self):
        for theme in THEMES:
            with self.subTest(theme):
                tab = self.open_in(theme, family())
                tab.click("Change the setup")
                tab.click("Edit Garden party")
                self.expect_marks(tab, 6)

    def test_every_private_screen_can_be_told_from_the_shared_one(self):
        for theme in THEMES:
            for screen, (saved, steps) in PRIVATE_SCREENS.items():
                with self.subTest(theme, screen=screen):
                    tab = self.open_in(theme, saved)
                    shared = tab.picture()
                    steps(tab)
                    if tab.texts("dialog[open]"):  # It dims whatever is under it.
                        tab.run("document.querySelector('dialog[open]').close()")
                    self.assertGreater(contrast(shared, tab.picture()), 0.15)

    def test_the_page_says_that_dark_is_private_only_when_it_chooses_the_colors(self):
        for theme in THEMES:
            with self.subTest(theme):
                tab = self.open_in(theme, family())
                tab.click("Cy")
                self.assertEqual(tab.texts(".lede"), [
                    "While the screen has a thick frame, it’s private. The frame goes when it’s safe to hand back."
                ])
                tab.set_media({"prefers-color-scheme": theme})
                self.assertEqual(tab.texts(".lede"), [
                    "While the screen is dark, it’s private. It turns light again when it’s safe to hand back."
                ])

    def test_every_question_still_fits_a_small_phone(self):
        tab = self.open_in("light", family(stage="reopened"))
        tab.resize(320, 640)
        tab.open_as("Cy")
        for _ in range(6):
            self.assertEqual(tab.run(SPILLING), [])
            tab.click("Next")


def contrast(one, other):
    """The part of two pictures in which one is dark and the other light."""
    return sum(abs(a - b) > 128 for a, b in zip(one, other, strict=True)) / len(one)


unittest.main()
