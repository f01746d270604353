#!/usr/bin/env -S python3 -B
"""Looks at the page with forced colors on, as a contrast theme in Windows has them."""
import unittest

from chromium import PageTest, family


class ForcedColors(PageTest):
    def open_in(self, theme, saved):
        tab = self.open_family(saved)
        tab.set_media({"forced-colors": "active", "prefers-color-scheme": theme})
        return tab

    def test_a_request_shows_whether_yes_or_no_is_chosen(self):
        for theme in ["light", "dark"]:
            with self.subTest(theme):
                tab = self.open_in(theme, family(budgets=[220] * 4))
                tab.open_as("Cy")
                self.assertIn("Could you spend up to $20 more?", tab.text())
                neither = tab.picture(".options")
                tab.click("Yes")
                yes = tab.picture(".options")
                tab.click("No")
                no = tab.picture(".options")
                for one, other in [(neither, yes), (neither, no), (yes, no)]:
                    self.assertGreater(contrast(one, other), 0.2)

    def test_a_turn_can_be_told_from_the_shared_screen(self):
        for theme in ["light", "dark"]:
            with self.subTest(theme):
                tab = self.open_in(theme, family(budgets=[220] * 4))
                shared = tab.picture()
                tab.open_as("Cy")
                self.assertGreater(contrast(shared, tab.picture()), 0.1)


def contrast(one, other):
    """The part of two pictures in which one is dark and the other light."""
    return sum(abs(a - b) > 128 for a, b in zip(one, other, strict=True)) / len(one)


unittest.main()
