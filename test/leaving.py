#!/usr/bin/env -S python3 -B
"""Leaves the page and comes back to it, as Chromium keeps it in its back/forward cache."""
import unittest

from chromium import PageTest, Tab, family
from private_screens import PRIVATE_SCREENS

# All that can be read, with what's in each field.
CONTENTS = "[document.body.innerText, ...[...document.querySelectorAll('input')].map(it => it.value)]"


def back_and_forward(tab):
    tab.go(-1, to="/icon.svg")
    tab.go(1, to="/")


def away_and_back(tab):
    tab.visit("/licenses.txt")
    tab.go(-1, to="/")


class Leaving(PageTest):
    def test_forward_does_not_open_an_envelope(self):
        tab = self.open_family(family())
        tab.open_as("Cy")
        self.assertIn("$225 of the $240 you offered", tab.text())
        back_and_forward(tab)
        self.assertEqual(tab.texts("h1"), ["Garden party"])
        self.assertNotIn("$240", tab.text())
        tab.click("Cy")
        self.assertIn("Your secret word", tab.text())

    def test_coming_back_shows_just_what_a_reload_would(self):
        for screen, (saved, steps) in PRIVATE_SCREENS.items():
            for leave in [back_and_forward, away_and_back]:
                with self.subTest(screen, by=leave.__name__):
                    tab = self.open_family(saved)
                    shared = tab.run(CONTENTS)
                    steps(tab)
                    self.assertIn("For Cy’s eyes only", tab.text())

                    # This is there only if the page came from the cache, and is taken before it's drawn.
                    tab.run(f"addEventListener('pageshow', () => window.atFirst = {CONTENTS})")
                    leave(tab)
                    self.assertEqual(tab.run("window.atFirst"), shared)
                    self.assertEqual(tab.run(CONTENTS), shared)

    def test_a_look_at_another_tab_closes_nothing(self):
        for screen, (saved, steps) in PRIVATE_SCREENS.items():
            with self.subTest(screen):
                tab = self.open_family(saved)
                steps(tab)
                private = tab.run(CONTENTS)
                other = Tab(self.chromium, self.address)
                other.visit("/")
                tab.wait_until("document.hidden")
                self.chromium.call("Target.closeTarget", targetId=other.target)
                tab.call("Page.bringToFront")
                tab.wait_until("!document.hidden")
                self.assertEqual(tab.run(CONTENTS), private)

    def test_the_setup_is_not_private_and_so_stays_as_it_was_left(self):
        tab = self.open_family(family())
        tab.click("Change the setup")
        tab.type("Sibling 4", "Diane")
        away_and_back(tab)
        self.assertIn("Diane", tab.run(CONTENTS))

    def test_a_new_bill_stays_too_until_it_is_discarded(self):
        tab = self.open_family(family())
        tab.click("Settle up")
        tab.click("Add a bill")
        tab.type("What was it for?", "Candles")
        back_and_forward(tab)
        self.assertIn("Candles", tab.run(CONTENTS))
        tab.click("Discard")
        self.assertEqual(tab.texts("dialog[open]"), [])
        self.assertEqual(tab.texts(".bills li"), [])


unittest.main()
