#!/usr/bin/env -S python3 -B
"""Leaves the page and comes back to it, as Chromium keeps it in its back/forward cache."""
import unittest

from chromium import PageTest, Tab, family

FOOD = [("Food", 640, "Ann")]


def type_a_word(tab):
    tab.click("Cy")
    tab.type("Your secret word", "Cy!")


def choose_a_word(tab):
    tab.click("Cy")
    tab.click("I’m Cy")
    tab.type("Choose a secret word", "oak")


def type_a_budget(tab):
    tab.open_as("Cy")
    for _ in range(3):
        tab.click("Next")
    tab.type("The most I can spend", "237.50")


def be_asked_about_leaving(tab):
    type_a_budget(tab)
    tab.click("Leave")
    tab.find("Stay")


def be_asked_about_forgetting(tab):
    type_a_word(tab)
    tab.click("I forgot my word")
    tab.find("Erase")


def reply(tab):
    tab.open_as("Cy")
    tab.click("Yes")


def type_a_limit(tab):
    tab.open_as("Cy")
    tab.type("My limit", "312.50")


def open_an_envelope(tab):
    tab.open_as("Cy")


# Each private screen, as a save and the steps that lead from there.
PRIVATE_SCREENS = {
    "a typed word": (family(), type_a_word),
    "a forgotten word": (family(), be_asked_about_forgetting),
    "a new word": (family(stage="empty"), choose_a_word),
    "an interview": (family(stage="reopened"), type_a_budget),
    "an interview that's being left": (family(stage="reopened"), be_asked_about_leaving),
    "a request": (family(budgets=[220] * 4), reply),
    "an envelope": (family(), open_an_envelope),
    "a turn to settle up": (family(bills=FOOD), type_a_limit),
    "a final envelope": (family(bills=FOOD, slip="sealed"), open_an_envelope),
}

# All that can be read, with what's in each field.
CONTENTS = "[document.body.innerText, ...[...document.querySelectorAll('input')].map(it => it.value)]"


def back_and_forward(tab):
    tab.go(-1, to="/icon.svg")
    tab.go(1, to="/")


def away_and_back(tab):
    tab.visit("/licenses.txt")
    tab.go(-1, to="/")


class Leaving(PageTest):
    def test_forward_does_not_open_an_envelope(self):
        tab = self.open_family(family())
        tab.open_as("Cy")
        self.assertIn("$225 of the $240 you offered", tab.text())
        back_and_forward(tab)
        self.assertEqual(tab.texts("h1"), ["Garden party"])
        self.assertNotIn("$240", tab.text())
        tab.click("Cy")
        self.assertIn("Your secret word", tab.text())

    def test_coming_back_shows_just_what_a_reload_would(self):
        for screen, (saved, steps) in PRIVATE_SCREENS.items():
            for leave in [back_and_forward, away_and_back]:
                with self.subTest(screen, by=leave.__name__):
                    tab = self.open_family(saved)
                    shared = tab.run(CONTENTS)
                    steps(tab)
                    self.assertIn("For Cy’s eyes only", tab.text())

                    # This is there only if the page came from the cache, and is taken before it's drawn.
                    tab.run(f"addEventListener('pageshow', () => window.atFirst = {CONTENTS})")
                    leave(tab)
                    self.assertEqual(tab.run("window.atFirst"), shared)
                    self.assertEqual(tab.run(CONTENTS), shared)

    def test_a_look_at_another_tab_closes_nothing(self):
        for screen, (saved, steps) in PRIVATE_SCREENS.items():
            with self.subTest(screen):
                tab = self.open_family(saved)
                steps(tab)
                private = tab.run(CONTENTS)
                other = Tab(self.chromium, self.address)
                other.visit("/")
                tab.wait_until("document.hidden")
                self.chromium.call("Target.closeTarget", targetId=other.target)
                tab.call("Page.bringToFront")
                tab.wait_until("!document.hidden")
                self.assertEqual(tab.run(CONTENTS), private)

    def test_the_setup_is_not_private_and_so_stays_as_it_was_left(self):
        tab = self.open_family(family())
        tab.click("Change the setup")
        tab.type("Sibling 4", "Diane")
        away_and_back(tab)
        self.assertIn("Diane", tab.run(CONTENTS))


unittest.main()
