#!/usr/bin/env -S python3 -B
"""Leaves the page and comes back to it, as Chromium keeps it in its back/forward cache."""
import unittest

from chromium import PageTest, family


class Leaving(PageTest):
    def test_forward_does_not_open_an_envelope(self):
        tab = self.open_family(family())
        tab.open_as("Cy")
        self.assertIn("$225 of the $240 you offered", tab.text())
        tab.go(-1, to="/icon.svg")
        tab.go(1, to="/")
        self.assertEqual(tab.texts("h1"), ["Garden party"])
        self.assertNotIn("$240", tab.text())
        tab.click("Cy")
        self.assertIn("Your secret word", tab.text())


unittest.main()
