#!/usr/bin/env -S python3 -B
"""Presses each row's remove button twice, wherever the second press may land."""
import time
import unittest

from chromium import PageTest, family

BILLS = [("Food", 640, "Ann"), ("Flowers", 400, "Di"), ("Cake", 60, "Ben"), ("Band", 100, "Cy")]

# Each list, as a save and the buttons that lead to it.
LISTS = {
    "bills": (family(bills=BILLS), []),
    "bills that are just alike": (family(bills=[("Ice", 7, "Cy")] * 3), []),
    "dates and celebrations": (family(), ["Change the setup"]),
}

REMOVE_BUTTONS = "[...document.querySelectorAll('[aria-label^=\"Remove \"]')]"


def rows(tab):
    return tab.run(f"{REMOVE_BUTTONS}.map(it => it.ariaLabel)")


def middle_of(tab, row):
    return tab.middle_of(f"{REMOVE_BUTTONS}[{row}]")


def two_moments(gap):
    """Each press says when it was made, so a busy machine delivers it late but can't widen the gap."""
    start = time.time()
    yield start
    time.sleep(max(0, start + gap - time.time()))
    yield start + gap


def double_click(tab, point, gap):
    for count, moment in enumerate(two_moments(gap), 1):
        tab.click_at(point, count, timestamp=moment)


def double_tap(tab, point, gap):
    # A finger doesn't come down on quite the same spot.
    for drift, moment in zip([0, 4], two_moments(gap)):
        finger = {"x": point["x"] + drift, "y": point["y"] - drift}
        tab.call("Input.dispatchTouchEvent", type="touchStart", touchPoints=[finger], timestamp=moment)
        tab.call("Input.dispatchTouchEvent", type="touchEnd", touchPoints=[], timestamp=moment)


class DoublePress(PageTest):
    def expect_one_to_go(self, name, row, press, gap):
        with self.subTest(name, row=row, by=press.__name__, gap=gap):
            tab = self.open_list(name)
            if press is double_tap:
                tab.resize(390, 700)
                tab.call("Emulation.setTouchEmulationEnabled", enabled=True)
            before = rows(tab)
            press(tab, middle_of(tab, row), gap)
            time.sleep(0.1)
            self.assertEqual(rows(tab), before[:row] + before[row + 1 :])
            self.assertEqual(tab.texts("dialog[open]"), [])

    def open_list(self, name):
        saved, buttons = LISTS[name]
        tab = self.open_family(saved)
        for button in buttons:
            tab.click(button)
        return tab

    def test_it_removes_just_the_row_that_it_began_on(self):
        for name in LISTS:
            for row in range(len(rows(self.open_list(name)))):
                for press in [double_click, double_tap]:
                    self.expect_one_to_go(name, row, press, gap=0.15)

    def test_it_may_be_quick_or_slow(self):
        for gap in [0.01, 0.08, 0.3]:
            for press in [double_click, double_tap]:
                self.expect_one_to_go("bills", 1, press, gap)

    def test_a_click_a_second_later_removes_the_next_row(self):
        tab = self.open_list("bills")
        point = middle_of(tab, 1)
        tab.click_at(point)
        time.sleep(1)
        tab.click_at(point)
        self.assertEqual(rows(tab), ["Remove Food", "Remove Band"])


unittest.main()
