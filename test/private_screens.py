"""The way to each of Cy's private screens."""
from chromium import family

FOOD = [("Food", 640, "Ann")]


def type_a_word(tab):
    tab.click("Cy")
    tab.type("Your secret word", "Cy!")


def choose_a_word(tab):
    tab.click("Cy")
    tab.click("I’m Cy")
    tab.type("Choose a secret word", "oak")


def type_a_budget(tab):
    tab.open_as("Cy")
    for _ in range(3):
        tab.click("Next")
    tab.type("The most I can spend", "237.50")


def be_asked_about_leaving(tab):
    type_a_budget(tab)
    tab.click("Leave")
    tab.find("Stay")


def be_asked_about_forgetting(tab):
    type_a_word(tab)
    tab.click("I forgot my word")
    tab.find("Erase")


def reply(tab):
    tab.open_as("Cy")
    tab.click("Yes")


def type_a_limit(tab):
    tab.open_as("Cy")
    tab.type("My limit", "312.50")


def open_an_envelope(tab):
    tab.open_as("Cy")


# Each private screen, as a save and the steps that lead from there.
PRIVATE_SCREENS = {
    "a typed word": (family(), type_a_word),
    "a forgotten word": (family(), be_asked_about_forgetting),
    "a new word": (family(stage="empty"), choose_a_word),
    "an interview": (family(stage="reopened"), type_a_budget),
    "an interview that's being left": (family(stage="reopened"), be_asked_about_leaving),
    "a request": (family(budgets=[220] * 4), reply),
    "an envelope": (family(), open_an_envelope),
    "a turn to settle up": (family(bills=FOOD), type_a_limit),
    "a final envelope": (family(bills=FOOD, slip="sealed"), open_an_envelope),
}
