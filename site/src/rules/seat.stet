// One sibling's place at the table, and the secret word that guards it.
import codec
import json { Json }
import sha256
import unicode
import ./answers { Answers, Concession, Offer }

// The word is kept as a hash, in case somebody gives a password that they use elsewhere.
pub data Paper { lock: Text, answers: Answers }

pub type Seat =
  // They have no word, and so no answers.
  | empty
  // They've chosen a word, and have yet to answer.
  | ready(lock: Text)
  // They've answered before, but the questions have been reopened since.
  | reopened(Paper)
  | answered(Paper)
  | replied(Paper, Concession)

pub Seat is Json

// Capitals and stray spaces are forgiven, since a phone's keyboard adds both.
pub fn lock_for(word: Str) -> Text { codec.hex(sha256.sha256(unicode.name_key(word))) }

pub fn Seat.paper(self) -> Paper? {
  match self {
    :empty | :ready(_) => none
    :reopened(paper) | :answered(paper) | :replied(paper, _) => paper
  }
}

pub fn Seat.lock(self) -> Text? {
  if self is :ready(lock) { lock } else { @paper()?.lock }
}

pub fn Seat.has_word(self) -> Bool { self is not :empty }

pub fn Seat.has_answered(self) -> Bool { self is :answered(_) | :replied(_, _) }

pub fn Seat.has_replied(self) -> Bool { self is :replied(_, _) }

pub fn Seat.offer(self) -> Offer? {
  match self {
    :empty | :ready(_) | :reopened(_) => none
    :answered(paper) => Offer { answers: paper.answers }
    :replied(paper, extra) => Offer { answers: paper.answers, extra }
  }
}

pub fn Seat.unsealed(self) -> Seat { :reopened(@paper() else return self) }
