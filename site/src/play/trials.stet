// Short puzzles, which teach the rules one at a time.
import json { Json }
import ../rules/moves { Move }
import ../rules/picture
import ../rules/position { Position }

pub table Trial | title: Str {
  eyes          | "Fiery Eyes"
  shake         | "A Shake of the Body"
  cloud         | "The Somersault Cloud"
  pluck         | "Pluck a Hair"
  gate          | "Bar the Gate"
  nets          | "Nets Above, Snares Below"
  staff         | "The Iron Staff"
  feast         | "The Queen Mother's Feast"
}

Trial is Json

pub fn Trial.next(self) -> Trial? { Trial.all.get(Int(self) + 1) }

pub fn Trial.lesson(self) -> Str {
  match self {
    :eyes => "Doubles that can see each other merge from any distance. Pick the one that can see into the garden, and merge it."
    :shake => "One double can gather all that it sees in a single move. Pick the one in the garden."
    :cloud => "Seven isn't quite enough. A single hair leaps three cells, right over the guards."
    :pluck => "The 7 is too heavy to leap. Split off a double that's light enough to fly, and strong enough to matter."
    :gate => "Now you command Heaven. That lone hair isn't harmless, so break its line of sight."
    :nets => "He's one step from the peaches. A guard closes three of a body's six sides, so two on opposite sides surround it."
    :staff => "A heavy body pushes one guard for every 4 of its strength. Shove your way closer, and then finish the job."
    :feast => "Only one march keeps him from the peaches until the incense burns out. Threaten him before he threatens you."
  }
}

// The person plays the side that moves first.
pub fn Trial.start(self) -> Position {
  match self {
    :eyes => Position { board: eyes_board, turn: :monkey, incense: 1 }
    :shake => Position { board: shake_board, turn: :monkey, incense: 1 }
    :cloud => Position { board: cloud_board, turn: :monkey, incense: 2 }
    :pluck => Position { board: pluck_board, turn: :monkey, incense: 2 }
    :gate => Position { board: gate_board, turn: :heaven, incense: 1 }
    :nets => Position { board: nets_board, turn: :heaven, incense: 1 }
    :staff => Position { board: staff_board, turn: :monkey, incense: 3 }
    :feast => Position { board: feast_board, turn: :heaven, incense: 3 }
  }
}

pub proof fn starts_playable(trial: Trial) {
  claim trial.start().is_playable() by { cases trial }

  // Wherever Heaven starts, the guard at c3 can march to b2.
  spec march = Move { kind: :march, from: 13, to: 6 }
  prove trial.start().turn == :monkey or trial.start().allows(march) by { cases trial }
}

const eyes_board = picture.read("""
        . . . . .
       . . . . . .
      . . G G G . .
     . . G . . G . G
    . . G . 1 . . . 7
     . . G . . G . .
      . . G G G . .
       . . . . . .
        . . 4 . .
    """)

const shake_board = picture.read("""
        2 . . . .
       . . . . . .
      . G . G G . .
     . . G . . G G .
    . . G . 2 . . . 2
     . . G . . G . .
      . G . G G . .
       . . . . . .
        2 . . . 4
    """)

const cloud_board = picture.read("""
        . . . . .
       . . . . . .
      . . G G G . .
     . . G . . G . .
    . . G 3 . 4 G . .
     . . G . . G . .
      . . G G G . .
       . . . . 1 .
        . . . . .
    """)

const pluck_board = picture.read("""
        . . . . .
       . . . . . .
      . . G G G . .
     . . G . . G . .
    . . . . 5 . G . .
     . G . . . G . .
      . G G G G . .
       . 7 . . . .
        . . . . .
    """)

const gate_board = picture.read("""
        . . . . 7
       . . . . . .
      . . G G . G .
     . . G . . G . .
    . . G . 1 . G . .
     . . G . . G . .
      . . G G G . .
       . . . . . .
        . . 4 . .
    """)

const nets_board = picture.read("""
        . . . . .
       . . . G . .
      . . G G G . .
     . . G . . G . .
    . . G . . . G . .
     . . 9 . . G . .
      . . . . G G .
       . G . . 3 .
        . . . . .
    """)

const staff_board = picture.read("""
        . . . . .
       . . . . . .
      . . G G G . .
     . . G . . . . .
    . . G . 1 . G G .
     . . . 2 2 G . .
      . G G . . . .
       6 . . . G .
        . G . . .
    """)

const feast_board = picture.read("""
        . . . . .
       . . . . . .
      . . G G G . .
     . . G . . G . .
    . . G . 3 . G . .
     . . G . 2 G . .
      . . . . G . .
       . G . G 7 .
        . . . . .
    """)
