// Levels of access. A capture has one, and so does a reader.
import json { Json }
import sql { Row }

pub type Level = public | reading_room | staff
pub Level is Json
pub Level is Row

// Whether a reader at one level may open a capture at another.
pub table may_open(reader: Level, capture: Level) -> Bool {
  _             | :public       => true
  :reading_room | :reading_room => true
  :staff        | _             => true
  _             | _             => false
}

// The levels are a ladder: a reader opens their own, and those that are declared before it.
claim every reader: Level, capture: Level {
  may_open(reader, capture) == (Int(capture) <= Int(reader))
}

pub fn stricter(one: Level, other: Level) -> Level {
  claim result == one or result == other
  claim every reader: Level {
    may_open(reader, result) == (may_open(reader, one) and may_open(reader, other))
  }

  if may_open(one, other) { one } else { other }
}
