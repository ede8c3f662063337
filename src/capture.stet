// Captures, and the rule that chooses among those of one address.
import json { Json }
import sql { Row }
import ./address { Address }
import ./level { Level, may_open }

// What a crawler got from an address at one time. An address has at most one for each moment.
pub data Capture {
  id: Int,
  captured_at: Moment,
  status: Int,
  is_replayable: Bool,  // It gives a browser a file or a redirect, itself or through its original.
  access: Level,
  revisit_of: RevisitOf? = none,
  original_access: Level? = none,  // A revisit has this if its original is held.
}

pub Capture is Json { skip original_access }

// A revisit says that a file was the same as in an earlier capture, which is its original.
pub data RevisitOf { address: Address, captured_at: Moment }

// It's a revisit whose original isn't held.
pub spec fn Capture.is_orphaned(self) -> Bool {
  @revisit_of is not none and @original_access is none
}

// A capture's columns, once it has been joined to its original (src/revisits.stet).
pub data CaptureRow is Row {
  id: Int,
  captured_at: Moment,
  status: Int,
  can_be_replayed: Bool,  // Unlike the table's `is_replayable`, this counts a revisit's original.
  access: Level,
  original_address: Address?,
  original_at: Moment?,
  original_access: Level?,
}

pub fn CaptureRow.capture(self) -> Capture {
  // A revisit that passed for a full capture would get around its original's access.
  claim result.revisit_of?.captured_at == @original_at
    and result.original_access == @original_access

  revisit_of = @original_at.map(captured_at => RevisitOf {
    address: @original_address else panic("the table has both parts of an original, or neither"),
    captured_at,
  })

  Capture {
    id: @id,
    captured_at: @captured_at,
    status: @status,
    is_replayable: @can_be_replayed,
    access: @access,
    revisit_of,
    original_access: @original_access,
  }
}

pub type Kind = stylesheet | frame | image | script | font | media | other | redirect

// An address that a capture loads. A redirect has one, which is required.
pub data Reference { address: Address, kind: Kind, required: Bool }
pub Reference is Json { is_saved = true }

// What a page is judged on. The window reaches to each side of the requested time.
pub data Terms { at: Moment, window: Duration, reader: Level }

pub fn Terms.can_use(self, capture: Capture) -> Bool {
  claim result == (capture.is_replayable and capture.is_open_to(@reader))

  if not capture.is_replayable or not may_open(@reader, capture.access) { return false }
  capture.revisit_of is none
    or (capture.original_access is some(level) and may_open(@reader, level))
}

// A revisit is only open to a reader if its original is there, and is open to them too.
pub spec fn Capture.is_open_to(self, reader: Level) -> Bool {
  Int(@access) <= Int(reader)
    and (@revisit_of is none or (@original_access is some(level) and Int(level) <= Int(reader)))
}

pub fn Terms.is_in_window(self, capture: Capture) -> Bool {
  claim result == (@gap(capture) <= @window.micros())

  @distance(capture) <= @window
}

fn Terms.distance(self, capture: Capture) -> Duration {
  max(capture.captured_at - @at, @at - capture.captured_at)
}

// The microseconds between a capture and the requested time.
pub spec fn Terms.gap(self, capture: Capture) -> Int {
  (capture.captured_at.micros() - @at.micros()).abs()
}

// It's nearer the requested time than the other, or as near and no later.
pub spec fn Terms.is_as_good(self, capture: Capture, other: Capture) -> Bool {
  @gap(capture) < @gap(other)
    or (@gap(capture) == @gap(other) and capture.captured_at <= other.captured_at)
}

// Returns the usable capture that's nearest the requested time, and the earlier one in a tie.
pub fn Terms.choose(self, captures: [Capture]) -> Capture? {
  claim (result is none) == every capture in captures { not @can_use(capture) }
  claim if result is some(chosen) { captures.has(chosen) and @can_use(chosen) }
  claim if result is some(chosen) {
    every other in captures {
      if @can_use(other) { @is_as_good(chosen, other) }
    }
  }

  // The choice never throws away a capture that would have been in the window.
  claim if captures.any(capture => @can_use(capture) and @is_in_window(capture)) {
    result is some(chosen) and @is_in_window(chosen)
  }

  captures
    .filter(capture => @can_use(capture))
    .min_by(capture => (@distance(capture), capture.captured_at))
}
