// Checks the records that operators upload, and turns them into rows.
import error
import json { Json }
import sha256
import sql { Row }
import ./address { Address }
import ./capture { Kind, Reference, RevisitOf }
import ./level { Level }

// A short relative reference can resolve to a long address, so a body's size doesn't limit this.
const max_resolved_bytes = 16 << 20

// A report can be asked for at just these times.
const year_0 = Moment.from_seconds(-62_167_219_200)
const year_10000 = Moment.from_seconds(253_402_300_800)
type CaptureTime = Moment where year_0 <= it < year_10000, "must be in the years 0 to 9999, in UTC"

type Status = Int where 100 <= it <= 599
type SentKind = Kind where it is not :redirect, "can't be redirect: send a location instead"
type SentReferences = List<SentReference> where it.size <= 10_000
type Records = List<Record> where it.size <= 1_000

pub data SentReference { address: Text, kind: SentKind = :other, required: Bool = true }
pub data SentOriginal { address: Text? = none, captured_at: CaptureTime }

pub data Record {
  address: Text,
  captured_at: CaptureTime,
  status: Status,
  access: Level,  // This has no default, so that nothing is made public by an omission.
  location: Text? = none,
  references: SentReferences = [],
  revisit_of: SentOriginal? = none,
}

pub data Upload is Json { captures: Records, replace: Bool = false }

pub data NewCapture is Row {
  address: Address,
  captured_at: Moment,
  status: Int,
  is_replayable: Bool,  // It can be replayed by itself, which a revisit never can.
  access: Level,
  refers_to: json.AsText<List<Reference>>,
  original_address: Address?,
  original_at: Moment?,
  digest: List<u8>,  // Tells a record that's sent again from one that contradicts it.
}

// Returns a row for each record, in order, or fails with the first field that's wrong.
pub fn Upload.rows(self, max_bytes: Int = max_resolved_bytes) -> List<NewCapture> {
  var rows = List<NewCapture>(), resolved_bytes = 0
  for index, record in @captures {
    row = record.row("captures[{index}]")
    resolved_bytes += row.refers_to.value.sum(reference => reference.address.size())
    if resolved_bytes > max_bytes {
      fail error.new(413, "The references are too long once they're resolved. Send fewer records.")
    }

    rows.push(row)
  }

  rows
}

fn Record.row(self, path: Str) -> NewCapture {
  claim if succeeds {
    Address.parse(@address) == result.address
      and result.captured_at == @captured_at
      and result.status == @status
      and result.access == @access
  }

  // Only whole content or a redirect can be replayed by itself, and whole content always can,
  // unless it's a revisit.
  claim if succeeds and not @is_redirect() {
    result.is_replayable == (200 <= @status <= 299 and @status != 206 and @revisit_of is none)
  }

  // A revisit names the original that it was sent with, which is earlier, and holds nothing itself.
  claim if succeeds { result.original_at == @revisit_of?.captured_at }
  claim if succeeds and @revisit_of is some(sent) {
    result.original_address is some(named)
      and Address.parse(sent.address else @address) == named
      and sent.captured_at < @captured_at
      and (@status == 304 or (200 <= @status <= 299 and @status != 206))
      and @references.is_empty()
      and @location is none
      and result.refers_to.value.is_empty()
  }

  // A redirect's target is required, or a page that had moved to a lost address would be complete.
  claim if succeeds and @is_redirect() and result.is_replayable {
    result.refers_to.value is [only]
      and only.kind == :redirect
      and only.required
      and only.address != result.address
  }

  // Nothing that a record leads to is dropped in silence, since that could hide a gap.
  claim if succeeds and @is_redirect() and @location is some(sent) {
    address.leaves_the_web(sent)
      or result.address.resolve(sent) == result.address
      or (result.is_replayable
        and result.refers_to.value.any(it => { result.address.resolve(sent) == it.address }))
  }

  claim if succeeds and result.is_replayable and not @is_redirect() {
    every sent in @references { sent.is_kept(result.address, result.refers_to.value) }
  }

  own = Address.parse(@address) else fail address.invalid("{path}.address")
  revisit_of = @named_original(own, path)
  replayed = if revisit_of is none { @replayed_references(own, path) } else { none }
  is_replayable = replayed is not none
  references = replayed else List<Reference>()
  NewCapture {
    address: own,
    captured_at: @captured_at,
    status: @status,
    is_replayable,
    access: @access,
    digest: @digest(references, revisit_of),
    refers_to: json.AsText(references),
    original_address: revisit_of?.address,
    original_at: revisit_of?.captured_at,
  }
}

// Returns none if this isn't a revisit, and fails if it says something that a revisit can't.
fn Record.named_original(self, own: Address, path: Str) -> RevisitOf? {
  sent = try @revisit_of
  if @status == 206 or @status is not 200..=299 | 304 {
    fail bad_revisit("{path}.status", "must be 304 or that of whole content")
  }

  if not @references.is_empty() { fail bad_revisit("{path}.references", "must be empty") }
  if @location is not none { fail bad_revisit("{path}.location", "must be left out") }
  if sent.captured_at >= @captured_at {
    fail bad_revisit("{path}.revisit_of.captured_at", "must be before the record's own time")
  }

  named = match sent.address {
    some(text) => Address.parse(text) else fail address.invalid("{path}.revisit_of.address")
    none => own
  }

  RevisitOf { address: named, captured_at: sent.captured_at }
}

fn bad_revisit(field: Str, rule: Literal) -> error.Error {
  error.with_field(error.bad_request("{rule} in a revisit"), field)
}

spec fn Record.is_redirect(self) -> Bool { @status is 301 | 302 | 303 | 307 | 308 }

spec fn SentReference.is_kept(self, own: Address, kept: [Reference]) -> Bool {
  address.needs_no_capture(@address) or any it in kept {
    own.resolve(@address) == it.address and it.kind == @kind and it.required == @required
  }
}

// What a browser would load next if it were given this capture, or none if it can't be replayed.
fn Record.replayed_references(self, own: Address, path: Str) -> List<Reference>? {
  match @status {
    206 => none  // Only part of a file.
    200..=299 => @resolved_references(own, path)
    301 | 302 | 303 | 307 | 308 => {
      location = try @location
      if address.leaves_the_web(location) { return none }
      target = own.resolve(location) else fail address.invalid("{path}.location")
      if target == own { return none }
      some([Reference { address: target, kind: :redirect, required: true }])
    }
    else => none
  }
}

// The result is sorted, so that the order in which a crawler lists them makes no difference.
fn Record.resolved_references(self, own: Address, path: Str) -> List<Reference> {
  claim if succeeds {
    every sent in @references { sent.is_kept(own, result) }
  }

  var references = List<Reference>()
  for index, sent in @references {
    invariant every earlier in @references[..index] { earlier.is_kept(own, references) }

    if address.needs_no_capture(sent.address) { continue }
    target =
      own.resolve(sent.address) else fail address.invalid("{path}.references[{index}].address")

    references.push(Reference { address: target, kind: sent.kind, required: sent.required })
  }

  references.sort_by(it => (Str(it.address), it.kind.name, it.required))
  references.dedup()
  references
}

// Digests are saved, so what goes into one mustn't change.
pub fn Record.digest(self, references: [Reference], revisit_of: RevisitOf?) -> List<u8> {
  var hash = sha256.Sha256.new()
  hash.add("{@status} {@access.name}")
  if revisit_of is some(it) {
    hash.add(" revisit_of {it.address} {it.captured_at.micros()}")
  }

  for it in references { hash.add("\n{it.address} {it.kind.name} {it.required}") }
  copy hash.digest()[..]
}
