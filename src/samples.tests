// Builds small extracts for tests. An address is a bare name, and a time is a number of seconds.
import ./address { Address }
import ./capture { Capture, Reference, Terms }
import ./extract { Extract, Held }
import ./level { Level }

pub fn needs(name: Str) -> Reference {
  Reference { address: Address(name), kind: :image, required: true }
}

pub fn may_use(name: Str) -> Reference { Reference { ..needs(name), required: false } }

pub fn redirect_to(name: Str) -> Reference { Reference { ..needs(name), kind: :redirect } }

pub fn held(
  second: Int,
  references: [Reference] = [],
  access: Level = :public,
  is_replayable: Bool = true,
) -> Held {
  captured_at = Moment.from_seconds(second)
  Held {
    capture: Capture { id: second, captured_at, status: 200, is_replayable, access },
    references,
  }
}

// For the public, within 10 seconds of second 100.
pub fn extract_of(addresses: [(Str, List<Held>)]) -> Extract {
  var extract = Extract(Terms { at: Moment.from_seconds(100), window: 10s, reader: :public })
  for (name, candidates) in addresses { extract.add(Address(name), candidates) }
  extract
}
