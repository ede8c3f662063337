// Drawn uploads, corrections, settings and removals, against a plain model of the rule that a
// closing lasts. The model is written from README.md and NOTES.md, and calls none of the program.
import random
import server/scenarios { TestClient }
import /src/level { Level }
import /src/main { with_server }
import ./helpers {
  Record, add_account, contradicts, counts, held_on, january, record, remove, replacing, revisit,
  set_access, upload,
}

with main

// ## The model

// Any of these may be a revisit of an earlier one. The first shares its moment with the second, and
// its address with the rest.
table Spot | name_on_site: Str | day: Int {
  p_first  | "p"               | 1
  q_first  | "q"               | 1
  p_second | "p"               | 2
  p_third  | "p"               | 3
}

// What a record says.
data Said { spot: Spot, access: Level, status: Int, original: Spot? }

fn Said.record(self) -> Record {
  (name, date) = (@spot.name_on_site, january(@spot.day))
  plain = match @original {
    some(it) => revisit(name, date, january(it.day), it.name_on_site)
    none => record(name, date: date)
  }

  Record { ..plain, access: @access, status: @status }
}

// What the archive has to know of a spot: the record that's held there, its capture's access, and
// what counts as set there by a curator. The id is the last that was listed, even if that's gone.
data Kept { said: Said? = none, access: Level? = none, setting: Level = :public, id: Int = 0 }

data Closings { kept: List<Kept> }

fn higher(one: Level, other: Level) -> Level { Level.all[max(Int(one), Int(other))] }

fn Closings.at(self, spot: Spot) -> Kept { @kept[Int(spot)] }

fn Closings.is_hidden(self, spot: Spot, clearance: Level) -> Bool {
  @at(spot).access is some(level) and Int(level) > Int(clearance)
}

// A spot's setting once it names this original, or none.
fn Closings.setting_after(self, spot: Spot, named: Spot?) -> Level {
  own = @at(spot)
  left = own.said?.original else return own.setting
  if named == left { own.setting } else { higher(own.setting, @at(left).setting) }
}

fn Closings.check_setting(edit self, spot: Spot, level: Level) {
  own = @at(spot)
  expect set_access(own.id, level) == if own.said is none { 404 } else { 204 }
  if own.said is not none {
    @kept[Int(spot)] = Kept { ..own, access: level, setting: level }
  }
}

fn Closings.check_removal(edit self, spot: Spot, clearance: Level, operator: TestClient) {
  own = @at(spot)
  is_found = own.said is not none and not @is_hidden(spot, clearance)
  expect remove(own.id, operator) == if is_found { 204 } else { 404 }
  if is_found {
    @kept[Int(spot)] = Kept { setting: @setting_after(spot, none), id: own.id }
  }
}

// The records of one spot agree, so all but the first are already held.
fn Closings.check_upload(
  edit self,
  sent: [Said],
  has_replace: Bool,
  clearance: Level,
  operator: TestClient,
) {
  records = sent.map(it => it.record())
  reply = if has_replace { replacing(records, operator) } else { upload(records, operator) }
  refused = sent.find_where(it => {
    @at(it.spot).said is some(other)
      and other != it
      and (not has_replace or @is_hidden(it.spot, clearance))
  })

  if refused is some(index) {
    expect contradicts(reply, index)
    return
  }

  before = copy self
  var added = 0, replaced = 0
  for said in sent {
    own = @at(said.spot)
    if own.said == said { continue }
    if own.said is none { added += 1 } else { replaced += 1 }
    setting = before.setting_after(said.spot, said.original)
    @kept[Int(said.spot)] = Kept { said, access: higher(said.access, setting), setting, id: own.id }
  }

  already_held = sent.size - added - replaced
  expect reply.body
    == if has_replace {
      counts(added, replaced, already_held)
    } else {
      "\{\"added\":{added},\"already_held\":{already_held}}"
    }
}

// Each capture has the model's access, and has a new id exactly if it wasn't held before this step.
fn Closings.check_listings(edit self, before: Closings) {
  for spot in Spot.all {
    listed = held_on(spot.name_on_site, january(spot.day))
    expect listed?.access == @at(spot).access
    if listed is some(it) {
      expect (it.id == before.at(spot).id) == (before.at(spot).said is not none)
      @kept[Int(spot)].id = it.id
    }
  }
}

// ## Drawn steps

fn draw_level(edit rng: random.Rng) -> Level { Level.all[rng.below(3)] }

fn Closings.draw_record(self, spot: Spot, edit rng: random.Rng) -> Said {
  if @at(spot).said is some(said) and rng.below(3) == 0 { return said }
  earlier = Spot.all.filter(it => it.day < spot.day)
  Said {
    spot,
    access: if rng.below(2) == 0 { draw_level(edit rng) } else { :public },
    status: [200, 203][rng.below(2)],
    original: earlier.get(rng.below(earlier.size + 1)),
  }
}

// It may be empty, and may have each of its records twice.
fn Closings.draw_upload(self, edit rng: random.Rng) -> List<Said> {
  sent = Spot.all.filter(_ => rng.below(2) == 0).map(spot => @draw_record(spot, edit rng))
  if rng.below(2) == 0 { sent + sent } else { sent }
}

test "whatever is uploaded, corrected, set and removed, each capture has a plain model's access" {
  set_time_limit(120s)
  (seed, percent_with_replace) = (each(0..16), each(0, 50, 100))
  var rng = random.new(u64(seed * 1_000 + percent_with_replace))
  with_server(() => {
    operators = Level.all.map(level => add_account(level.name, "operator", level.name))
    var model = Closings { kept: Spot.all.map(_ => Kept {}) }
    for _ in 0..60 {
      (spot, clearance) = (Spot.all[rng.below(4)], Level.all[min(rng.below(4), 2)])
      (operator, before) = (operators[Int(clearance)], copy model)
      match rng.below(8) {
        0 | 1 => model.check_setting(spot, draw_level(edit rng))
        2 | 3 => model.check_removal(spot, clearance, operator)
        else => {
          has_replace = rng.below(100) < percent_with_replace
          model.check_upload(before.draw_upload(edit rng), has_replace, clearance, operator)
        }
      }

      model.check_listings(before)
    }
  })
}
