// Databases that older builds have left.
import sql
import /src/level { Level }
import /src/main { with_older_database }
import ./helpers {
  Link, Record, contradicts, counts, held, id_of, january, record, remove, replacing, report,
  summary, upload,
}

with main

// ## Digests

// This is the row that the first build saved for a record of p that needs a. Don't update it.
const saved_by_first_build: Sql = """
  insert into capture (address, captured_at, status, is_replayable, access, refers_to, digest)
  values ('http://a.example/p', '2020-01-01T00:00:00Z', 200, true, 'public',
    json_build_array(
      json_build_object('address', 'http://a.example/a', 'kind', 'other', 'required', true))::text,
    decode('f1e4ba5e9e0d980d98dc25ca13394adb5ce6065a57f01bc45f65537d3bc1c8ec', 'hex'))
  """

test "a record that the first build saved is still recognized, and still followed" {
  with_older_database(saved_by_first_build, () => {
    expect upload([record("p", ["a"], date: "2020-01-01")]).body == `{"added":0,"already_held":1}`
    expect contradicts(upload([record("p", ["b"], date: "2020-01-01")]))
    expect summary(report("p", "at=2020-01-01")) == "p:present@2020-01-01 a:not_captured"
  })
}

// ## Closings

// Captures of p as they were saved before closings were remembered. Each has the digest of its
// record, which another program worked out, and the access that it was left with. Don't update
// them.
const saved_before_closings: Sql = """
  insert into capture (address, captured_at, status, is_replayable, access, refers_to, digest)
  select 'http://a.example/p', make_timestamptz(2020, 1, day, 0, 0, 0, 'UTC'), 200, true, access,
    case when day > 3 then '[]' else json_build_array(
      json_build_object('address', 'http://a.example/Z', 'kind', 'image', 'required', false),
      json_build_object('address', 'http://a.example/a', 'kind', 'other', 'required', true))::text end,
    decode(digest, 'hex')
  from (values
    (1, 'staff', 'a63529608b9faf83495a3ad5a50400edf05fc31dd74ae080f94675c674717a17'),
    (2, 'reading_room', '6e29ae993676092266ae0bed749674d1f530a33dee84532908370e7e0b6baaba'),
    (3, 'staff', '6e29ae993676092266ae0bed749674d1f530a33dee84532908370e7e0b6baaba'),
    (4, 'staff', 'bcd5b8d89011537e3a9a812e0dd9f82f8085c15ba601bdd492db4f44918ddfe4'),
    (5, 'staff', '82b4634c31ce4bf7634f6793a8618e01a579971d8ec5fbac6b48a680b0e477f1')
  ) as saved (day, access, digest)
  """

test "an access that a curator changed in an older build is remembered, and no other is" {
  with_older_database(saved_before_closings, () => {
    links = [Link { address: "a" }, Link { address: "Z", kind: "image", required: false }]
    uploaded_as: List<Level> = [:public, :staff, :staff, :public, :staff]
    records = List.filled_by(5, at => Record {
      ..record("p", access: uploaded_as[at], date: january(at + 1)),
      references: if at < 3 { copy links } else { [] },
    })

    expect upload(records).body == `{"added":0,"already_held":5}`

    for id in 1..=5 { expect remove(id) == 204 }
    expect upload(List.filled_by(5, at => record("p", date: january(at + 1)))).int_at("added") == 5
    expect held("p").map(it => it.access) == [:staff, :reading_room, :public, :staff, :public]
  })
}

// ## Redirects

// An early build saved this for a 301 whose location it couldn't read. Don't update it.
const saved_without_location: Sql = """
  insert into capture (address, captured_at, status, is_replayable, access, refers_to, digest)
  values ('http://a.example/p', '2020-01-01T00:00:00Z', 301, false, 'public', '[]',
    decode('b2738125f736cdb29461fb13e2f2b105306f18e79054bcb62251cc9b3fe5cbb7', 'hex'))
  """

fn moved(day: Int, location: Text?) -> Record {
  Record { ..record("p", date: january(day)), status: 301, location }
}

test "a redirect that was saved when its location couldn't be read is still already held" {
  with_older_database(saved_without_location, () => {
    for location in [`..\home`, "ho\nme"] {
      expect upload([moved(1, location)]).body == `{"added":0,"already_held":1}`
    }

    expect summary(report("p", "at=2020-01-01")) == "p:failed"

    // No build would have saved these records that way.
    for other in [
      moved(1, "../home"),
      moved(1, " home\n"),
      moved(1, `home?a\b`),
      Record { ..moved(1, `..\home`), status: 302 },
      Record { ..moved(1, `..\home`), access: :staff },
    ] {
      expect contradicts(upload([other]))
    }

    // A redirect that's saved with no location today really had none.
    expect upload([moved(2, none)]).status() == 200 and contradicts(upload([moved(2, `..\home`)]))
  })
}

test "a redirect that was saved when its colon couldn't be read is still already held" {
  with_older_database(saved_without_location, () => {
    for location in ["12:30.html", "http:home", "HTTP:/home"] {
      expect upload([moved(1, location)]).body == `{"added":0,"already_held":1}`
    }

    // Every build could read these.
    for location in ["./12:30.html", "?12:30", "http://a.example/home"] {
      expect contradicts(upload([moved(1, location)]))
    }

    expect replacing([moved(1, "12:30.html")]).body == counts(replaced: 1)
  })
}

test "a redirect that was saved without its location can be corrected, and is then like any other" {
  with_older_database(saved_without_location, () => {
    expect replacing([moved(1, `..\home`)]).body == counts(replaced: 1)
      and id_of("p", "2020-01-01") == 1
    expect summary(report("p", "at=2020-01-01")) == "p:present@2020-01-01 home:not_captured"

    expect replacing([moved(1, none)]).body == counts(replaced: 1)
    expect contradicts(upload([moved(1, `..\home`)]))
  })
}
