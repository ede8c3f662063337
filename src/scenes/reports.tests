// The report on a page.
import json
import tasks
import server/scenarios { Reply }
import /src/main { with_server }
import ./helpers {
  Link, Record, add_collection, admin, id_of, is_bad, midnight, missing_from, on_site, record,
  report, set_access, summary, upload,
}

with main

const two_days: Str = "window_seconds=172800"

test "a report follows the nearest capture of each address, through that capture's references" {
  with_server(() => {
    _ = upload([
      record("page", ["old.css"], date: "2020-01-01"),
      record("page", ["a.css", "frame", "gone.png"]),
      record("a.css", ["font", "page"], date: "2020-01-08"),
      record("a.css", ["other-font"], date: "2020-01-12"),
      record("font", ["a.css"], date: "2020-01-20"),
      Record { ..record("frame"), status: 302, location: "inner" },
      Record { ..record("inner"), status: 500 },
      record("inner", ["lost.png"], date: "2020-01-11"),
      Record { ..record("gone.png"), status: 404 },
    ])

    reply = report("page", "at=2020-01-10&{two_days}")
    expect summary(reply)
      == "page:present@2020-01-10 a.css:present@2020-01-08 frame:present@2020-01-10 gone.png:failed "
        + "font:outside_window@2020-01-20 inner:present@2020-01-11 lost.png:not_captured"
    expect reply.json_at("complete") == "false" and reply.int_at("missing.size") == 3
    expect reply.text_at("spread.earliest") == midnight("2020-01-08")
    expect reply.int_at("spread.seconds") == 12 * 86_400

    // A microsecond breaks the tie.
    expect report("a.css", "at=2020-01-10T00:00:00.000001Z").contains("other-font")

    _ = upload([
      record("gone.png", date: "2020-01-09"),
      record("font", date: "2020-01-12"),
      record("lost.png"),
    ])
    expect report("page", "at=2020-01-10&{two_days}").json_at("complete") == "true"
    expect report("page", "at=2020-01-10&window_seconds=172799").json_at("complete") == "false"
  })
}

test "each resource has the kind of its reference, and an optional one is never missing" {
  with_server(() => {
    page = [
      Link { address: "s.css", kind: "stylesheet" },
      Link { address: "v.mp4", kind: "media", required: false },
    ]
    _ = upload([
      Record { ..record("d/p"), references: page },
      Record { ..record("d/s.css"), references: [Link { address: "f.woff", kind: "font" }] },
    ])

    reply = report("d/p")
    expect summary(reply)
      == "d/p:present@2020-01-10 d/s.css:present@2020-01-10 d/v.mp4:not_captured "
        + "d/f.woff:not_captured"
    kinds = json.parse(reply.body).at("resources").items().map(it => it.at("kind").opt_text())
    expect kinds == [none, "stylesheet", "media", "font"]
    expect missing_from(reply) == [on_site("d/f.woff")]
  })
}

test "a redirect off the web is passed over, so its page is judged by another capture" {
  with_server(() => {
    moved = Record { ..record("p"), status: 301, location: "ftp://x.example/y" }
    _ = upload([record("p", date: "2020-01-09"), moved])
    reply = report("p")
    expect reply.json_at("complete") == "true" and summary(reply) == "p:present@2020-01-09"
    expect summary(report("p", "at=2020-01-10&window_seconds=0")) == "p:outside_window@2020-01-09"
  })
}

test "a page is only complete for a reader who can open all of it" {
  with_server(() => {
    _ = upload([record("page", ["photo"]), record("photo", ["caption"], :reading_room)])
    _ = upload([record("caption")])
    expect report("page", "at=2020-01-10&reader=reading_room").json_at("complete") == "true"
    expect summary(report("page")) == "page:present@2020-01-10 photo:closed"

    expect set_access(id_of("photo"), :public) == 204
    expect report("page").json_at("complete") == "true"
  })
}

test "a report sees all of an upload or none of it" {
  with_server(() => {
    _ = upload([record("page", ["a"]), record("a", ["b"]), record("b")])
    _ = simulate(only: [], () => tasks.map_index(2, i => {
      if i == 0 {
        return upload([record("page", ["a"], date: "2020-01-11"), record("b", date: "2020-01-11")])
          .status()
      }

      reply = report("page", "at=2020-01-11")
      expect summary(reply) is "page:present@2020-01-10 a:present@2020-01-10 b:present@2020-01-10"
        | "page:present@2020-01-11 a:present@2020-01-10 b:present@2020-01-11"
      reply.status()
    }))
  })
}

// ## Terms and times

test "terms have defaults, and bad ones are refused" {
  with_server(() => {
    reply = report("page", "at=2020-01-01T01:00:00%2B01:00")
    expect reply.text_at("at") == midnight("2020-01-01") and reply.text_at("reader") == "public"
    expect reply.int_at("window_seconds") == 30 * 86_400

    for terms in [
      "", "at=2020-02-30", "at=2020-01-01&window_seconds=-1", "at=2020-01-01&reader=x",
    ] {
      expect report("page", terms).status() == 400
    }

    expect is_bad(admin().get("/report?page=a.example&at=2020-01-01"), "page")
  })
}

test "a date alone is midnight UTC, even the first and the last" {
  with_server(() => {
    for date in ["0000-01-01", "1969-12-31", "2020-02-29", "9999-12-31"] {
      expect report("page", "at={date}").text_at("at") == "{date}T00:00:00.000Z"
    }
  })
}

test "the first and last dates that can be written are handled" {
  with_server(() => {
    for captured_at in ["0000-01-01T00:00:00.000Z", "9999-12-31T23:59:59.999999Z"] {
      for _ in 0..2 {
        expect upload([Record { ..record("page"), captured_at }]).status() == 200
      }

      reply = report("page", "at={captured_at}&window_seconds=0")
      expect reply.json_at("complete") == "true" and reply.text_at("spread.latest") == captured_at
    }
  })
}

test "an upload with a time just before the year 0 gets the same answer when it's sent again" {
  with_server(() => {
    records = [record("p"), Record { ..record("q"), captured_at: "0000-01-01T00:00:00+01:00" }]
    expect upload(records).status() == upload(records).status()
  })
}

test "a time can be uploaded, and sent again, exactly if a report can be asked for at it" {
  day = each("-005000-01-01", "0000-01-01", "1969-12-31", "9999-12-31", "+012000-01-01")
  with_server(() => {
    for clock in ["00:00:00", "23:59:59.9999999", "23:59:60"] {
      for zone in ["Z", "+00:01", "-00:01", "+23:59", "-23:59"] {
        captured_at = "{day}T{clock}{zone}"
        records = [Record { ..record(captured_at), captured_at }]
        first = upload(records)
        reply = report(captured_at, "at={captured_at.percent_encode()}&window_seconds=0")
        if reply.status() == 200 {
          expect reply.json_at("complete") == "true" and upload(records).int_at("already_held") == 1
        } else {
          expect is_bad(first, "captures[0].captured_at")
        }
      }
    }
  })
}

// ## Size

test "what's past a limit is refused, and never judged in part" {
  with_server(() => {
    // Page 0 needs page 1, and so on down to 1,001.
    for half in 0..2 {
      _ = upload(List.filled_by(501, n => record("{half * 501 + n}", [
        "{min(half * 501 + n + 1, 1_001)}",
      ])))
    }

    expect report("1").json_at("complete") == "true"
    refused = report("0")
    expect refused.status() == 422 and refused.text_at("code") == "too_large"
  })
}

// Addresses are looked up 1,000 at a time. One that was left out would read as `not_captured`, so
// here every address has a capture.

// Each of these frames needs a file of its own, which is present, failed or closed by turns.
fn upload_frames(frames: [Str]) {
  files = List.filled_by(frames.size, n => Record {
    ..record("{frames[n]}-file", access: if n % 3 == 2 { :staff } else { :public }),
    status: if n % 3 == 1 { 404 } else { 200 },
  })

  records = frames.map(frame => record(frame, ["{frame}-file"])) + files
  for batch in records.chunks(1_000) { expect upload(batch).int_at("added") == batch.size }
}

fn states_in(reply: Reply, field: Str) -> List<Text> {
  listed = json.parse(reply.body)
  listed.at(field).items().map(it => "{it.at("address").text()} {it.at("state").text()}").sorted()
}

test "a layer of more addresses than one statement takes is looked up to its last" {
  set_time_limit(120s)
  width = each(1_000, 1_001, 2_001)
  names = List.filled_by(width, n => "{n}")
  frames = names.map(name => name[..])
  files =
    List.filled_by(width, n => "{on_site("{n}-file")} {["present", "failed", "closed"][n % 3]}")
  with_server(() => {
    upload_frames(frames)
    _ = upload([record("page", frames)])
    present = (frames + ["page"]).map(name => "{on_site(name)} present")
    expect states_in(report("page"), "resources") == (present + files).sorted()

    id = add_collection("Frames", frames)
    reply = admin().get("/collections/{id}/report?at=2020-01-10&limit={width}")
    expect states_in(reply, "absent") == files.filter(it => not it.ends_with("present")).sorted()
    expect reply.int_at("complete_pages") == width.ceil_div(3)
  })
}
