pub fn every_capture() -> sql.Rows<Captures> { Captures.rows().read_only() }

pub fn every_capture_to_change() -> sql.Writable<Captures, sql.Everyone> { Captures.rows() }
