pub fn every_capture() -> sql.Rows<Captures> { Captures.rows().read_only() }
