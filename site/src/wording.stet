// How figures are written, so that every screen writes them alike.

pub fn height(meters: Int) -> Text { "{meters.with_commas()} m" }
