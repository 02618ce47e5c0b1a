// Short ways to write ranges and notes in tests.
import ./notes { Visit }
import ./ranges { Ranges, Span }

pub const usual = Ranges {
  clutch: 2,
  laying: Span { least: 2, most: 4 },
  incubation: Span { least: 30, most: 35 },
  leaving: Span { least: 50, most: 60 },
}

pub const relaying = Ranges { ..usual, relaying: Span { least: 10, most: 20 } }

// A visit's line is its day here, so that it's easy to recognize.
pub fn clear(day: u16, eggs: u8, chicks: u8) -> Visit {
  Visit { line: day, day, eggs, chicks, view: :clear }
}

pub fn obscured(day: u16, eggs: u8, chicks: u8) -> Visit {
  Visit { line: day, day, eggs, chicks, view: :obscured }
}
