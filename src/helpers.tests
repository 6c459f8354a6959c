// Shorthand that the tests share.
import ./sheet { Sheet }
import ./span { Span }

pub fn at(text: Str) -> Span { span.parse(text) else panic("the test's time is valid") }

pub fn sheet_of(text: Str) -> Sheet { sheet.parse("in.csv", text) }
