// The two ways that input is refused.

// Why a row or a whole file can't be used. `rows.each_record` turns a row's into a BadRow.
pub data Refusal { message: Text }

// A mistake in a file. `line` counts from 1.
pub data BadRow { line: Int, message: Text }

pub fn BadRow.moved_down(self, lines: Int) -> BadRow { BadRow { ..self, line: @line + lines } }
