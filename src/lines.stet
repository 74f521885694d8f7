// What the wiring file and the logs have in common: lines, comments and mistakes.

pub data Line { number: Int, text: Str }

// A line that can't be understood, and why not.
pub data Mistake { line: Int, message: Text }

pub fn Line.mistake(self, message: Str) -> Mistake { Mistake { line: @number, message } }

// Returns a file's lines, trimmed, apart from blank ones and comments.
pub fn of(contents: [u8]) -> List<Line> {
  claim if succeeds {
    every later in 0..result.size {
      every earlier in 0..later { result[earlier].number < result[later].number }
    }
  }

  // Only blank lines and comments are left out.
  claim if succeeds {
    every at, bytes in (contents.strip_prefix("\u{feff}") else contents).parts('\n') {
      bytes.trim().is_empty()
        or bytes.trim().starts_with("#")
        or any line in result { line.number == at + 1 and line.text.bytes == bytes.trim() }
    }
  }

  var lines = List<Line>(), number = 0
  for bytes in (contents.strip_prefix("\u{feff}") else contents).split('\n') {
    invariant every line in lines { line.number <= number }

    number += 1
    text = bytes.trim().utf8() else fail Mistake { line: number, message: "this isn't UTF-8" }

    // Otherwise a whole file with such line endings could pass for one comment or one title.
    if text.has('\r') {
      fail Mistake { line: number, message: "lines must end in LF or CR LF" }
    }

    // A power cut can leave zeros in place of any number of lines.
    if text.has(0) {
      fail Mistake {
        line: number,
        message: "this has a zero byte, so the file is damaged or isn't UTF-8",
      }
    }

    if not text.is_empty() and not text.starts_with("#") { lines.push(Line { number, text }) }
  }

  lines
}

// Splits trimmed text into its first word and the rest. Either may be empty.
pub fn first_word(text: Str) -> (Str, Str) {
  end = text.bytes.find_where(byte => byte.is_space()) else text.size
  (text[..end], text[end..].trim())
}
