// What the return calls a song: an artist and a title, spelled just so.
import unicode

pub data Song { artist: Text, title: Text }

// Splits a track's title as the playlist prints it.
pub fn Song.of_title(logged: Str) -> Song {
  // The playlist is a table, and that's what replaces or drops the characters that aren't safe.
  line = unicode.format_table([[logged]], [])
  (before, after) = line.trim_suffix("\n").cut_text(" - ")
  title = after else return Song { artist: "", title: before.trim() }
  Song { artist: before.trim(), title: title.trim() }
}
