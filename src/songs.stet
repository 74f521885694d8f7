// What the return calls a song: an artist and a title, spelled just so.
import unicode
import ./plays { Play, Total }
import ./replay { Track }

pub data Song { artist: Text, title: Text }

// Splits a track's title as the playlist prints it.
pub fn Song.of_title(logged: Str) -> Song {
  // The playlist is a table, and that's what replaces or drops the characters that aren't safe.
  line = unicode.format_table([[logged]], [])
  (before, after) = line.trim_suffix("\n").cut_text(" - ")
  title = after else return Song { artist: "", title: before.trim() }
  Song { artist: before.trim(), title: title.trim() }
}

pub data SongTotal { song: Song, total: Total }

// Songs with more plays go first. Text is compared by its UTF-8, which is in order of code points.
pub fn add_up(tracks: [Track], returned: [Play]) -> List<SongTotal> {
  by_song = returned.group_by(play => Song.of_title(tracks[play.track].title))
  var totals = by_song.map((song, group) => SongTotal { song, total: Total.of(group) })
  totals.sort_by(line => (-line.total.plays, line.song.artist[..], line.song.title[..]))
  totals
}
