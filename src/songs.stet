// What the return calls a song: an artist and a title, spelled just so.
import unicode
import ./plays { Play, Total }
import ./replay { Track }

pub data Song { artist: Text, title: Text }

// Splits a track's title as the playlist prints it, but in Unicode's composed form.
pub fn Song.of_title(logged: Str) -> Song {
  // The playlist is a table, and that's what replaces or drops the characters that aren't safe.
  line = unicode.nfc(unicode.format_table([[logged]], []))
  (before, after) = line.trim_suffix("\n").cut_text(" - ")
  title = after else return Song { artist: "", title: before.trim() }
  Song { artist: before.trim(), title: title.trim() }
}

fn song_of(tracks: [Track], play: Play) -> Song { Song.of_title(tracks[play.track].title) }

pub data SongTotal { song: Song, total: Total }

spec fn goes_before(a: SongTotal, b: SongTotal) -> Bool {
  if a.total.plays != b.total.plays { return a.total.plays > b.total.plays }
  if a.song.artist != b.song.artist { return a.song.artist < b.song.artist }
  a.song.title < b.song.title
}

// Songs with more plays go first. Text is compared by its UTF-8, which is in order of code points.
pub fn add_up(tracks: [Track], returned: [Play]) -> List<SongTotal> {
  // The songs have the same plays and seconds as the list of plays.
  claim result.sum(line => line.total.plays) == returned.size
  claim result.sum(line => line.total.micros) == returned.sum(play => play.audible.micros())

  // Each line has all the plays of its song, and no others.
  claim every line in result {
    own = returned.filter(play => song_of(tracks, play) == line.song)
    line.total.plays == own.size > 0 and line.total.micros == own.sum(play => play.audible.micros())
  }

  // No song is missing or has two lines, and they're in order.
  claim every play in returned {
    any line in result { line.song == song_of(tracks, play) }
  }

  claim every later in 0..result.size {
    every earlier in 0..later {
      result[earlier].song != result[later].song and goes_before(result[earlier], result[later])
    }
  }

  by_song = returned.group_by(play => song_of(tracks, play))
  var totals = by_song.map((song, group) => SongTotal { song, total: Total.of(group) })
  proof sum_by_groups(returned, play => song_of(tracks, play), by_song, _ => 1)
  proof sum_by_groups(
    returned,
    play => song_of(tracks, play),
    by_song,
    play => play.audible.micros(),
  )
  prove totals.sum(line => line.total.plays) == returned.size
  prove totals.sum(line => line.total.micros) == returned.sum(play => play.audible.micros())
  totals.sort_by(line => (-line.total.plays, line.song.artist[..], line.song.title[..]))
  totals
}
