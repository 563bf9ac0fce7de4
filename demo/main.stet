// Audits a playlist that has three typical bugs in the way it announces its changes.

import auditor { Auditor, Change, Extent, Item, Notification }

data Song { id: Text, stars: Int }

type Playlist { songs: List<Song>, sent: List<Notification> = [] }

fn Playlist.snapshot(self) -> List<Item> {
  @songs.map(song => Item { id: song.id, value: "{song.stars} stars" })
}

// These two stand for the tester's listener, which records each notification with a snapshot.
fn Playlist.will(edit self, extent: Extent) { @sent.push(auditor.will(extent, @snapshot())) }
fn Playlist.did(edit self, change: Change) { @sent.push(auditor.did(change, @snapshot())) }

// Bug: it announces the index that each song had before the first removal.
fn Playlist.remove_below(edit self, stars: Int) {
  for index, song in copy @songs {
    if song.stars >= stars { continue }
    @will(:remove([index], 1))
    @songs.retain(other => other.id != song.id)
    @did(:remove([index], 1))
  }
}

// Bug: it resets the whole list to change one song.
fn Playlist.rate(edit self, index: Size, stars: Int) {
  @will(:reset([]))
  @songs[index].stars = stars
  @did(:reset([], @snapshot()))
}

// Bug: the warning comes after the change.
fn Playlist.play_first(edit self, index: Size) {
  song = @songs.remove(index)
  @songs.insert(0, song)
  @will(:move([index], 1, [0]))
  @did(:move([index], 1, [0]))
}

// This one is correct.
fn Playlist.add(edit self, take song: Song) {
  index = @songs.size
  @will(:insert([index], 1))
  @songs.push(song)
  @did(:insert([index], @snapshot()[index..]))
}

fn audit(edit watcher: Auditor, edit playlist: Playlist, title: Str) {
  report = watcher.audit(playlist.sent.take(), playlist.snapshot())
  Console.print("== {title}\n{report}")
}

fn main() {
  ratings = [("aria", 1), ("bolero", 5), ("canon", 2), ("duet", 4), ("etude", 3)]
  var playlist = Playlist { songs: ratings.map(((id, stars)) => Song { id, stars }) }
  var watcher = Auditor.new(playlist.snapshot())

  playlist.remove_below(3)
  audit(edit watcher, edit playlist, "Remove the songs with fewer than 3 stars")

  playlist.rate(1, 5)
  audit(edit watcher, edit playlist, "Rate a song")

  playlist.play_first(2)
  audit(edit watcher, edit playlist, "Move a song to the top")

  playlist.add(Song { id: "fugue", stars: 4 })
  audit(edit watcher, edit playlist, "Add a song")
}
