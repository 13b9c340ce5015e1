// The made-up catalog, which never changes.
import unicode

pub table Artist  | title: Str {
  paper_jam       | "Paper Jam"
  the_standups    | "The Standups"
  mira_okafor     | "Mira Okafor"
  cafe_electrique | "Café Électrique"
  null_island     | "Null Island"
  reply_all       | "Reply All Stars"
  ficus           | "Ficus"
  tomas_lindqvist | "Tomas Lindqvist"
  the_hot_desks   | "The Hot Desks"
  juniper_vale    | "Juniper Vale"
  dj_kanban       | "DJ Kanban"
  front_desk      | "Front Desk"
}

// A track has to take some time, or the playback clock could never catch up.
pub data Track { artist: Artist, title: Text, length: Duration } where length > 0s

pub const track_count = 60

// A track's place in the catalog, counted from 1.
pub type TrackId = Int where 1 <= it <= track_count

const tracks: [Track; track_count] = [
  Track { artist: :paper_jam, title: "Tray Two Is Empty", length: 187s },
  Track { artist: :paper_jam, title: "Toner Low", length: 214s },
  Track { artist: :paper_jam, title: "Duplex Heart", length: 243s },
  Track { artist: :paper_jam, title: "Collate Me", length: 168s },
  Track { artist: :paper_jam, title: "Warm Pages", length: 201s },
  Track { artist: :the_standups, title: "No Blockers", length: 132s },
  Track { artist: :the_standups, title: "Same as Yesterday", length: 176s },
  Track { artist: :the_standups, title: "Take It Offline", length: 205s },
  Track { artist: :the_standups, title: "Parking Lot", length: 228s },
  Track { artist: :the_standups, title: "Fifteen Minutes", length: 900s },
  Track { artist: :mira_okafor, title: "Window Seat", length: 254s },
  Track { artist: :mira_okafor, title: "Rain on the Skylight", length: 289s },
  Track { artist: :mira_okafor, title: "Last Train Home", length: 231s },
  Track { artist: :mira_okafor, title: "Small Hours", length: 312s },
  Track { artist: :mira_okafor, title: "Paper Lanterns", length: 197s },
  Track { artist: :cafe_electrique, title: "Double Espresso", length: 149s },
  Track { artist: :cafe_electrique, title: "Crème de la Nuit", length: 266s },
  Track { artist: :cafe_electrique, title: "Decaf Blues", length: 238s },
  Track { artist: :cafe_electrique, title: "Steam Wand", length: 183s },
  Track { artist: :cafe_electrique, title: "Third Refill", length: 221s },
  Track { artist: :null_island, title: "Zero, Zero", length: 274s },
  Track { artist: :null_island, title: "Off by One", length: 199s },
  Track { artist: :null_island, title: "Dangling", length: 247s },
  Track { artist: :null_island, title: "Buoy", length: 335s },
  Track { artist: :null_island, title: "Here Be Defaults", length: 208s },
  Track { artist: :reply_all, title: "Per My Last Email", length: 158s },
  Track { artist: :reply_all, title: "Please Remove Me", length: 141s },
  Track { artist: :reply_all, title: "Out of Office", length: 226s },
  Track { artist: :reply_all, title: "Forgot the Attachment", length: 173s },
  Track { artist: :reply_all, title: "Kind Regards", length: 192s },
  Track { artist: :ficus, title: "Water Me", length: 218s },
  Track { artist: :ficus, title: "North-Facing", length: 301s },
  Track { artist: :ficus, title: "Repotted", length: 256s },
  Track { artist: :ficus, title: "Slow Growth", length: 384s },
  Track { artist: :ficus, title: "One Yellow Leaf", length: 177s },
  Track { artist: :tomas_lindqvist, title: "Stairwell Waltz", length: 163s },
  Track { artist: :tomas_lindqvist, title: "Nocturne for a Night Guard", length: 278s },
  Track { artist: :tomas_lindqvist, title: "Study in Gray Carpet", length: 209s },
  Track { artist: :tomas_lindqvist, title: "Lift Music", length: 240s },
  Track { artist: :tomas_lindqvist, title: "Snow Day", length: 186s },
  Track { artist: :the_hot_desks, title: "Who Took My Chair", length: 171s },
  Track { artist: :the_hot_desks, title: "Open Plan", length: 233s },
  Track { artist: :the_hot_desks, title: "Borrowed Charger", length: 154s },
  Track { artist: :the_hot_desks, title: "Locker 41", length: 196s },
  Track { artist: :the_hot_desks, title: "Home by Friday", length: 249s },
  Track { artist: :juniper_vale, title: "Long Weekend", length: 262s },
  Track { artist: :juniper_vale, title: "Gravel Road", length: 217s },
  Track { artist: :juniper_vale, title: "Rain Check", length: 194s },
  Track { artist: :juniper_vale, title: "Porch Light", length: 283s },
  Track { artist: :juniper_vale, title: "Two Weeks' Notice", length: 236s },
  Track { artist: :dj_kanban, title: "Work in Progress", length: 347s },
  Track { artist: :dj_kanban, title: "Swimlanes", length: 295s },
  Track { artist: :dj_kanban, title: "Backlog Boogie", length: 268s },
  Track { artist: :dj_kanban, title: "Move to Done", length: 224s },
  Track { artist: :dj_kanban, title: "Sticky Notes", length: 251s },
  Track { artist: :front_desk, title: "Doorbell", length: 2s },
  Track { artist: :front_desk, title: "Lunch Is Here", length: 5s },
  Track { artist: :front_desk, title: "Cake in the Kitchen", length: 8s },
  Track { artist: :front_desk, title: "Fire Drill", length: 20s },
  Track { artist: :front_desk, title: "Please Hold", length: 45s },
]

pub fn track(id: TrackId) -> read Track { tracks[id - 1] }

pub fn artist_of(id: TrackId) -> Artist { track(id).artist }

// Returns the tracks that have each of the words somewhere in their artist or title, whatever the
// case, accents and apostrophes. A word that's only accents has an empty key, which every label
// contains.
pub fn search(words: [Text]) -> List<TrackId> {
  claim every id: TrackId {
    result.has(id) == words.all(word => has_key(id, search_key(word)))
  }

  // They come in the catalog's order, so none comes twice.
  claim every i in 1..result.size { result[i - 1] < result[i] }

  keys = words.map(word => search_key(word))
  var found = List<TrackId>()
  for id in 1..=track_count {
    invariant every each: TrackId {
      found.has(each) == (each < id and keys.all(key => has_key(each, key)))
    }

    if keys.all(key => has_key(id, key)) { found.push(id) }
  }

  found
}

fn has_key(id: TrackId, key: Str) -> Bool { labels[id - 1].contains(key) }

const labels: List<Text> = tracks.map(each => search_key("{each.artist.title} {each.title}"))

// Drops accents and case, and straightens apostrophes. text_search.fold won't do, since it also
// takes ø for o. The accents go first, because folding case turns one of them, U+0345, into a
// letter.
fn search_key(text: Str) -> Text {
  var plain = ""
  for char in unicode.nfd(text).chars {
    if char is '‘' | '’' { plain.add("'") } else if not is_accent(char) { plain.push_char(char) }
  }

  unicode.name_key(plain)
}

fn is_accent(char: Char) -> Bool {
  unicode.category(char) is :nonspacing_mark | :spacing_mark | :enclosing_mark
}
