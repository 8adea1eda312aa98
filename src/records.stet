// The records, and the racks that they stand in.

// There's one song and one waltz for each level of sadness.
pub const max_sadness = 9

pub type Sadness = Int where 1 <= it <= max_sadness
pub data Record { sadness: Sadness, is_waltz: Bool }

// No two records in a rack are equally sad, so a request never has two answers.
pub type Rack = List<Record>
  where 1 <= it.size <= max_sadness and every i in 0..it.size {
    every j in 0..i { it[i].sadness != it[j].sadness }
  }

pub type BadRack = not_a_record(Text) | empty | equally_sad

table song_title(sadness: Sadness) -> Str {
  1    => "Rain on My Hat"
  2    => "You Took the Good Skillet"
  3    => "Table for One Again"
  4    => "Your Side of the Porch"
  5    => "Wrong Number, Right Voice"
  6    => "Even the Dog Went with You"
  7    => "I Still Set Out Two Cups"
  8    => "Pawnshop Wedding Ring"
  else => "Nobody Left to Tell"
}

table waltz_title(sadness: Sadness) -> Str {
  1    => "The Sore Toe Waltz"
  2    => "The Wallflower's Waltz"
  3    => "The Last Bus Waltz"
  4    => "Waltzing with Your Coat"
  5    => "The Return to Sender Waltz"
  6    => "One, Two, Three, Gone"
  7    => "The Empty Ballroom Waltz"
  8    => "They Waltzed to Our Song"
  else => "The Widower's Waltz"
}

pub fn Record.title(self) -> Str {
  if @is_waltz { waltz_title(@sadness) } else { song_title(@sadness) }
}

// The short form that the player reads and types: "7", or "7w" for a waltz.
pub fn Record.code(self) -> Text {
  if @is_waltz { "{@sadness}w" } else { "{@sadness}" }
}

fn parse_record(word: Str) -> Record? {
  digits = word.trim_suffix("w")
  sadness = try Sadness.of(try digits.parse_digits(10))
  Record { sadness, is_waltz: word.ends_with("w") }
}

// Reads a rack such as "3 1w 2".
pub fn parse_rack(text: Str) -> Rack {
  var records = List<Record>()
  for word in text.words() {
    records.push(parse_record(word) else fail BadRack.not_a_record(word))
  }

  if records.is_empty() { fail BadRack.empty }

  // A rack that's too long must repeat a level of sadness too.
  Rack.of(records) else fail BadRack.equally_sad
}

pub fn rack_text(rack: [Record]) -> Text { rack.map(record => record.code()).join(" ") }
