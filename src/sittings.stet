// One sitting: a game, and the file that keeps it if the player named one.
import ./game { Game }
import ./held_files { HeldFile }
import ./saves { resume, save_text }
import ./wording

const usual_seed = 1959

pub type Sitting {
  pub readonly game: Game,
  is_resumed: Bool = false,
  file: HeldFile? = none,
  saved: Text? = none,  // the game that the file has, which isn't known after a failed save
}

fn new_game(seed: Int?) -> Game { Game.new(seed else usual_seed) }

pub fn Sitting.without_file(seed: Int?) -> Sitting { Sitting { game: new_game(seed) } }

pub fn Sitting.with_file(path: Path, seed: Int?) -> Sitting {
  var file = HeldFile.open(path)

  // As with typed lines, bad bytes matter only outside a comment, and a byte-order mark is dropped.
  contents = file.read().utf8_lossy()
  text = contents.trim_prefix("\u{feff}")
  is_resumed = not text.is_blank()
  game = if is_resumed { resume(text, seed) } else { new_game(seed) }
  saved = save_text(game)
  if not is_resumed {
    file.save(saved) catch e {
      file.abandon() catch _ {}  // The first failure is the one to report.
      fail e
    }
  }

  Sitting { game, is_resumed, file, saved }
}

pub fn Sitting.opening(self) -> Text {
  if @is_resumed { @game.reopening() } else { @game.opening() }
}

// Does nothing if there's no file, or if it has the game already.
pub fn Sitting.save(edit self) {
  claim identical(@game, old @game) and (@file is none) == (old @file is none)
  claim if fails { @saved is none }
  claim if succeeds and @file is not none { @saved == save_text(@game) }
  claim if @saved is some(text) and @saved != old @saved {
    last HeldFile.save(text: text) returned _
  }

  edit file = @file else return
  text = save_text(@game)
  if @saved == text { return }
  @saved = none
  file.save(text)
  @saved = text
}

pub fn Sitting.answer(edit self, line: Str) -> Text? {
  claim if result is some(text) and @file is not none {
    if @saved is some(saved) {
      saved == save_text(@game)
    } else {
      text.ends_with(wording.not_saved)
    }
  }

  claim if @saved is some(text) and @saved != old @saved {
    last HeldFile.save(text: text) returned _
  }

  answer = try @game.answer(line)
  @save() catch _ { return "{answer}\n{wording.not_saved}" }
  answer
}
