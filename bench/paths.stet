// Made-up file paths for the benchmark, of 20 to 80 bytes, in order.

import random

pub const max_size = 80

const words: List<Text> = [
  "archive", "assets", "backup", "budget", "build", "cache", "client", "config", "data", "design",
  "docs", "draft", "export", "family", "final", "holiday", "index", "invoice", "letter", "main",
  "meeting", "music", "notes", "old", "photos", "plan", "report", "scan", "server", "src", "test",
  "work",
]

const extensions: List<Text> = ["txt", "pdf", "md", "json", "png", "c", "docx", "mp3"]

// The paths are kept end to end, so that they add little to the memory that's measured.
pub type Paths { bytes: List<u8> = [], ends: List<u32> = [] }

pub fn Paths.new(count: Size, edit rng: random.Rng) -> Paths {
  var paths = Paths {}, number = 0
  paths.bytes.reserve(count * max_size)
  while paths.size() < count {
    paths.add_folder("/home/alice/{number.zero_pad(5)}-{word(edit rng)}/", count, edit rng)
    number += 1
  }

  paths
}

pub fn Paths.size(self) -> Size { @ends.size }

pub fn Paths.at(self, number: Int) -> [u8] {
  @bytes[(if number == 0 { 0 } else { Int(@ends[number - 1]) })..Int(@ends[number])]
}

fn Paths.add_folder(edit self, folder: Str, count: Size, edit rng: random.Rng) {
  var names = file_names(edit rng)
  if folder.size < 44 {
    for _ in 0..rng.below(5) { names.push("{word(edit rng)}/") }
  }

  names.sort()
  names.dedup()
  for name in names {
    path = folder + name
    if name.ends_with("/") {
      // allow(may-not-terminate): only a folder with a short path has folders in it.
      @add_folder(path, count, edit rng)
    } else if path.size <= max_size and @size() < count {
      @bytes.extend(path)
      @ends.push(u32(@bytes.size))
    }
  }
}

// A folder has a camera's numbered files, a cache's hashes, or files that a person named.
fn file_names(edit rng: random.Rng) -> List<Text> {
  first = rng.below(9000)
  match rng.below(8) {
    0 => List.filled_by(rng.below(200), at => "IMG_{(first + at).zero_pad(4)}.jpg")
    1 => List.filled_by(rng.below(60), _ => rng.below(1 << 60).hex(16))
    else => List.filled_by(rng.below(40), _ => {
      "{word(edit rng)}_{word(edit rng)}.{extensions[rng.below(extensions.size)]}"
    })
  }
}

fn word(edit rng: random.Rng) -> Text { words[rng.below(words.size)] }
