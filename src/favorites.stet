// Puts the installed add-ons in the user's order of preference.
import system

// A favorites file has a name on each line, with the best first. Blank lines are skipped.
pub fn parse(file: [u8]) -> List<Text> {
  text = system.decode_file_name(file.strip_prefix("\u{feff}") else file)
  text.lines().filter(line => not line.is_blank()).map(line => copy line)
}

// The favorites come first, and then the others in the order that they were given.
pub fn rank(installed: [Text], favorites: [Text]) -> List<Text> {
  // Whatever the favorites file says, no add-on is lost or made up.
  claim is_permutation(result, installed)

  // If an add-on comes before a favorite, it's a favorite too, and is listed no later.
  claim every later in 0..result.size {
    every earlier in 0..later {
      every line in 0..favorites.size {
        if favorites[line] == result[later] { favorites[..line + 1].has(result[earlier]) }
      }
    }
  }

  installed.sorted_by(addon => favorites.find(addon) else favorites.size)
}

expect parse("\u{feff}fur\r\n\n clay tools\n") == ["fur", " clay tools"]
expect parse(['a', 0xff]) == [system.decode_file_name(['a', 0xff])]
expect rank(["a", "b", "c", "d"], ["d", "gone", "b", "d"]) == ["d", "b", "a", "c"]
