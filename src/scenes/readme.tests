// Plays the turn that README.md shows, so that it always runs as it's written there.
import server/scenarios { wait }
import ./helpers { ask, heard, with_server }

const readme: [u8] = embed "../../README.md"

// The indented lines of that section.
fn shown_turn() -> List<Text> {
  text = readme.utf8_lossy()
  rest = text.cut_text("## A whole turn").1 else panic("README.md has no such section")
  rest.cut_text("\n## ").0
    .lines()
    .filter_map(line => line.strip_prefix("    "))
    .map(line => copy line)
}

// At the real speed, no event comes early enough to hide a wait that's missing or misplaced.
test "the turn in README.md runs as shown, waiting only where it says to" with scenarios {
  with_server(() => {
    shown = shown_turn()
    var played = List<Text>()
    for line in shown {
      if line.strip_prefix("> ") is some(request) {
        played.push(line)
        played.append(ask("reader", request).lines().map(each => copy each))
      } else if line.starts_with("# Wait") {
        played.push(line)
        wait(80s)
        played.append(heard("reader"))
      }
    }

    expect played == shown and played.has("event departed")
  })
}
