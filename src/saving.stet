// Saves instructions in the working folder.
import cores
import io
import ./instructions
import ./scarf { Scarf }
import ./stretch { Snag, Stretch, can_be_knitted }

// Returns the name of the new file, which gets a number of its own if the usual one is taken.
pub fn save(scarf: Scarf, stretch: Stretch) -> Text {
  require stretch.last() <= scarf.newest()

  // Whatever is written is this stretch's instructions, and a name is only returned once it's
  // saved.
  claim before io.save_new(_, written, _) {
    first = min(stretch.anchor, stretch.cursor)
    last = max(stretch.anchor, stretch.cursor)
    written == instructions.write(scarf, first, last, stretch.times).bytes
  }

  claim if succeeds { last save_if_free(result, _) returned true }

  // Just the stretches that can't be knitted are refused, and nothing is written for those.
  claim (fails Snag) == not can_be_knitted(stretch, scarf)
  claim before io.save_new(_, _, _) { can_be_knitted(stretch, scarf) }

  if stretch.snag(scarf) is some(snag) { fail snag }

  text = instructions.write(scarf, stretch.first(), stretch.last(), stretch.times)
  how_often = if stretch.times > 1 { "-x{stretch.times}" } else { "" }
  stem = "scarf-{stretch.first()}-{stretch.last()}{how_often}"
  var name = "{stem}.txt", attempt = 1
  while not save_if_free(name, text) {
    attempt += 1
    name = "{stem}.{attempt}.txt"
  }

  name
}

fn save_if_free(name: Str, text: Str) -> Bool {
  claim if succeeds and result { io.save_new returned _ }

  // If the disk hangs, a signal still has to be noticed, for the scarf's sake.
  {
    cores.without_blocking(() => io.save_new("./{name}", text))
  } catch io.Error { reason: :exists, .. } {
    return false
  }

  true
}
