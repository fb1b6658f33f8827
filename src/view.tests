// A Session runs the view with no terminal.
import random
import system { FakeDisk, FakeLog }
import extra/tui { Frame }
import ./cells { cells_of, dye_of, dyes_marked, loops_on }
import ./editor { Field }
import ./habit { Habit, Move, Rhythm }
import ./instructions
import ./key_codes { down, end, escape, home, left, page_down, page_up, right, up }
import ./model { Key, Model, Ways }
import ./shelf { Shelf }
import ./stitch { Look, loops_of }

with Fs, Disk, FileInfo, FileControl = FakeDisk.new(), Log = FakeLog.new()

type Player { app: App, session: ui.Session }

fn Player.new(columns: Int = 80, rows: Int = 24) -> Player {
  var player = Player { app: App.new(1), session: ui.Session.new((columns, rows)) }
  _ = player.screen()
  player
}

fn Player.frame(edit self) -> Frame {
  @session.render((edit provider) => with ui.View = edit provider { show(edit @app, :true_color) })
}

fn Player.screen(edit self) -> Text { @frame().text() }

// Returns the screen after these keys.
fn Player.press(edit self, keys: Str) -> Text {
  @session.send_keys(keys)
  @screen()
}

// Returns the screen after this time.
fn Player.wait(edit self, time: Duration) -> Text {
  for _ in 0..time.ms() / 20 {
    @session.advance(20ms)
    _ = @screen()
  }

  @screen()
}

test "the scarf knits itself" {
  var player = Player.new()
  expect player.screen().contains("Row 0, 29 wide, steady")
  expect player.wait(3s).contains("Row 10,")
}

test "the screen shows the newest rows, and everyone's wool, in their own colors" {
  (columns, zoom) = each((80, 1), (120, 2))
  var player = Player.new(columns)
  for _ in 0..each(21, 62, 333) { player.app.knit_row() }
  _ = player.press(right)
  lines = cells_of(player.frame())
  circle = player.app.circle

  balls = circle.knitters.flat_map(knitter => [knitter.basket.deep.dye, knitter.basket.pale.dye])
  expect dyes_marked(lines[1][..columns - panel.width], "●") == balls
  expect dyes_marked(lines[2], "╂") == circle.scarf.on_needle().map(held => held.dye)
  expect lines[2].find_where(cell => cell.mark == "╂")
    == lines[3].find_where(cell => cell.style.background is not :usual)
  for age, line in lines[3..22] {
    expect loops_on(line, zoom) == loops_of(circle.scarf.rows[circle.scarf.newest() - age].stitches)
  }

  // Bryn's gauges have a bar for each eighth of a full ball that she has started on.
  basket = circle.knitters[1].basket
  expect player.screen().contains("{basket.deep.dye.name} ━")
    and player.screen().contains("{basket.pale.dye.name} ━")
  expect dyes_marked(lines[1], "━")
    == [basket.deep, basket.pale].flat_map(ball => List.filled(ball.length.ceil_div(75), ball.dye))

  var fleeces = dyes_marked(lines[19], "@")
  fleeces.dedup()
  expect fleeces == circle.valley.flock.map(sheep => sheep.dye)
}

test "Space pauses, and a dot knits one row" {
  var player = Player.new()
  expect player.press(" ").contains("paused") and player.wait(1s).contains("Row 0,")
  expect player.press("..").contains("Row 2,")
  _ = player.press(" ")
  expect player.wait(600ms).contains("Row 4,")
}

test "+ and - change the pace, as far as it goes" {
  var player = Player.new()
  expect player.press("+++++").contains("frantic") and player.wait(400ms).contains("Row 10,")
  expect player.press("-------").contains("dozy")
}

test "the arrows choose a knitter and one of her habits" {
  var player = Player.new()
  expect player.screen().contains("Ada, 20 rows a turn")
    and player.screen().contains("7 purl anywhere")
  _ = player.press(down + down + up)
  expect player.app.cursor == 1
  expect player.press(right).contains("Bryn, 14 rows a turn") and player.app.cursor == 0
  expect player.press(left + left).contains("Dot, 8 rows a turn")
}

test "the screen shows who's knitting, and what's selected" {
  var player = Player.new()
  lines = player.press(right + "k" + right).lines().map(line => "{line}")
  expect lines[0].words().list()[..4] == ["(-.-)", `\(^.^)/`, "(-.-)", "(-.-)"]
  expect ui.highlighted_text(player.frame()).starts_with("Cora")

  _ = player.press("l" + down)
  expect ui.highlighted_text(player.frame()).words().list() == ["Cora", "Lace", "arrows"]
  _ = player.press(escape)
  _ = player.press("\r" + down)
  expect ui.highlighted_text(player.frame()).words().list() == ["Cora", "Yarn", "<", "pale", ">"]
}

test "each sheep stands above the key that shears it" {
  var player = Player.new()
  lines = cells_of(player.frame())
  key = "{each(1..=6)}"
  column = lines[21].find_last_where(cell => cell.mark == key) else panic("it has no number")
  _ = player.press(key)
  expect player.app.circle.news?.delivery.fresh == dye_of(lines[19][column].style.color)
}

test "a sheep's number gives its fleece to the selected knitter" {
  var player = Player.new()
  expect player.press(right + "3").contains("Thistle ate madder: Bryn's purple is now red.")
  expect player.app.circle.knitters[1].basket.deep.dye == :red
}

fn Player.habits(self) -> List<Habit> { @app.knitter().habits }

test "a new habit shows in the scarf while it's being edited" {
  var player = Player.new()
  _ = player.press(left + "a" + right + down + right + down + left.repeat(11))
  expect player.screen().contains("Above  < a red one >")
  _ = player.press((down + down + down) + right + down + left.repeat(3))
  expect player.habits()[0] == Habit { above: :dye(:red), move: Move { kind: :make_two } }

  // Dot's second stripe is red. She keeps the scarf past the end of her turn.
  expect player.press("..").contains("29 wide") and player.press(".").contains("40 wide")
  _ = player.press(".".repeat(20))
  expect player.app.circle.holder == 3
  expect player.press("\r").contains("1 make two above a red one")
}

test "Esc takes back an edit, and a new habit" {
  var player = Player.new()
  before = player.habits()
  _ = player.press(each("\r", "a") + right)
  expect player.habits() != before
  expect player.press(escape).contains("7 purl anywhere") and player.habits() == before
}

test "habits can be moved and removed, and u takes back each change" {
  var player = Player.new()
  before = player.habits()
  _ = player.press("[]]")
  expect player.habits() == [before[1], before[2], before[0]] + before[3..]
    and player.app.cursor == 2
  expect player.press("x".repeat(9)).contains("She has no habits")

  _ = player.press(right + "\r\r" + "u".repeat(9))
  expect player.app.seat == 0 and player.habits() == before
}

test "a lesson replaces a knitter's habits, and she tries it at once" {
  var player = Player.new()
  expect player.press(right + "l").contains("Ladders and ropes")
  expect player.press(up + up + up + "\r").contains("2 cross a pair after a gap")
  expect player.app.circle.holder == 1 and player.app.knitter().turn == 10
  expect player.press("u").contains("Bryn, 14 rows") and player.habits() == Lesson.lace.habits()
}

test "a turn can be made longer, or as short as one row" {
  var player = Player.new()
  expect player.press(">>").contains("Ada, 22 rows a turn")
  expect player.press("<".repeat(30)).contains("Ada, 1 row a turn")
}

const too_short = "her turn is too short"

fn Player.rows_with_bobbles(self) -> List<Int> {
  rows = @app.circle.scarf.rows
  List
    .filled_by(rows.size, row => row)
    .filter(row => rows[row].stitches.any(made => made.kind is :bobble))
}

test "a habit for every 8th row says that her turn is too short, until it has 8 rows" {
  var player = Player.new()
  expect not player.press(" l" + up + "\rka" + down.repeat(6)).contains(too_short)
  page = player.press(right.repeat(3))
  expect page.contains("< every 8th row >") and page.contains(too_short)
  expect player.press("\r").contains(too_short)
  expect player.press(">>>").contains("7 rows a turn") and player.screen().contains(too_short)
  expect not player.press(">").contains(too_short)

  _ = player.press(".".repeat(16))
  expect player.rows_with_bobbles() == [8, 16]
}

test "just the habits that her turn is too short for say so" {
  var player = Player.new()
  for _ in 0..4 { expect not player.press(right).contains(too_short) }
  page = player.press("<".repeat(17))
  expect page.contains("Ada, 3 rows a turn") and page.count(too_short) == 2
  for (habit, next) in [("2 make two", "3 cross a pair"), ("3 cross a pair", "4 cross right")] {
    expect (page.cut_text(habit).1 else "").cut_text(next).0.count(too_short) == 1
  }

  expect not player.press(">").contains(too_short)
}

test "a habit says that her turn is too short just when none of her rows follows it" {
  set_time_limit(120s)
  var player = Player.new()
  turn = each(1..=9)
  _ = player.press(" l" + up + "\r<<<" + ">".repeat(turn - 1) + "ka" + down.repeat(6))
  in_editor = player.press(right.repeat(each(0..Rhythm.all.size)))
  in_list = player.press("\r")
  expect player.app.knitter().turn == turn

  _ = player.press(".".repeat(20))
  is_unused = player.rows_with_bobbles().is_empty()
  expect in_editor.contains(too_short) == is_unused and in_list.contains(too_short) == is_unused
}

test "the help explains that rows are counted within a turn" {
  var player = Player.new()
  page = player.press("?" + page_down.repeat(3))
  expect page.contains("counted within her turn") and page.contains(too_short)
}

test "a knitter keeps the scarf until she's asked again" {
  var player = Player.new()
  expect player.press(left + "k" + ".".repeat(16)).contains("Dot, 8 rows a turn, kept")
  expect player.app.circle.holder == 3
  _ = player.press("k" + ".".repeat(8))
  expect player.app.circle.holder == 0
}

test "a knitter who's handed the scarf doesn't keep it because another was asked to" {
  var player = Player.new()
  expect not player.press("k" + right + each("l\r", "\r\r", "a\r")).contains("kept")
  _ = player.press(".".repeat(player.app.knitter().turn))
  expect player.app.circle.holder == 2
}

test "a knitter who was asked to keep the scarf still does after a lesson or an edit" {
  var player = Player.new()
  expect player.press("k" + each("l\r", "\r\r", "a\r")).contains("kept")
}

test "the stretch that's picked is the one that's saved" {
  var player = Player.new()
  _ = player.press(".".repeat(60) + " s" + page_down + down + "m" + page_down.repeat(3) + up)
  expect player.wait(1s).contains("Rows 20 to 49 (30 rows)") and player.screen().contains("20▶")
  expect player.app.circle.scarf.newest() == 60
  expect player.screen().count("┃") == 9

  expect player.press("\r").contains("Saved as scarf-20-49.txt")
  expect Fs.files["scarf-20-49.txt"] == instructions.write(player.app.circle.scarf, 20, 49).bytes
  expect player.wait(9s).contains("Row 90,")
}

test "the keys move a stretch's end by 1, 10 or 500 rows, or to either end of the scarf" {
  var player = Player.new()
  for _ in 0..1200 { player.app.knit_row() }
  expect player.press("s").contains("Rows 1200 to 1200 (1 row)")
  expect player.press("]]").contains("Rows 200 to 1200 (1,001 rows)")
  expect player.press("[" + page_up + up + "m").contains("Rows 711 to 711")
  expect player.press(page_down + down).contains("Rows 700 to 711")
  expect player.press(end).contains("Rows 1 to 711")
  expect player.press(home).contains("Rows 711 to 1200")

  // The knitters wait meanwhile, and then go on.
  expect player.press(". ").contains("paused") and player.wait(1s).contains("Row 1200,")
  _ = player.press(escape)
  expect player.wait(600ms).contains("Row 1202,")
}

test "a stretch that's saved again gets a new file" {
  Fs.files["scarf-1-3.txt"] = copy "my notes".bytes
  var player = Player.new()
  expect player.press("...s" + end + "\r").contains("Saved as scarf-1-3.2.txt")
  expect player.press("s]\r").contains("Saved as scarf-1-3.3.txt")
  expect Fs.files["scarf-1-3.txt"] == "my notes" and Fs.files.size == 3
}

test "a save that fails says why, and can be tried again" {
  Fs.free_bytes = 0
  var player = Player.new()
  expect player.press("...s]\r").contains("Not saved") and Fs.files.is_empty()

  Fs.free_bytes = 100_000
  expect player.press("\r").contains("Saved as scarf-1-3.txt")
}

test "a stretch that can't be repeated says why, and is saved once that's mended" {
  var player = Player.new()
  _ = player.press(".".repeat(7) + "s>>" + end)
  expect player.screen().contains("3 times, 21 rows in all")
  expect player.screen().contains("Can't repeat rows that start 29")
  expect player.press("\r")
    .contains("Not saved: Can't repeat rows that start 29 wide and end 30 wide.")

  expect player.press(up + up).contains("Can't repeat an odd number")
  expect player.press("\r").contains("Not saved: Can't repeat an odd number of rows.")
  expect player.screen().contains("3 times, 15 rows in all") and Fs.files.is_empty()

  _ = player.wait(8s)
  (keys, name) = each((down, "scarf-2-7-x3.txt"), ("<<", "scarf-3-7.txt"))
  expect not player.press(keys).contains("Can't repeat")
  expect player.press("\r").contains("Saved as {name}") and Fs.files.keys() == [name]
}

test "a save that fails again says why again" {
  Fs.free_bytes = 0
  var player = Player.new()
  _ = player.press("...s\r")
  _ = player.wait(7900ms)
  _ = player.press("\r")
  expect player.wait(200ms).contains("Not saved")
}

test "every notice shows for eight seconds, whichever came before it, and however long ago" {
  var player = Player.new()
  _ = player.press(" ")
  notices = [("s", "Nothing has"), (".s\r", "Not saved"), (".s\r", "Saved as")]
  earlier = each(0..3)
  for (at, time) in [(earlier, each(20ms, 4s, 7980ms, 9s)), (each(earlier..3), 7980ms)] {
    (keys, notice) = notices[at]
    Fs.free_bytes = if notice == "Not saved" { 0 } else { 100_000 }
    expect player.press(keys).contains(notice)
    expect player.wait(time).contains(notice) == (time < 8s)
  }

  expect player.wait(40ms).contains("wide, paused")
}

test "nothing is saved before the first row, or after Esc" {
  var player = Player.new()
  expect player.press("s").contains("Nothing has been knitted yet.")
  expect player.press(".s" + escape).contains("Ada, 20 rows") and Fs.files.is_empty()
}

test "the knitters wait while q asks, other keys do nothing, and Esc goes back" {
  var player = Player.new()
  before = player.press(each("", "?"))
  expect player.press("q").contains("Put the scarf away")
  _ = player.press(". +xk1" + down + right)
  expect player.wait(1s).contains("Row 0,") and not player.session.has_quit()
  expect player.press(escape) == before and player.app.cursor == 0
  expect player.wait(600ms).contains("Row 2,")
}

test "the help and the hints fit a small terminal" {
  var player = Player.new()
  expect player.screen().contains("? help  q quit")

  page = player.press("?")
  expect page.contains("q      quit") and page.contains("a bobble") and not page.contains("…")
  expect cells_of(player.frame()).flat_map(line => loops_on(line)).map(key => key.look) == Look.all
  expect player.wait(600ms).contains("Row 2,")
  expect player.press(escape).contains("Ada, 20 rows")
}

test "the help goes on to explain putting a scarf away" {
  var player = Player.new()
  expect player.press("?").contains("start with a name") and player.screen().contains("↑↓ more")
  page = player.press(each(page_down, down.repeat(20)))
  expect page.contains("valley.scarf") and page.contains("left alone.") and not page.contains("…")
}

test "the help explains repeating a stretch" {
  var player = Player.new()
  expect player.press("?").contains("< >    after s, ask for the stretch fewer or more times")
  page = player.press(page_down.repeat(2))
  expect page.contains("> asks for it one more time") and page.contains("number of rows.")
}

test "on 100 columns, the help shows a knit as the scarf does" {
  var player = Player.new(100)
  expect player.screen().contains("vvvv") and player.press("?").contains("v  a knit")
}

test "on a screen of any width, the help shows every stitch at the size that the scarf does" {
  var player = Player.new(each(80..=130))
  cast_on = cells_of(player.frame())[3]
  zoom = cast_on.count(cell => cell.style.background is not :usual) / 29
  expect loops_on(cast_on, zoom).size == 29

  _ = player.press("?")
  legend = cells_of(player.frame()).flat_map(line => loops_on(line, zoom))
  expect legend.map(key => key.look) == Look.all
}

fn Player.ways(self) -> List<Ways> {
  @app.circle.knitters.map(knitter => Ways { habits: knitter.habits, turn: knitter.turn })
}

fn Player.expect_same_as(self, model: Model) {
  circle = @app.circle
  expect @ways() == model.ways and @app.seat == model.seat and @app.cursor == model.cursor
  expect circle.scarf.newest() == model.rows and @app.is_paused == model.is_paused
  expect circle.holder == model.holder and circle.rows_done == model.rows_done
  expect @app.is_kept == (model.keeper is not none)
  expect @app.mode == match model.page {
    :tending => Mode.tending
    :editing(at) => :editing(Field.all[at])
    :learning(at) => :learning(Lesson.all[at])
    :help => :reading_help
  }
}

// A seed makes far longer runs of keys than a generated list would.
test "the keys and the passing of time agree with a plain model" (seed: Int) {
  set_time_limit(120s)
  var player = Player.new(), rng = random.new(seed)
  var model = Model { ways: player.ways() }
  for _ in 0..rng.below(400) {
    player.app.knit_row()
    model.knit()
  }

  for _ in 0..100 {
    if rng.below(5) == 0 {
      player.session.advance(300ms)
      _ = player.screen()
      if not model.is_paused { model.knit() }
    } else {
      key = Key.all[rng.below(Key.all.size)]
      _ = player.press(key.bytes)
      model.press(key)
    }

    player.expect_same_as(model)
  }
}

test "no keys break the screen or the scarf" (choices: List<u8>) {
  set_time_limit(120s)
  var player = Player.new()
  porter.alongside(
    Shelf.new("valley"),
    () => for choice in choices {
      events = player.session.active_events()
      player.session.send_event(events[choice % events.size])
      _ = player.screen()
      expect player.habits().is_empty() or player.app.cursor < player.habits().size
    },
  )
}

test "a screen of any size can be drawn" (columns: u8, rows: u8) {
  var player = Player.new(Int(columns), Int(rows))
  _ = player.press("..." + each("", "a", "l", "s]", "s]>", "?", "q"))
}
