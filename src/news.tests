// These test what a watch prints while its log comes and goes.
import clock
import sim
import system { FakeDisk, FakeLog }
import tasks
import ./commands
import ./fake_kernel { FakeKernel }
import ./kernel { Kernel }

// A log on a disk that may only have `room` for some more bytes. As with the real standard output,
// the buffered writes all end with the first that fails.
shared type FakeLogFile { out: List<u8> = [], room: Size? = none, is_broken: Bool = false }

FakeLogFile is Stdout {
  fn write(edit self, data: [u8]) {
    @is_broken = @is_broken or @write_unbuffered(data, 0) is :failed(_)
  }

  fn flush(self) -> Stdout.flush {
    if @is_broken { :failed(:full) } else { :done }
  }

  fn write_unbuffered(edit self, data: [u8], _more_ms: Int) -> Stdout.write_unbuffered {
    written = data.first_items(@room else data.size)
    @out.extend(written)
    if @room is some(room) { @room = room - written.size }
    if written.size == data.size { :done } else { :failed(:full) }
  }
}

with Kernel = FakeKernel.new(),
  Fs, Disk, FileInfo, FileControl = FakeDisk.new(),
  Stdout = FakeLogFile {},
  Log = FakeLog.new(),
  Random = clock.FakeRandom.new()

// No line fits in this many bytes.
type Scrap = Int where 0 <= it <= 20

// For a few rounds, the disk may be full, and the preference may be out of reach.
type Spell { room: Scrap?, is_hopeless: Bool }

fn Spell.begin(self) {
  Stdout.room = @room.map(bytes => Size(bytes))
  Kernel.set_by_hand(101, if @is_hopeless { 1000 } else { 0 })
}

test "whenever its log fails, a watch guards on, says so once, and then gives the whole truth" (
  first: Spell,
  later: List<Spell>,
) {
  sim.set_max_delay(0ms)
  _ = Kernel.spawn("controller", 100)
  indexer = Kernel.spawn("indexer", 10)
  _ = Kernel.spawn("dockerd", 60, -500)
  first.begin()
  wishes = rules.parse("indexer before controller\nothers before controller")
  tasks.cancel_when(
    () => commands.watch(wishes, "state", 2s),
    () => {
      _ = tasks.sleep(1s)  // So each spell begins between two rounds.
      var told: Bool? = none, is_behind = false, losses = 0
      for spell in [first] + later {
        spell.begin()
        since = if told is none and not is_behind { 0 } else { Stdout.out.size }
        _ = tasks.sleep(4s)
        expect Kernel.bias(indexer) == if spell.is_hopeless { 0 } else { 118 }

        has_news = is_behind or told != spell.is_hopeless
        if spell.room is not none {
          if has_news and not is_behind { losses += 1 }
          is_behind = has_news
        } else {
          text = Stdout.out[since..].utf8_lossy()
          words = text.lines().map(line => line.cut(' ').0).filter(word => word != "set").join(" ")
          verdict = if spell.is_hopeless { "UNMET" } else { "met" }
          line_break = if is_behind { " " } else { "" }
          is_afresh = is_behind or told is none
          change = if has_news { verdict } else { "" }
          expect words == if is_afresh { "{line_break}{verdict} idle note" } else { change }
          (told, is_behind) = (spell.is_hopeless, false)
        }

        expect Log.lines == List.filled(losses, "oomorder: output was lost: the disk is full")
      }
    },
  )
}
