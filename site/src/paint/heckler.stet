// What the builder shouts as he watches.
import browser
import ../rules/haul { Haul }
import ../rules/vector { Vector }
import ./camera { Camera, Screen }
import ./pen { Pen, box, fill, trace_through, write }

const seconds_shown = 1.8

// Each remark outranks those above it, and may cut them short.
table Occasion | lines: List<Text> {
  pivot        | ["Pivot!", "Pivot! PIVOT!", "Easy does it…", "Your other left!", "I measured this. Once."]
  scrape       | ["Mind the varnish!", "That’ll buff out.", "Seven coats, that was!", "I felt that."]
  breach       | ["That was structural!", "I can see the floor!", "That bit took a year!", "Not that bit!"]
  jam          | ["It’s a WALL, Gerald!"]
  wrecked      | ["Well. It fits now."]
  out          | ["She’s out! She’s OUT!"]
}

pub type Heckler {
  occasion: Occasion = :pivot,
  seconds_left: F64 = 0.0,
  remarks_made: Int = 0,
  lost_seen: Int = 0,
  leaks_seen: Int = 0,
}

pub fn Heckler.new() -> Heckler { Heckler {} }

pub fn Heckler.watch(edit self, haul: Haul, seconds: F64) {
  @seconds_left -= seconds
  if @occasion_in(haul) is some(occasion)
      and (@seconds_left <= 0.0 or Int(occasion) > Int(@occasion)) {
    (@occasion, @seconds_left) = (occasion, seconds_shown)
    @remarks_made += 1
  }

  (@lost_seen, @leaks_seen) = (haul.hull.lost.size, haul.hull.leaks().size)
}

fn Heckler.occasion_in(self, haul: Haul) -> Occasion? {
  if haul.is_out {
    return if haul.hull.thousandths_left() < 750 { :wrecked } else { :out }
  }

  if haul.headway != :free { return :jam }
  if haul.hull.leaks().size > @leaks_seen { return :breach }
  if haul.hull.lost.size > @lost_seen { return :scrape }
  if 25 < (haul.carry.swing?.ticks else 0) < 35 { :pivot } else { none }
}

// The bubble is the same size on the screen whatever the zoom, and stays in view, so that it can be
// read on a phone.
pub fn Heckler.paint(self, pen: Pen, speaker: Vector, camera: Camera, screen: Screen) {
  if @seconds_left <= 0.0 { return }
  words = @occasion.lines[(@remarks_made - 1) % @occasion.lines.size]
  font = "bold 15px system-ui, sans-serif"
  pen.font = font
  width = pen.measure_text(words).width + 24.0
  leeway = max(screen.width - width - 12.0, 0.0) / 2.0 / camera.zoom
  pen.save()
  pen.translate(
    speaker.x.clamp(camera.center.x - leeway, camera.center.x + leeway),
    speaker.y - 24.0,
  )
  pen.scale(1.0 / camera.zoom, 1.0 / camera.zoom)
  box(pen, "#1b1419", -width / 2.0 - 2.0, -44.0, width + 4.0, 36.0, radius: 14.0)
  box(pen, "white", -width / 2.0, -42.0, width, 32.0, radius: 12.0)
  trace_through(pen, [Vector { x: -7.0, y: -11.0 }, Vector {}, Vector { x: 7.0, y: -11.0 }])
  fill(pen, "white")
  write(pen, words, "#2a1f24", font, 0.0, -25.0)
  pen.restore()
}
