// Papers a trillion cells with bricks, draws in the far corner, and then runs out of room on
// purpose.
import canvas { Canvas, Image, Region, everywhere, side }
import random

const brick_drawing = """
  11111111
  ...1....
  11111111
  .......1
  """

const invader_drawing = """
  ..2.....2..
  ...2...2...
  ..2222222..
  .22.222.22.
  22222222222
  2.2222222.2
  2.2.....2.2
  ...22.22...
  """

const corner = Region { x: side - 39, y: side - 16, width: 39, height: 16 }

// Each cell is printed two characters wide, so that it looks square.
fn show(art: Canvas) {
  image = art.view(corner)
  for y in 0..image.height {
    Console.print(
      image.row(y)
        .map(color => match color {
          0 => "  "
          1 => "░░"
          else => "██"
        })
        .join("")
    )
  }
}

fn report(edit art: Canvas, what: Str) {
  Console.print("{what}: {art.count_live_nodes()} of {canvas.capacity} nodes")
}

fn main() {
  var art = Canvas.new()
  art.tile(everywhere, Image.parse(brick_drawing))
  report(edit art, "{(side * side).with_commas()} cells of bricks")
  bare_wall = art.snapshot()

  art.fill(Region { x: corner.x + 5, y: corner.y + 2, width: 29, height: 12 }, 0)
  invader = Image.parse(invader_drawing)
  for x in [7, 21] {
    art.stamp(corner.x + x, corner.y + 4, invader, transparent: 0)
  }

  report(edit art, "With two invaders in the far corner")

  // Noise has no repeats, so a million cells of it are too many. The picture is left as it was.
  var rng = random.new(1)
  noise = Image.filled_by(1024, 1024, (_, _) => u8(rng.below(16)))
  art.stamp(side - 1024, side - 1024, noise) catch e { Console.print("Noise is refused: {e}") }
  show(art)

  art.restore(bare_wall)
  art.release(bare_wall)
  report(edit art, "After going back to the snapshot")
}
