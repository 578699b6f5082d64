// The picture as the visitor sees it. Each patch that glints lights one piece.
import browser
import ./mosaic/tiling { Tile }
import ./paint/brush { Pen, fit_to_screen, layer, pen_of, shimmer_time }
import ./paint/tiles { kindling_seconds }
import ./play/bearer
import ./play/open_hall

// There are too many tiles to paint in every frame, so the ones that aren't changing are kept here.
data Backing { pen: Pen, is_lit: List<Bool> }

fn new_backing(size: Int, pieces: [List<Tile>], is_lit: [Bool]) -> Backing {
  pen = layer(size, size)
  tiles.look_at_picture(pen)
  tiles.paint_bed(pen)
  for i, piece in pieces {
    for tile in piece {
      if is_lit[i] { tiles.paint_lit(pen, tile) } else { tiles.paint_dark(pen, tile) }
    }
  }

  Backing { pen, is_lit }
}

fn settled_pieces() -> List<Bool> {
  bearer.procession.shone_for.map(age => age is some(seconds) and seconds >= kindling_seconds)
}

fn paint(pen: Pen, backing: Backing, pieces: [List<Tile>], time: F64) {
  pen.reset()
  pen.draw_image(backing.pen.canvas, 0, 0)
  tiles.look_at_picture(pen)
  for i, piece in pieces {
    seconds = bearer.procession.shone_for[i] else continue
    for tile in piece {
      if backing.is_lit[i] {
        tiles.paint_twinkle(pen, tile, time)
      } else {
        tiles.paint_kindling(pen, tile, seconds)
      }
    }
  }
}

fn animate(canvas: HTMLCanvasElement) {
  pen = pen_of(canvas)
  count = open_hall.room.patches.size
  all_tiles = tiling.lay(open_hall.level.picture.shapes())
  pieces = List.filled_by(count, piece => all_tiles.filter(tile => tile.piece(count) == piece))
  var backing = new_backing(canvas.width, pieces, settled_pieces())
  loop {
    now = await Window.next_frame()
    if fit_to_screen(canvas) or backing.is_lit != settled_pieces() {
      backing = new_backing(canvas.width, pieces, settled_pieces())
    }

    paint(pen, backing, pieces, shimmer_time(now))
  }
}

pub view Medallion() {
  live is_complete = bearer.ending == :complete

  <figure class="medallion" class.is-complete={@is_complete}>
    <canvas
      id="picture"
      role="img"
      aria-label="The mosaic"
      on.mount={await animate(element)}
    ></canvas>
    <figcaption>
      if not @is_complete {
        "What the visitor sees"
      } else if open_hall.is_tonight {
        "Tonight's Rose"
      } else {
        {open_hall.level.picture.title()}
      }
    </figcaption>
  </figure>
}
