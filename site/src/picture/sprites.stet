// Rocks and corals take hundreds of strokes, so each is drawn once and then stamped in every frame.
import browser
import ../rules/grid { Spot }
import ../rules/reef { Kind }
import ./corals { draw_coral }
import ./paint { Pen }
import ./rocks { draw_rock }

pub type Figure = rock(settler: Kind?) | coral(Kind)

const variant_count = 5

// A sprite is wider than its tile, since a coral may lean over the edge.
const tiles_across = 1.25

// `size` is how many pixels wide a sprite should be. Each keeps its canvas when that changes, since
// the canvas's listener lasts as long as the page.
pub type Sprites { size: Int = 1, drawn: Map<(Figure, Int), HTMLCanvasElement> = Map() }

pub fn Sprites.new() -> Sprites { Sprites {} }

pub fn Sprites.fit(edit self, tile_pixels: F64) {
  @size = (tile_pixels * tiles_across).ceil().to_int_clamped(1, 1024)
}

// Neighbors get different variants, so that the reef doesn't look tiled.
pub fn variant_at(spot: Spot) -> Int { (spot.column + 2 * spot.row).floor_mod(variant_count) }

// Draws the figure at the origin, in a tile that's one unit wide.
pub fn Sprites.stamp(edit self, pen: Pen, figure: Figure, variant: Int) {
  key = (figure, variant)
  if not @drawn.has(key) { @drawn[key] = new_sprite(figure, variant, @size) }
  sprite = @drawn.get(key) else panic("the sprite was just drawn")
  if sprite.width != @size { draw_sprite(sprite, figure, variant, @size) }
  pen.draw_image(sprite, -tiles_across / 2.0, -tiles_across / 2.0, tiles_across, tiles_across)
}

fn new_sprite(figure: Figure, variant: Int, size: Int) -> HTMLCanvasElement {
  sprite = document.create_element("canvas")
  draw_sprite(sprite, figure, variant, size)

  // When the browser's graphics are reset, a canvas comes back blank.
  sprite.on_contextrestored(_ => draw_sprite(sprite, figure, variant, sprite.width))
  sprite
}

fn draw_sprite(sprite: HTMLCanvasElement, figure: Figure, variant: Int, size: Int) {
  sprite.width = size
  sprite.height = size
  pen = sprite.get_context("2d") else return
  pen.translate(F64(size) / 2.0, F64(size) / 2.0)
  pen.scale(F64(size) / tiles_across, F64(size) / tiles_across)
  match figure {
    :rock(settler) => draw_rock(pen, settler, variant)
    :coral(kind) => draw_coral(pen, kind, variant)
  }
}
