// Keeps many snapped coordinates in little memory. Nearly every one fits in a 32-bit word:
//
//   bits 0..22    its cell
//   bits 22..25   the copy of the box that it's in, from -3 to 3
//   bits 25..32   its image flag, from -64 to 63
//
// Any other has the word `spilled`, and is kept in a second list.

import ./grid { Cell, Snapped }

const box_shift = 22
pub const image_shift = 25

pub const cell_limit = 1 << box_shift
pub const cell_mask: u32 = cell_limit - 1
pub const box_mask: u32 = 7 << box_shift

// Its box would be -4.
pub const spilled: u32 = 4 << box_shift

// `image` counts the atom's crossings along this axis.
pub data Coordinate { cell: Cell = 0, image: i32 = 0, box: Int = 0 }

// Where the atom is, without its image flag.
pub inline fn Coordinate.snapped(self) -> Snapped {
  // Other claims are stated with this, so a slip here wouldn't show in them.
  claim result.box == @box and result.cell == @cell

  Snapped { box: @box, cell: @cell }
}

// Each atom has three in a row: x, y and z. `spills` is empty until it's needed.
pub data Coordinates { words: List<u32>, spills: List<Coordinate> = [] }

pub fn Coordinates.new(count: Size) -> Coordinates {
  Coordinates { words: List.filled(count, u32(0)) }
}

// What `get` returns, with a value for any index.
pub spec fn Coordinates.at(self, at: Int) -> Coordinate {
  word = @words.get(at) else return Coordinate {}
  if word == spilled { @spills.get(at) else Coordinate {} } else { from_word(word) }
}

pub inline fn Coordinates.get(self, at: Size) -> Coordinate {
  claim result == @at(at)

  word = @words[at]
  if word == spilled { @spills[at] } else { from_word(word) }
}

pub inline fn Coordinates.set(edit self, at: Size, coordinate: Coordinate) {
  claim @words.size == (old @words).size and @at(at) == coordinate
  claim every other in 0..@words.size { other == at or @at(other) == (old self).at(other) }

  word = coordinate.word()
  @words[at] = word
  if word == spilled {
    if @spills.is_empty() { @spills = List.filled(@words.size, Coordinate {}) }
    @spills[at] = coordinate
  }
}

// Gives image flags to coordinates that have none.
pub fn Coordinates.set_images(edit self, images: [i32]) {
  claim every at in 0..images.size {
    before = (old self).at(at)
    if before.image == 0 { @at(at) == Coordinate { ..before, image: images[at] } }
  }

  for at, image in images {
    invariant every k in 0..images.size {
      before = (old self).at(k)
      @at(k)
        == if k < at and images[k] != 0 {
          Coordinate { ..before, image: images[k] }
        } else {
          before
        }
    }

    if image != 0 { @set(at, Coordinate { ..@get(at), image }) }
  }
}

pub inline fn Coordinate.word(self) -> u32 {
  claim result == spilled or from_word(result) == self

  // Only what no word can hold is spilled.
  claim every word: u32 {
    word & box_mask == spilled or from_word(word) != self or result != spilled
  }

  if @cell >= cell_limit or not (-3 <= @box <= 3) or not (-64 <= @image <= 63) { return spilled }
  u32(@cell) | box_bits(@box) | (u32.wrap(@image) <<% image_shift)
}

// The bits of a word that name a copy of the box.
pub inline fn box_bits(box: Int) -> u32 { u32(box & 7) << box_shift }

pub inline fn from_word(word: u32) -> Coordinate {
  Coordinate {
    cell: i32(word & cell_mask),
    image: i32.wrap(word) >> image_shift,
    box: i32.wrap(word <<% 7) >> 29,
  }
}

test "a coordinate comes back exactly, whether or not it fits in a word" (any: Coordinate) {
  var list = Coordinates.new(2)
  for cell in [0, cell_limit - 1, cell_limit, Int(any.cell)] {
    for box in [-4, -3, -1, 0, 3, 4, any.box] {
      for image in [-65, -64, 0, 63, 64, Int(any.image)] {
        coordinate = Coordinate { cell: i32(cell), image: i32(image), box }
        list.set(1, coordinate)
        expect list.get(1) == coordinate and list.get(0) == Coordinate {}
      }
    }
  }
}
