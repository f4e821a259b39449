// Pictures that a visitor can ask for without drawing anything.
import ./picture { Picture }

pub type Postcard = cat | heart | boat | invader | teacup | portrait

pub fn Postcard.picture(self) -> Picture {
  rows = art(self).lines()
  Picture.from((column, row) => rows[row][column] == '#')
}

fn art(postcard: Postcard) -> Text {
  match postcard {
    :cat => cat
    :heart => heart
    :boat => boat
    :invader => invader
    :teacup => teacup
    :portrait => portrait
  }
}

const cat = """
  ................
  .##..........##.
  .#.#........#.#.
  .#..########..#.
  .#............#.
  .#..##....##..#.
  .#..##....##..#.
  .#.....##.....#.
  ####...##...####
  .#.....##.....#.
  ####.#.##.#.####
  .#....#..#....#.
  ..#..........#..
  ...##......##...
  .....######.....
  ................
  """

const heart = """
  ................
  ................
  ...###....###...
  ..#####..#####..
  .##..##########.
  .##.###########.
  .##############.
  .##############.
  ..############..
  ...##########...
  ....########....
  .....######.....
  ......####......
  .......##.......
  ................
  ................
  """

const boat = """
  .............##.
  .......#....####
  .......##...####
  ......####...##.
  .....#.####.....
  ....#..#####....
  ...#...######...
  ..#....#######..
  .#######........
  .......#........
  .##############.
  ..############..
  ...##########...
  ................
  ##..##..##..##..
  ..##..##..##..##
  """

const invader = """
  ################
  ################
  ####.######.####
  #####.####.#####
  ####........####
  ###..........###
  ##..##....##..##
  ##..##....##..##
  #..............#
  #.#..........#.#
  #.#..######..#.#
  #.##........##.#
  ####.######.####
  ###..######..###
  ################
  ################
  """

const teacup = """
  ....#...#.......
  ...#...#........
  ....#...#.......
  .....#...#......
  ....#...#.......
  ................
  .###########....
  .#.........####.
  .#.........#..#.
  .###########..#.
  .#############..
  ..#########.....
  ...#######......
  ##############..
  .############...
  ................
  """

const portrait = """
  ......####......
  ....########....
  ...###...####...
  ...##......###..
  ..##........##..
  ..##.##..##.##..
  ..##........##..
  ..##....#...##..
  ..##........##..
  ..###.#..#.###..
  ..###..##..###..
  ..####....####..
  .######..######.
  #####......#####
  #####......#####
  ######....######
  """

test "every postcard's art is sixteen by sixteen" (postcard: Postcard) {
  expect art(postcard).lines().map(row => row.size) == List.filled(16, 16)
}
