import ./jumbles { jumbles }
import ./our_pictures { blank_picture }
import ./sample_towers { at, cork, design_of, soda_cup, two_cups }

// These were worked out from the layout by another program. If they change, links that were sent
// stop working.
const two_cups_code = "010402000101008c74757a0000000000005a6fc3ab277320322063757073b5c3b6c1"
const every_kind_code = "01060400010203040580817f827ed502000001000300010203416c6c4c2ba39f"

test "links that have been sent go on meaning the same" {
  zoe = Titled { title: "Zoë's 2 cups", design: design_of(two_cups) }
  expect write(zoe) == two_cups_code and read(two_cups_code) == zoe
  solution = [
    soda_cup(0),
    cork(4),
    at(:ruler, -4),
    Piece { kind: :spoon, x: 8, is_turned: true },
    at(:sponge, -8),
    Piece { kind: :teapot, x: 340, is_turned: true, has_soda: true },
  ]

  design = Design { solution, hues: [:pink, :purple, :blue_green, :plain] }
  expect read(every_kind_code) == Titled { title: "All", design }
}

test "any tower on the blank page comes back from its link" {
  title: Title = each("?", "#100% & more", "👩‍👩‍👧‍👦 塔")
  for solution in jumbles(blank_picture) {
    hues = solution.filter(piece => piece.kind == :cup).map(cup => Hue.all[cup.x.floor_mod(3)])
    titled = Titled { title, design: Design { solution, hues } }
    expect read(write(titled)) == titled
  }
}

test "a link that's cut short, added to or has any one digit changed isn't read" {
  expect read(two_cups_code + "00") is none
  for at in 0..two_cups_code.size {
    expect read(two_cups_code[..at]) is none
    for digit in "0123456789abcdefg".chars {
      changed = "{two_cups_code[..at]}{digit}{two_cups_code[at + 1..]}"
      expect changed == two_cups_code or read(changed) is none
    }
  }
}

test "a link with a forged checksum is either not read, or read as just what it says" (
  changes: List<(u8, u8)>,
  cut: u8,
) {
  var bytes = to_bytes(Titled { title: "Two", design: Design { solution: two_cups, hues: [] } })
  for (at, byte) in changes { bytes[Int(at) % bytes.size] = byte }
  bytes.truncate(cut)
  code = sealed(bytes)
  if read(code) is some(titled) { expect write(titled) == code }
}
