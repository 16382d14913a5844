// The proof that every picture can be solved by a slightly shaky hand. The compiler plays each try
// by the game's own rules as it works out these constants, and the claim is about what it found.
// The page doesn't import this file. If the claim fails, attempts.tests names the try that lost.
import ./attempts { Attempt, exact, nudged, slipped }
import ./our_pictures { pictures }

// Slips and nudges are played at both ends of the slider, and where it starts. Slips at the other
// paces are tested.
const tries: List<Attempt> = pictures.flat_map(picture => {
  exact(picture) + [1, 10, 20].flat_map(pace => slipped(picture, pace) + nudged(picture, pace))
})

// The compiler limits the work that one constant may take, so the tries are dealt out like cards.
const hands = 70

fn wins_in(hand: Int) -> Int {
  var wins = 0
  for i in hand..tries.size by hands {
    if tries[i].wins() { wins += 1 }
  }

  wins
}

const wins_0: Int = wins_in(0)
const wins_1: Int = wins_in(1)
const wins_2: Int = wins_in(2)
const wins_3: Int = wins_in(3)
const wins_4: Int = wins_in(4)
const wins_5: Int = wins_in(5)
const wins_6: Int = wins_in(6)
const wins_7: Int = wins_in(7)
const wins_8: Int = wins_in(8)
const wins_9: Int = wins_in(9)
const wins_10: Int = wins_in(10)
const wins_11: Int = wins_in(11)
const wins_12: Int = wins_in(12)
const wins_13: Int = wins_in(13)
const wins_14: Int = wins_in(14)
const wins_15: Int = wins_in(15)
const wins_16: Int = wins_in(16)
const wins_17: Int = wins_in(17)
const wins_18: Int = wins_in(18)
const wins_19: Int = wins_in(19)
const wins_20: Int = wins_in(20)
const wins_21: Int = wins_in(21)
const wins_22: Int = wins_in(22)
const wins_23: Int = wins_in(23)
const wins_24: Int = wins_in(24)
const wins_25: Int = wins_in(25)
const wins_26: Int = wins_in(26)
const wins_27: Int = wins_in(27)
const wins_28: Int = wins_in(28)
const wins_29: Int = wins_in(29)
const wins_30: Int = wins_in(30)
const wins_31: Int = wins_in(31)
const wins_32: Int = wins_in(32)
const wins_33: Int = wins_in(33)
const wins_34: Int = wins_in(34)
const wins_35: Int = wins_in(35)
const wins_36: Int = wins_in(36)
const wins_37: Int = wins_in(37)
const wins_38: Int = wins_in(38)
const wins_39: Int = wins_in(39)
const wins_40: Int = wins_in(40)
const wins_41: Int = wins_in(41)
const wins_42: Int = wins_in(42)
const wins_43: Int = wins_in(43)
const wins_44: Int = wins_in(44)
const wins_45: Int = wins_in(45)
const wins_46: Int = wins_in(46)
const wins_47: Int = wins_in(47)
const wins_48: Int = wins_in(48)
const wins_49: Int = wins_in(49)
const wins_50: Int = wins_in(50)
const wins_51: Int = wins_in(51)
const wins_52: Int = wins_in(52)
const wins_53: Int = wins_in(53)
const wins_54: Int = wins_in(54)
const wins_55: Int = wins_in(55)
const wins_56: Int = wins_in(56)
const wins_57: Int = wins_in(57)
const wins_58: Int = wins_in(58)
const wins_59: Int = wins_in(59)
const wins_60: Int = wins_in(60)
const wins_61: Int = wins_in(61)
const wins_62: Int = wins_in(62)
const wins_63: Int = wins_in(63)
const wins_64: Int = wins_in(64)
const wins_65: Int = wins_in(65)
const wins_66: Int = wins_in(66)
const wins_67: Int = wins_in(67)
const wins_68: Int = wins_in(68)
const wins_69: Int = wins_in(69)

const wins_by_hand: List<Int> = [
  wins_0, wins_1, wins_2, wins_3, wins_4, wins_5, wins_6, wins_7, wins_8, wins_9,
  wins_10, wins_11, wins_12, wins_13, wins_14, wins_15, wins_16, wins_17, wins_18, wins_19,
  wins_20, wins_21, wins_22, wins_23, wins_24, wins_25, wins_26, wins_27, wins_28, wins_29,
  wins_30, wins_31, wins_32, wins_33, wins_34, wins_35, wins_36, wins_37, wins_38, wins_39,
  wins_40, wins_41, wins_42, wins_43, wins_44, wins_45, wins_46, wins_47, wins_48, wins_49,
  wins_50, wins_51, wins_52, wins_53, wins_54, wins_55, wins_56, wins_57, wins_58, wins_59,
  wins_60, wins_61, wins_62, wins_63, wins_64, wins_65, wins_66, wins_67, wins_68, wins_69,
]

const lost_count: Int = tries.size - wins_by_hand.sum()

claim lost_count == 0

// That would be true of no tries at all. A picture has 20 paces, and two slips and two nudges of
// each piece at three of them.
const tried_count: Int = tries.size
const piece_count: Int = pictures.sum(picture => picture.solution.size - picture.fixtures().size)

claim tried_count == 20 * pictures.size + 12 * piece_count
