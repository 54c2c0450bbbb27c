// The season's weddings, from the gentlest to the hardest. scout.stet found their deals.
import ./flight { Card, Flight }
import ./game { Board, Game }
import ./lawn { Lawn, Space }
import ./solver

pub table Wedding | names: Str | height: Int | marquee: Space | couple: Space | band: Space
    | cake: Space | hand: [Card] {
  ada    | "Ada & Tom"     | 7 | 3 | 2  | 9  | 5  | [2, 2, 3, 4, 5, 6, 6]
  priya  | "Priya & Sam"   | 6 | 4 | 5  | 7  | 9  | [2, 3, 3, 4, 5, 5, 6]
  mabel  | "Mabel & Otto"  | 6 | 3 | 8  | 6  | 9  | [2, 3, 3, 4, 5, 6, 6]
  rosa   | "Rosa & Kofi"   | 6 | 3 | 7  | 2  | 6  | [2, 2, 4, 4, 5, 5, 6]
  june   | "June & Arlo"   | 7 | 4 | 6  | 9  | 8  | [2, 2, 3, 4, 4, 6, 6]
  nell   | "Nell & Hugo"   | 7 | 5 | 8  | 6  | 9  | [2, 2, 3, 4, 5, 5, 6]
  mei    | "Mei & Felix"   | 6 | 3 | 4  | 2  | 10 | [2, 2, 3, 3, 4, 6, 6]
  iris   | "Iris & Omar"   | 7 | 4 | 5  | 9  | 7  | [2, 2, 3, 3, 4, 5, 6]
  bea    | "Bea & Louis"   | 7 | 3 | 2  | 4  | 7  | [2, 2, 3, 3, 4, 4, 6]
  zara   | "Zara & Finn"   | 6 | 3 | 8  | 9  | 7  | [1, 2, 2, 3, 4, 6, 6]
  dot    | "Dot & Stanley" | 8 | 4 | 2  | 8  | 6  | [2, 2, 3, 3, 5, 6, 6]
  lena   | "Lena & Ravi"   | 8 | 3 | 4  | 7  | 9  | [2, 2, 3, 4, 4, 5, 5]
  cleo   | "Cleo & Max"    | 6 | 4 | 6  | 7  | 5  | [2, 2, 3, 4, 4, 5, 6]
  hana   | "Hana & Joe"    | 5 | 4 | 10 | 3  | 9  | [1, 1, 3, 5, 5, 6, 6]
  pearl  | "Pearl & Idris" | 9 | 5 | 9  | 10 | 7  | [2, 2, 3, 3, 4, 5, 5]
  greta  | "Greta & Ben"   | 7 | 3 | 10 | 2  | 9  | [1, 1, 3, 4, 5, 5, 6]
  amara  | "Amara & Ned"   | 6 | 3 | 4  | 2  | 8  | [1, 1, 3, 3, 4, 4, 6]
  tilly  | "Tilly & Jun"   | 8 | 3 | 2  | 7  | 4  | [2, 2, 3, 3, 4, 4, 5]
  olive  | "Olive & Mateo" | 7 | 3 | 6  | 4  | 7  | [1, 1, 2, 2, 3, 5, 6]
  wren   | "Wren & Isaac"  | 6 | 3 | 5  | 4  | 9  | [1, 2, 3, 3, 4, 5, 6]
  sofia  | "Sofia & Alf"   | 7 | 4 | 2  | 6  | 5  | [1, 2, 2, 3, 4, 5, 6]
  edie   | "Edie & Noor"   | 9 | 3 | 2  | 5  | 7  | [1, 2, 2, 3, 3, 4, 6]
  fern   | "Fern & Basil"  | 6 | 3 | 2  | 5  | 4  | [1, 2, 3, 4, 4, 5, 6]
  yuki   | "Yuki & Ross"   | 7 | 4 | 2  | 5  | 9  | [1, 1, 3, 4, 4, 5, 6]
  maud   | "Maud & Emeka"  | 6 | 3 | 10 | 5  | 7  | [1, 2, 3, 3, 5, 5, 6]
  ines   | "Ines & Percy"  | 6 | 3 | 5  | 4  | 10 | [1, 2, 3, 3, 4, 6, 6]
  lottie | "Lottie & Dev"  | 7 | 3 | 8  | 4  | 6  | [1, 2, 2, 3, 4, 4, 6]
  opal   | "Opal & Sven"   | 6 | 4 | 5  | 10 | 7  | [2, 2, 3, 5, 5, 6, 6]
  nina   | "Nina & Gus"    | 6 | 4 | 3  | 9  | 10 | [1, 1, 3, 3, 4, 5, 6]
  flora  | "Flora & Kit"   | 7 | 3 | 2  | 6  | 5  | [1, 2, 2, 4, 4, 5, 6]
}

pub fn Wedding.number(self) -> Int { Int(self) + 1 }

pub fn numbered(number: Int) -> Wedding? { Wedding.all.first_where(it => it.number() == number) }

pub fn Wedding.difficulty(self) -> Str {
  match @number() {
    1..=6 => "gentle"
    7..=18 => "tricky"
    else => "fiendish"
  }
}

pub fn Wedding.deal(self) -> Game {
  claim solver.is_winnable(result)
  claim result.board.spent.is_empty() and result.board.held.is_empty()

  party = Lawn { marquee: @marquee, couple: @couple, band: @band, cake: @cake }
  dealt = Game { board: Board(Flight { space: 1, height: @height }, party), hand: @hand }
  if not solver.can_land(dealt) { panic("every deal has to allow a safe landing") }
  dealt
}
