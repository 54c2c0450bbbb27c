// The season's weddings, from the gentlest to the hardest. scout.stet found their deals.
import ./flight { Card, Flight }
import ./game { Board, Game }
import ./lawn { Lawn, Space }
import ./solver

pub table Wedding | names: Str | height: Int | marquee: Space | couple: Space | band: Space
    | cake: Space | hand: [Card] {
  ada    | "Ada & Tom"     | 8 | 5 | 9  | 2  | 7  | [2, 2, 3, 3, 5, 5, 6]
  priya  | "Priya & Sam"   | 8 | 3 | 2  | 6  | 9  | [2, 2, 3, 4, 4, 5, 6]
  mabel  | "Mabel & Otto"  | 9 | 5 | 2  | 9  | 6  | [2, 2, 3, 3, 4, 5, 6]
  rosa   | "Rosa & Kofi"   | 8 | 3 | 2  | 5  | 9  | [2, 3, 3, 4, 4, 6, 6]
  june   | "June & Arlo"   | 7 | 4 | 3  | 9  | 6  | [2, 2, 3, 4, 4, 6, 6]
  nell   | "Nell & Hugo"   | 7 | 4 | 9  | 2  | 6  | [2, 2, 3, 4, 5, 5, 6]
  mei    | "Mei & Felix"   | 8 | 3 | 2  | 10 | 8  | [1, 1, 4, 4, 5, 6, 6]
  iris   | "Iris & Omar"   | 6 | 3 | 2  | 4  | 6  | [1, 1, 4, 4, 5, 5, 6]
  bea    | "Bea & Louis"   | 7 | 3 | 2  | 10 | 4  | [1, 1, 4, 5, 5, 6, 6]
  zara   | "Zara & Finn"   | 9 | 3 | 7  | 2  | 4  | [2, 2, 3, 3, 4, 5, 5]
  dot    | "Dot & Stanley" | 7 | 3 | 2  | 6  | 10 | [2, 2, 3, 4, 4, 5, 5]
  lena   | "Lena & Ravi"   | 7 | 4 | 10 | 9  | 8  | [2, 2, 3, 3, 5, 6, 6]
  cleo   | "Cleo & Max"    | 8 | 3 | 2  | 10 | 9  | [1, 1, 3, 5, 5, 6, 6]
  hana   | "Hana & Joe"    | 8 | 3 | 9  | 5  | 10 | [1, 3, 3, 4, 4, 5, 5]
  pearl  | "Pearl & Idris" | 8 | 3 | 10 | 8  | 9  | [1, 1, 2, 5, 5, 6, 6]
  greta  | "Greta & Ben"   | 8 | 4 | 10 | 5  | 9  | [1, 3, 3, 4, 4, 5, 6]
  amara  | "Amara & Ned"   | 9 | 3 | 4  | 9  | 8  | [1, 2, 2, 3, 3, 4, 4]
  tilly  | "Tilly & Jun"   | 7 | 3 | 8  | 10 | 4  | [1, 2, 2, 3, 3, 5, 5]
  olive  | "Olive & Mateo" | 6 | 3 | 10 | 2  | 5  | [2, 2, 3, 3, 4, 6, 6]
  wren   | "Wren & Isaac"  | 9 | 3 | 9  | 8  | 7  | [1, 2, 2, 3, 3, 5, 6]
  sofia  | "Sofia & Alf"   | 5 | 4 | 10 | 3  | 6  | [2, 2, 4, 4, 5, 6, 6]
  edie   | "Edie & Noor"   | 9 | 3 | 10 | 8  | 7  | [1, 1, 2, 2, 3, 3, 5]
  fern   | "Fern & Basil"  | 5 | 4 | 10 | 3  | 7  | [2, 2, 3, 4, 5, 6, 6]
  yuki   | "Yuki & Ross"   | 6 | 3 | 4  | 5  | 9  | [1, 3, 3, 4, 5, 5, 6]
  maud   | "Maud & Emeka"  | 5 | 4 | 10 | 3  | 9  | [1, 2, 2, 4, 5, 5, 6]
  ines   | "Ines & Percy"  | 6 | 4 | 2  | 5  | 9  | [1, 3, 3, 4, 5, 6, 6]
  lottie | "Lottie & Dev"  | 6 | 3 | 2  | 7  | 10 | [2, 3, 3, 4, 5, 6, 6]
  opal   | "Opal & Sven"   | 6 | 3 | 2  | 4  | 8  | [1, 1, 3, 3, 5, 6, 6]
  nina   | "Nina & Gus"    | 7 | 4 | 10 | 2  | 7  | [1, 1, 2, 2, 3, 6, 6]
  flora  | "Flora & Kit"   | 5 | 4 | 3  | 9  | 5  | [1, 3, 3, 4, 4, 6, 6]
}

pub fn Wedding.number(self) -> Int { Int(self) + 1 }

pub fn numbered(number: Int) -> Wedding? { Wedding.all.first_where(it => it.number() == number) }

pub fn Wedding.difficulty(self) -> Str {
  match @number() {
    1..=6 => "gentle"
    7..=18 => "tricky"
    else => "fiendish"
  }
}

pub fn Wedding.deal(self) -> Game {
  claim solver.is_winnable(result)
  claim result.board.spent.is_empty() and result.board.held.is_empty()

  party = Lawn { marquee: @marquee, couple: @couple, band: @band, cake: @cake }
  dealt = Game { board: Board(Flight { space: 1, height: @height }, party), hand: @hand }
  if not solver.can_land(dealt) { panic("every deal has to allow a safe landing") }
  dealt
}
