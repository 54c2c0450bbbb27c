// Each season's weddings, from the gentlest to the hardest, as survey.stet measures them.
import rules/balloon { Balloon, Card }
import rules/game { Board, Game, Season }
import rules/lawn { Lawn, Space }
import rules/solver

pub const lowest_start = 5

pub table Wedding | names: Str | height: Int | marquee: Space | couple: Space | band: Space
    | cake: Space | hand: [Card] {
  ada    | "Ada & Tom"     | 8 | 3 | 5  | 2  | 9  | [2, 2, 3, 4, 5, 6, 6]
  priya  | "Priya & Sam"   | 9 | 5 | 9  | 2  | 6  | [2, 2, 3, 3, 4, 5, 6]
  mabel  | "Mabel & Otto"  | 8 | 3 | 2  | 10 | 8  | [1, 1, 4, 4, 5, 6, 6]
  rosa   | "Rosa & Kofi"   | 6 | 3 | 2  | 4  | 6  | [1, 1, 4, 4, 5, 5, 6]
  june   | "June & Arlo"   | 7 | 3 | 2  | 10 | 4  | [1, 1, 4, 5, 5, 6, 6]
  nell   | "Nell & Hugo"   | 7 | 3 | 2  | 8  | 9  | [2, 2, 4, 5, 5, 6, 6]
  mei    | "Mei & Felix"   | 9 | 3 | 7  | 2  | 4  | [2, 2, 3, 3, 4, 5, 5]
  iris   | "Iris & Omar"   | 7 | 3 | 2  | 6  | 10 | [2, 2, 3, 4, 4, 5, 5]
  bea    | "Bea & Louis"   | 7 | 4 | 10 | 9  | 8  | [2, 2, 3, 3, 5, 6, 6]
  zara   | "Zara & Finn"   | 8 | 3 | 9  | 2  | 6  | [2, 2, 4, 4, 5, 6, 6]
  dot    | "Dot & Stanley" | 8 | 3 | 9  | 5  | 10 | [1, 3, 3, 4, 4, 5, 5]
  lena   | "Lena & Ravi"   | 8 | 3 | 2  | 10 | 9  | [1, 1, 3, 5, 5, 6, 6]
  cleo   | "Cleo & Max"    | 7 | 3 | 4  | 2  | 5  | [1, 1, 4, 4, 5, 5, 6]
  hana   | "Hana & Joe"    | 7 | 3 | 4  | 8  | 10 | [2, 2, 4, 5, 5, 6, 6]
  pearl  | "Pearl & Idris" | 8 | 4 | 10 | 5  | 9  | [1, 3, 3, 4, 4, 5, 6]
  greta  | "Greta & Ben"   | 9 | 3 | 9  | 10 | 8  | [2, 2, 3, 3, 4, 6, 6]
  amara  | "Amara & Ned"   | 9 | 3 | 7  | 10 | 8  | [2, 2, 3, 3, 5, 5, 6]
  tilly  | "Tilly & Jun"   | 8 | 4 | 2  | 10 | 7  | [2, 2, 3, 5, 5, 6, 6]
  olive  | "Olive & Mateo" | 9 | 3 | 9  | 8  | 7  | [1, 2, 2, 3, 3, 5, 6]
  wren   | "Wren & Isaac"  | 5 | 4 | 3  | 10 | 6  | [2, 2, 4, 4, 5, 5, 6]
  sofia  | "Sofia & Alf"   | 7 | 3 | 2  | 10 | 5  | [2, 3, 3, 4, 4, 5, 5]
  edie   | "Edie & Noor"   | 9 | 3 | 10 | 6  | 9  | [2, 2, 3, 4, 5, 6, 6]
  fern   | "Fern & Basil"  | 9 | 3 | 9  | 4  | 8  | [1, 2, 2, 3, 3, 4, 5]
  yuki   | "Yuki & Ross"   | 6 | 3 | 4  | 5  | 9  | [1, 3, 3, 4, 5, 5, 6]
  maud   | "Maud & Emeka"  | 7 | 5 | 10 | 2  | 6  | [2, 2, 3, 4, 4, 5, 6]
  ines   | "Ines & Percy"  | 7 | 3 | 2  | 10 | 7  | [2, 3, 3, 5, 5, 6, 6]
  lottie | "Lottie & Dev"  | 6 | 4 | 2  | 5  | 9  | [1, 3, 3, 4, 5, 6, 6]
  opal   | "Opal & Sven"   | 6 | 3 | 2  | 4  | 8  | [1, 1, 3, 3, 5, 6, 6]
  nina   | "Nina & Gus"    | 5 | 4 | 10 | 3  | 7  | [1, 1, 2, 2, 5, 6, 6]
  flora  | "Flora & Kit"   | 5 | 4 | 3  | 9  | 5  | [1, 3, 3, 4, 4, 6, 6]

  // The second season. scout.stet says where each season's deals came from.
  vera   | "Vera & Sol"    | 5 | 5 | 3  | 7  | 9  | [2, 2, 4, 4, 5, 6, 6]
  asha   | "Asha & Will"   | 7 | 5 | 8  | 9  | 3  | [2, 2, 3, 5, 5, 6, 6]
  poppy  | "Poppy & Ivan"  | 6 | 3 | 7  | 2  | 6  | [1, 1, 4, 5, 5, 6, 6]
  keiko  | "Keiko & Bram"  | 7 | 7 | 2  | 5  | 9  | [2, 3, 3, 4, 5, 6, 6]
  hazel  | "Hazel & Tariq" | 8 | 7 | 6  | 3  | 8  | [1, 3, 3, 4, 5, 6, 6]
  luz    | "Luz & Ernie"   | 8 | 3 | 2  | 8  | 7  | [1, 1, 4, 4, 5, 6, 6]
  esme   | "Esme & Kwame"  | 8 | 5 | 2  | 6  | 7  | [1, 3, 4, 4, 5, 5, 6]
  ruth   | "Ruth & Anya"   | 6 | 4 | 3  | 2  | 10 | [1, 1, 2, 5, 5, 6, 6]
  daisy  | "Daisy & Wei"   | 9 | 5 | 8  | 2  | 9  | [1, 3, 3, 4, 5, 5, 6]
  leila  | "Leila & Cal"   | 8 | 4 | 9  | 2  | 8  | [2, 2, 3, 4, 5, 6, 6]
  bruno  | "Bruno & Ted"   | 6 | 5 | 9  | 3  | 8  | [2, 2, 4, 5, 5, 6, 6]
  freya  | "Freya & Raj"   | 9 | 7 | 4  | 6  | 10 | [2, 2, 3, 3, 4, 4, 5]
  winnie | "Winnie & Eli"  | 9 | 6 | 7  | 3  | 8  | [2, 3, 3, 4, 4, 5, 6]
  suki   | "Suki & Lars"   | 7 | 4 | 3  | 9  | 10 | [1, 1, 3, 5, 5, 6, 6]
  thea   | "Thea & Obi"    | 7 | 5 | 6  | 2  | 8  | [2, 2, 4, 4, 5, 5, 6]
  carmen | "Carmen & Lou"  | 7 | 3 | 2  | 10 | 9  | [1, 1, 3, 3, 5, 5, 6]
  ivy    | "Ivy & Hassan"  | 6 | 6 | 3  | 8  | 10 | [2, 2, 3, 3, 5, 5, 6]
  marta  | "Marta & Rex"   | 8 | 6 | 3  | 5  | 7  | [2, 3, 3, 4, 5, 5, 6]
  nia    | "Nia & Walter"  | 7 | 6 | 5  | 3  | 9  | [2, 2, 3, 3, 4, 5, 6]
  zelda  | "Zelda & Theo"  | 6 | 7 | 8  | 3  | 10 | [2, 2, 3, 4, 4, 5, 6]
}

pub fn Wedding.number(self) -> Int { Int(self) + 1 }

pub fn numbered(number: Int) -> Wedding? { Wedding.all.first_where(it => it.number() == number) }

pub fn Wedding.season(self) -> Season {
  if @number() <= 30 { :first } else { :second }
}

pub fn weddings_of(season: Season) -> List<Wedding> {
  Wedding.all.filter(it => it.season() == season)
}

pub fn Wedding.difficulty(self) -> Str {
  match @number() {
    1..=5 => "gentle"
    6..=15 | 31..=33 => "tricky"
    else => "fiendish"
  }
}

// Whether this is the position in the wedding's row of the table, but at the given height, with
// nothing yet played.
pub spec fn Wedding.opens_with(self, position: Game, height: Int) -> Bool {
  (board, lawn) = (position.board, position.board.lawn)
  position.hand == @hand
    and board.season == @season()
    and (board.balloon.space, board.balloon.height) == (1, height)
    and (board.balloon.heat_next_turn, board.balloon.heat_in_two_turns) == (0, 0)
    and (lawn.marquee, lawn.couple, lawn.band, lawn.cake) == (@marquee, @couple, @band, @cake)
    and board.spent.is_empty()
}

pub fn Wedding.deal(self) -> Game {
  claim solver.is_winnable(result)
  claim @opens_with(result, @height) and result.hand.size == game.hand_size

  @deal_from(@height) else panic("every deal has to allow a safe landing")
}

// Every deal has to allow a safe landing, and from many of the lower heights there's none.
pub fn Wedding.deal_from(self, height: Int) -> Game? {
  claim (result is not none) == @can_start_from(height)
  claim if result is some(dealt) {
    solver.is_winnable(dealt) and @opens_with(dealt, height) and dealt.hand.size == game.hand_size
  }

  if not (lowest_start <= height <= @height) { return none }
  lawn = Lawn { marquee: @marquee, couple: @couple, band: @band, cake: @cake }
  dealt = Game { board: Board(@season(), Balloon { space: 1, height }, lawn), hand: @hand }
  if solver.can_land(dealt) { dealt } else { none }
}

pub spec fn Wedding.can_start_from(self, height: Int) -> Bool {
  5 <= height <= @height and any position: Game {
    @opens_with(position, height) and solver.is_winnable(position)
  }
}
