// The puzzles. Each has a poster to match, and a solution that takes as few moves as there can be.
import ./block { Face }
import ./ladder { Move }
import ./poster { Poster }
import ./ribbon { Ribbon }

pub table Puzzle   | title: Str          | par: Int {
  half_and_half    | "Half and Half"     | 2
  role_reversal    | "Role Reversal"     | 3
  now_you_see_it   | "Now You See It"    | 3
  borrowed_belt    | "The Borrowed Belt" | 3
  low_tide         | "Low Tide"          | 4
  sea_witch        | "The Sea Witch"     | 5
  under_wraps      | "Under Wraps"       | 6
  barbers_pole     | "The Barber's Pole" | 7
  three_card_trick | "Three-Card Trick"  | 8
  concertina       | "The Concertina"    | 9
  tall_story       | "A Tall Story"      | 11
  grand_finale     | "The Grand Finale"  | 13
}

// The first comes round again after the last.
pub fn Puzzle.next(self) -> Puzzle { Puzzle.all[(Int(self) + 1) % Puzzle.all.size] }

pub fn Puzzle.stars(self, moves: Int) -> Int {
  if moves <= @par { 3 } else if moves <= @par + 2 { 2 } else { 1 }
}

pub fn Puzzle.poster(self) -> Poster {
  match self {
    :half_and_half => Poster {
      outfits: [:sorceress, :sorceress, :sorceress, :ringmaster, :ringmaster, :ringmaster],
    }
    :role_reversal => Poster {
      outfits: [:ringmaster, :ringmaster, :sorceress, :sorceress, :sorceress, :sorceress],
    }
    :now_you_see_it => Poster {
      outfits: [:harlequin, :harlequin, :harlequin, :harlequin, :harlequin, :harlequin],
      gold: :back(3, :middle),
    }
    :borrowed_belt => Poster {
      outfits: [:ringmaster, :ringmaster, :sorceress, :ringmaster, :ringmaster, :ringmaster],
    }
    :low_tide => Poster {
      outfits: [:mermaid, :mermaid, :mermaid, :mermaid, :mermaid],
      mint: :front(5, :left),
    }
    :sea_witch => Poster {
      outfits: [:sorceress, :sorceress, :mermaid, :mermaid, :mermaid, :mermaid],
    }
    :under_wraps => Poster {
      outfits: [:harlequin, :harlequin, :harlequin, :harlequin, :ringmaster, :ringmaster],
      gold: :shut(4),
    }
    :barbers_pole => Poster {
      outfits: [:ringmaster, :harlequin, :ringmaster, :harlequin, :ringmaster],
    }
    :three_card_trick => Poster {
      outfits: [:ringmaster, :ringmaster, :ringmaster, :ringmaster, :mermaid, :mermaid, :mermaid],
      gold: :front(2, :middle),
      rose: :back(6, :left),
      mint: :shut(4),
    }
    :concertina => Poster {
      outfits: [:harlequin, :harlequin, :mermaid, :mermaid, :mermaid, :harlequin, :harlequin],
      rose: :shut(2),
    }
    :tall_story => Poster {
      outfits: [
        :sorceress, :sorceress, :ringmaster, :sorceress, :sorceress, :sorceress, :sorceress,
        :ringmaster, :ringmaster,
      ],
      gold: :back(9, :middle),
    }
    :grand_finale => Poster {
      outfits: [
        :harlequin, :harlequin, :mermaid, :mermaid, :mermaid, :harlequin, :mermaid, :mermaid,
      ],
      gold: :front(1, :left),
      rose: :shut(6),
      mint: :back(8, :right),
    }
  }
}

const tip = Move.topple(0)

// Each move is for a ladder that has stopped. Positions and hinges count from 0, so `:pinch(3)` is
// a peg on block 4.
pub fn Puzzle.solution(self) -> List<Move> {
  match self {
    :half_and_half => [:pinch(3), tip]
    :role_reversal => [tip, :pinch(2), tip]
    :now_you_see_it => [
      :choose(:harlequin),
      :tuck(:gold, Ribbon { hinge: 2, strand: :middle }),
      tip,
    ]
    :borrowed_belt => [:pinch(3), tip, tip]
    :low_tide => [
      :remove_block,
      :choose(:mermaid),
      tip,
      :tuck(:mint, Ribbon { hinge: 3, strand: :left }),
    ]
    :sea_witch => [tip, :choose(:mermaid), tip, :pinch(2), tip]
    :under_wraps => [
      :choose(:harlequin),
      tip,
      :tuck(:gold, Ribbon { hinge: 3, strand: :middle }),
      tip,
      :pinch(4),
      tip,
    ]
    :barbers_pole => [:remove_block, :choose(:harlequin), :pinch(4), tip, tip, tip, tip]
    :three_card_trick => [
      :add_block,
      :choose(:mermaid),
      :tuck(:gold, Ribbon { hinge: 0, strand: :middle }),
      :tuck(:rose, Ribbon { hinge: 4, strand: :left }),
      tip,
      :tuck(:mint, Ribbon { hinge: 3, strand: :middle }),
      :pinch(4),
      tip,
    ]
    :concertina => [
      :add_block,
      :choose(:harlequin),
      tip,
      :choose(:mermaid),
      :tuck(:rose, Ribbon { hinge: 1, strand: :middle }),
      :pinch(5),
      tip,
      :pinch(2),
      tip,
    ]
    :tall_story => [
      :add_block,
      :add_block,
      :add_block,
      tip,
      :tuck(:gold, Ribbon { hinge: 7, strand: :middle }),
      tip,
      :pinch(7),
      tip,
      :pinch(3),
      tip,
      tip,
    ]
    :grand_finale => [
      :add_block,
      :add_block,
      :tuck(:gold, Ribbon { hinge: 0, strand: :left }),
      :tuck(:mint, Ribbon { hinge: 6, strand: :right }),
      :choose(:mermaid),
      tip,
      :choose(:harlequin),
      :tuck(:rose, Ribbon { hinge: 5, strand: :middle }),
      :pinch(6),
      tip,
      tip,
      :pinch(2),
      tip,
    ]
  }
}

// The face that a block ends up showing, which decides the prop that the poster draws on it.
pub fn Puzzle.face_in_solution(self, at: Int) -> Face {
  top: Face = if @solution().count(move => move == tip) % 2 == 0 { :first } else { :second }
  outfits = @poster().outfits
  if outfits[at] == outfits[0] { top } else { top.other() }
}
