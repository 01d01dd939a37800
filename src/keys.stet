// Which key makes each move.
import extra/tui { Key }
import ./scene { Move }

pub table key_for(move: Move) -> Key {
  :walk_left           => :left
  :walk_right          => :right
  :climb_up            => :up
  :climb_down          => :down
  :swing_anticlockwise => :char('z')
  :swing_clockwise     => :char('x')
  :level_ladder        => :char('f')
  :slide_up            => :char('w')
  :slide_left          => :char('a')
  :slide_down          => :char('s')
  :slide_right         => :char('d')
  :set_down_or_pick_up => :char(' ')
  :drop_bag            => :char('b')
  :gather_bag          => :char('g')
}

pub fn key_name(move: Move) -> Text {
  match key_for(move) {
    :left => "←"
    :right => "→"
    :up => "↑"
    :down => "↓"
    :char(' ') => "Space"
    :char(letter) => "{letter.upper_ascii()}"
    else => panic("no move has any other key")
  }
}

// Names the keys for the first few runs of these moves.
pub fn describe(moves: [Move]) -> Text {
  runs = moves.chunks_by(move => move).list()
  runs.first_items(3)
    .map(run => if run.size == 1 {
      key_name(run[0])
    } else {
      "{key_name(run[0])} {run.size} times"
    })
    .join(", then ")
}

expect describe([:walk_left, :walk_left, :set_down_or_pick_up, :drop_bag, :climb_up])
  == "← 2 times, then Space, then B"

test "each key does what the help and README.md say" {
  expect describe([:walk_left, :walk_right]) == "←, then →"
  expect describe([:climb_up, :climb_down]) == "↑, then ↓"
  expect describe([:swing_anticlockwise, :swing_clockwise, :level_ladder]) == "Z, then X, then F"
  expect describe([:slide_up, :slide_down]) == "W, then S"
  expect describe([:slide_left, :slide_right]) == "A, then D"
  expect describe([:set_down_or_pick_up, :drop_bag, :gather_bag]) == "Space, then B, then G"
}

test "each move has a key of its own" {
  expect Set.of(Move.all.map(move => key_name(move))).size == Move.all.size
}
