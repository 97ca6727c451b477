import ../rules/hex { at }
import ../rules/samples { ring_with }
import ../rules/start { standard }

test "a piece replaces what was there, and Clear keeps the odds" {
  var arranged = Arrangement.of(standard[1])
  arranged.apply(:put(at("c3"), :body(2)))
  arranged.apply(:put(at("a3"), :guard))
  arranged.apply(:put(at("i3"), :empty))
  expect arranged == Arrangement { pieces: ring_with("c3=2 a3=G"), odds: standard[1].odds }

  odds = Odds { incense: 3, opener: :monkey_once }
  arranged.apply(:give(odds))
  arranged.apply(:clear)
  expect arranged.pieces.all(piece => piece is :empty) and arranged.odds == odds
  expect arranged.start() is none
}
