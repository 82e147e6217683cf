// Helpers that the tests share.
import ./order { Cloth, Order, Pattern, Piece, Turn }

// A piece from its rows, which are written with a / between them.
pub fn piece(name: Str, rows: Str, turns: [Turn] = [0], pair: Bool = false) -> Piece {
  Piece { name, rows: rows.split('/').map(row => copy row), turns: copy turns, pair }
}

// An order for garments of one size.
pub fn order_of(width: Int, pieces: [Piece], count: Int = 1) -> Frozen<Order> {
  Frozen.of(Order(Cloth { width }, [Pattern { name: "S", count, pieces: copy pieces }]))
}
