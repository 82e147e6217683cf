import ./samples { order_of, piece, plain_cloth }

fn picture(hand: Hand, turn: Turn) -> Text {
  cuts = order_of(plain_cloth(9), [piece("front", "###/#..", pair: hand is not :single)]).cuts
  cut = cuts.first_where(each => each.label.hand == hand) else panic("no such hand")
  spot = Spot { x: 5, y: 2, turn }
  rows = List.filled_by(width_of(cut.drawing, turn), row => {
    List
      .filled_by(length_of(cut.drawing, turn), column => {
        if covers(cut, spot, Cell { x: 5 + column, y: 2 + row }) { "#" } else { "." }
      })
      .join("")
  })

  rows.join("/")
}

test picture {
  :single, 0  => "###/#.."
  :left, 0    => "###/#.."
  :left, 90   => "##/.#/.#"
  :left, 180  => "..#/###"
  :left, 270  => "#./#./##"
  :right, 0   => "#../###"
  :right, 90  => "##/#./#."
  :right, 180 => "###/..#"
  :right, 270 => ".#/.#/##"
}
