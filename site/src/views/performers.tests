// Dancers who know nothing but their printed cards. This uses none of the page's rules, nor the
// helpers that are built on them, so that it doesn't share their mistakes.
import test_tabs { BrowserTab, css }

pub data Performer { costume: Text, x: Int, y: Int, signs: List<Char> }

pub fn read_cards(tab: BrowserTab) -> List<Performer> {
  (titles, starts, boxes) =
    (tab.texts(css("article h2")), tab.texts(css(".start b")), tab.texts(css("article li")))
  beats = boxes.size / titles.size
  List.filled_by(titles.size, i => {
    var signs = List<Char>()
    for sign in boxes[i * beats..(i + 1) * beats].join("").chars { signs.push(sign) }
    Performer {
      costume: titles[i].cut_last(' ').1 else "",
      x: 21 - (starts[i][1..].to_int() else panic("that isn't a rank")),
      y: Int(starts[i][0] - 'A'),
      signs,
    }
  })
}

pub fn after_count(performer: Performer, count: Int) -> Performer {
  (dx, dy) = match performer.signs[count] {
    '▲' | '↑' => (1, 0)
    '↓' => (-1, 0)
    '←' => (0, -1)
    '→' => (0, 1)
    '○' | '·' => (0, 0)
    else => panic("that sign isn't in the legend")
  }

  Performer { ..performer, x: performer.x + dx, y: performer.y + dy }
}
