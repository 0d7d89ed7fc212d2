// Draws the street.
import ./street { Shop, Street }
import ./timeline { Timeline }

const shops_per_row = 3
const inner_width = 22

fn centered(text: Str, fill: Str) -> Text {
  spare = inner_width - text.size
  "{fill.repeat(spare / 2)}{text}{fill.repeat(spare - spare / 2)}"
}

// A shop's lines: its trade, its sign, a mark under each letter that the last turn changed, and its
// rumors in the window.
fn shop_front(shop: Shop, history: Timeline) -> [Text; 4] {
  sign = shop.sign(history)
  previous = shop.sign(history.before_last_turn())
  marks = List.filled_by(sign.size, at => if sign[at] == previous[at] { "-" } else { "^" }).join("")
  window = if shop.rumors.is_empty() { "" } else { " {shop.rumors.join("  ").lower_ascii()} " }
  [
    ".{centered(" {shop.trade} ", "=")}.",
    "|{centered(sign.utf8_lossy(), " ")}|",
    "|{centered(marks, "-")}|",
    "|{centered(window, "_")}|",
  ]
}

pub fn street_picture(street: Street, history: Timeline) -> Text {
  var rows = List<Text>()
  for shops in street.shops.chunks(shops_per_row) {
    fronts = shops.map(shop => shop_front(shop, history))
    lines = List.filled_by(fronts[0].size, line => fronts.map(front => front[line]).join("  "))
    rows.push(lines.join("\n"))
  }

  rows.join("\n\n")
}
