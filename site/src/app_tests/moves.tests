// One of each kind of change to the tray, for tests that try them in any order.
import random
import test_tabs { BrowserTab, css }
import ./examples { square }
import ./tabs { drag_along, tap_at }

pub type Move = corner | stroke | shape | speck | close | escape | borrow | take_out | stone | style

pub fn make(tab: BrowserTab, move: Move, turn: Int) {
  (x, y) = square[turn % 4]
  match move {
    :corner => tap_at(tab, [(x + turn, y)])
    :stroke => drag_along(tab, [(x, y + turn), (x + 150, y + 150)])
    :shape => drag_along(tab, [(x, y), (x + 250, y + turn), (x, y + 250), (x, y)])
    :speck => drag_along(tab, [(x, y), (x + 30, y), (x, y + 30), (x, y)])
    :close => if tab.count(css("button:enabled", text: "Close shape")) == 1 {
      tab.click("Close shape")
    }
    :escape => tab.press("escape")
    :borrow => tab.click(["Star", "Initial"][turn % 2])
    :take_out => tab.click("Open gem 1, ruby")
    :stone => tab.click(["Topaz", "Emerald"][turn % 2])
    :style => tab.click(["Step", "Scissor"][turn % 2])
  }
}

// A sketch is begun, and then each kind of move is made once.
pub fn every_move(seed: Int) -> List<Move> {
  var moves: List<Move> = Move.all
  var rng = random.new(seed)
  rng.shuffle(edit moves)
  [Move.corner, :stroke] + moves
}
