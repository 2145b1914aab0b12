// The keyboard's shortcuts. One list feeds both the keys and the help.
import widgets/shortcuts { Command }
import ./lens
import ./opening
import ./review
import ./revise

pub type Order =
  | next_entry
  | previous_entry
  | tick
  | ask
  | trial
  | forward
  | back
  | zoom_in
  | zoom_out
  | whole_book
  | open
  | help

pub const all: List<Command<Order>> = [
  Command { id: :next_entry, label: "Next paragraph in the list", keys: "j" },
  Command { id: :previous_entry, label: "Previous paragraph", keys: "k" },
  Command { id: :tick, label: "Tick it off, to let it stand", keys: "x" },
  Command { id: :ask, label: "Ask for it", keys: "a" },
  Command { id: :trial, label: "Try resetting it", keys: "r" },
  Command { id: :forward, label: "Forward", keys: "right" },
  Command { id: :back, label: "Back", keys: "left" },
  Command { id: :zoom_in, label: "Zoom in", keys: "plus" },
  Command { id: :zoom_out, label: "Zoom out", keys: "-" },
  Command { id: :whole_book, label: "The whole book", keys: "0" },
  Command { id: :open, label: "Open a book", keys: "o" },
  Command { id: :help, label: "This help", keys: "?" },
]

// On many keyboards, + is Shift and =. These work too, but needn't be in the help.
const with_aliases = all + [
  Command { id: Order.zoom_in, label: "Zoom in", keys: "shift+plus" },
  Command { id: Order.zoom_in, label: "Zoom in", keys: "=" },
]

pub var shows_help = false

var listener = shortcuts.Listener()

pub fn press(key: KeyEvent) {
  if @listener.press(key, with_aliases) is some(order) { obey(order) }
}

pub fn obey(order: Order) {
  match order {
    :next_entry => review.select_neighbor(1, it => revise.is_listed(it))
    :previous_entry => review.select_neighbor(-1, it => revise.is_listed(it))
    :tick => if review.selected is some(paragraph) { review.toggle_tick(paragraph) }
    :ask => if review.selected is some(paragraph) { review.toggle_request(paragraph) }
    :trial => if review.selected is some(paragraph) and review.can_try(paragraph) {
      review.begin_trial(paragraph)
    }
    :forward => if lens.can_step(1) { lens.step(1) }
    :back => if lens.can_step(-1) { lens.step(-1) }
    :zoom_in => lens.zoom(2.0)
    :zoom_out => lens.zoom(0.5)
    :whole_book => lens.set_level(:book)
    :open => opening.ask(:book)
    :help => @shows_help = true
  }
}

pub fn close_help() { @shows_help = false }
