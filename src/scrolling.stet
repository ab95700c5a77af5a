// Decides when the bench moves. Paging and the wheel scroll a column, and an answer or a resize
// goes to the marked row. Otherwise a column stays where it's scrolled to, whatever changes its
// height.
import bytes { encode_to, try_decode }
import extra/term_ui as ui

// The bench is out of sight while the terminal is too small.
pub type Sight = in_sight(terminal_lines: Size, is_paging: Bool) | out_of_sight

pub data Column { name: Str, line_count: Int, width: Size, height: Size, marked_line: Int? }

// Scrolls all of the named lists at Page Up or Page Down, and returns whether it did. Each list
// would take those keys for itself, and leave none for the others.
//
// This is the only handler for them, and the columns hear of it through `Sight`. With a handler in
// each column as well, a long game took about a third more time.
pub fn page(names: [Str], is_allowed: Bool) -> Bool {
  var is_paging = false
  ui.intercept_keys(event => {
    direction = match event {
      :key(:page_up, :plain) if is_allowed => -1
      :key(:page_down, :plain) if is_allowed => 1
      else => return false
    }

    for name in names {
      (first, end) = ui.visible_items(name)
      ui.scroll_by(name, direction * (end - first))
    }

    is_paging = true
    true
  })

  is_paging
}

// Call this after drawing the column's list.
pub fn keep_place(column: Column, answer_count: Size, sight: Sight) {
  ui.with_state("scroll", column.name, Scroll {}, read_scroll, write_scroll, (edit scroll) => {
    scroll.observe(column)
    is_new_occasion = scroll.note_occasion(column, answer_count, sight)
    if is_new_occasion and column.marked_line is not none {
      (scroll.chosen_top, scroll.shows_mark) = (none, true)
    }

    if is_new_occasion or column.height != scroll.height { scroll.place(column) }

    // Paging chooses what's in sight, even if the column can't move any further.
    if sight is :in_sight(_, true) { scroll.chosen_top = scroll.top }
  })
}

// A change in any of these goes to the marked row. The column's own height isn't one of them, since
// picking a word or switching desks changes that too.
data Occasion { answer_count: Size, width: Size, terminal_lines: Size }

type Scroll {
  // The line that belongs at the top, or none if that's the marked row's.
  chosen_top: Int? = none,
  // The line that's there. It differs if that one would leave room unused, or hide the marked row.
  top: Int = 0,
  height: Size = 0,
  // The lines that were last in sight, and whether the marked row has to stay among them.
  seen: (Size, Size) = (0, 0),
  shows_mark: Bool = false,
  // This is none until the column has been drawn.
  occasion: Occasion? = none,
}

// Returns whether there has been an answer or a resize since the last pass.
fn Scroll.note_occasion(edit self, column: Column, answer_count: Size, sight: Sight) -> Bool {
  terminal_lines = match sight {
    :in_sight(lines, _) => lines
    :out_of_sight => @occasion?.terminal_lines else 0  // A size that's too small doesn't count.
  }

  now = Occasion { answer_count, width: column.width, terminal_lines }
  replace(edit @occasion, now) is some(before) and before != now
}

// Takes in any scrolling by the player.
fn Scroll.observe(edit self, column: Column) {
  // This lags behind the height and `scroll_to` until the layout settles, so only a change counts.
  (first, end) = ui.visible_items(column.name)
  if (first, end) != @seen {
    @seen = (first, end)
    @shows_mark = column.marked_line is some(marked) and first <= marked < end
    if first != @top { (@chosen_top, @top) = (first, first) }
  }

  if column.marked_line is none and @chosen_top is none { @chosen_top = @top }
}

fn Scroll.place(edit self, column: Column) {
  wanted = @chosen_top else column.marked_line else panic("a column with no mark has a chosen top")
  @height = column.height
  @top = min(wanted, max(0, column.line_count - @height))
  if @shows_mark and column.marked_line is some(marked) {
    @top = min(marked, max(@top, marked + 1 - @height))
  }

  ui.scroll_to(column.name, @top)
}

// A Scroll is kept between passes as a tuple, since a type that `is Bytes` would count as saved.
type Fields = (Int?, Int, Size, (Size, Size), Bool, (Size, Size, Size)?)

fn read_scroll(kept: [u8]) -> Scroll? {
  (chosen_top, top, height, seen, shows_mark, last) = try try_decode<Fields>(kept)
  occasion = last.map(((answer_count, width, terminal_lines)) => {
    Occasion { answer_count, width, terminal_lines }
  })

  Scroll { chosen_top, top, height, seen, shows_mark, occasion }
}

fn write_scroll(scroll: Scroll, edit kept: List<u8>) {
  Scroll { chosen_top, top, height, seen, shows_mark, occasion } = scroll
  last = occasion.map(at => (at.answer_count, at.width, at.terminal_lines))
  encode_to<Fields>((chosen_top, top, height, seen, shows_mark, last), edit kept)
}
