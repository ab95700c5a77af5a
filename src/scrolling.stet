// Keeps a column of the bench where it's scrolled to, while what's below it changes its height.
import bytes { encode_to, try_decode }
import extra/term_ui as ui

pub data Column { name: Str, line_count: Int, height: Size, marked_line: Int? }

// Call this after drawing the column's list. `has_changed` is true after an answer or a resize,
// either of which goes to the marked row.
pub fn keep_place(column: Column, has_changed: Bool, is_paging: Bool) {
  ui.with_state("scroll", column.name, Scroll {}, read_scroll, write_scroll, (edit scroll) => {
    scroll.observe(column)
    if has_changed and column.marked_line is not none {
      (scroll.chosen_top, scroll.shows_mark) = (none, true)
    }

    if has_changed or column.height != scroll.height { scroll.place(column) }

    // Paging chooses what's in sight, even if the column can't move any further.
    if is_paging { scroll.chosen_top = scroll.top }
  })
}

type Scroll {
  // The line that belongs at the top, or none if that's the marked row's.
  chosen_top: Int? = none,
  // The line that's there. It differs if that one would leave room unused, or hide the marked row.
  top: Int = 0,
  height: Size = 0,
  // The lines that were last in sight, and whether the marked row has to stay among them.
  seen: (Size, Size) = (0, 0),
  shows_mark: Bool = false,
}

// Takes in any scrolling by the player.
fn Scroll.observe(edit self, column: Column) {
  // This lags behind the height and `scroll_to` until the layout settles, so only a change counts.
  (first, end) = ui.visible_items(column.name)
  if (first, end) != @seen {
    @seen = (first, end)
    @shows_mark = column.marked_line is some(marked) and first <= marked < end
    if first != @top { (@chosen_top, @top) = (first, first) }
  }

  if column.marked_line is none and @chosen_top is none { @chosen_top = @top }
}

fn Scroll.place(edit self, column: Column) {
  wanted = @chosen_top else column.marked_line else panic("a column with no mark has a chosen top")
  @height = column.height
  @top = min(wanted, max(0, column.line_count - @height))
  if @shows_mark and column.marked_line is some(marked) {
    @top = min(marked, max(@top, marked + 1 - @height))
  }

  ui.scroll_to(column.name, @top)
}

// A Scroll is kept between passes as a tuple, since a type that `is Bytes` would count as saved.
type Fields = (Int?, Int, Size, (Size, Size), Bool)

fn read_scroll(kept: [u8]) -> Scroll? {
  (chosen_top, top, height, seen, shows_mark) = try try_decode<Fields>(kept)
  Scroll { chosen_top, top, height, seen, shows_mark }
}

fn write_scroll(scroll: Scroll, edit kept: List<u8>) {
  Scroll { chosen_top, top, height, seen, shows_mark } = scroll
  encode_to<Fields>((chosen_top, top, height, seen, shows_mark), edit kept)
}
