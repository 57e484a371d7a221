// Brings the table's undoing into the window, wherever the page is scrolled.
import browser
import ../../share/showdown { Showdown }
import ./undoing { Undoing }

// How much of the stage has to be in the window for it to be watched where it is.
const enough_in_view = 0.9

// The page only scrolls as an undoing starts, so the reader is free to scroll away. Scrolling would
// interrupt someone who is typing, so their rope waits until they're done or can see it anyway.
pub view UndoingInView(
  title: Str,
  shown: Showdown,
  my_id: Str,
  starts_at_end: Bool,
  is_typing: Bool,
  on.verdict,
) {
  var is_waiting = not starts_at_end

  task scroll_to_it {
    run while @is_waiting and not is_typing

    await next_draw()
    Window.scroll_to("undoing")
    @is_waiting = false
  }

  task start_if_in_view {
    run while @is_waiting and is_typing

    await next_draw()
    stage = document.get_element_by_id("undoing") else return
    observer = IntersectionObserver(entries => {
      if entries.any(entry => entry.intersection_ratio >= enough_in_view) { @is_waiting = false }
    }, threshold: enough_in_view)

    observer.observe(stage)
    await until not @is_waiting
  }

  <div id="undoing" class="spotlight">
    <Undoing
      title={title}
      shown={shown}
      my_id={my_id}
      starts_at_end={starts_at_end}
      is_held={@is_waiting}
      on.again={@is_waiting = true}
      on.verdict={on.verdict()}
    />
  </div>
}
