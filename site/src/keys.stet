// The keyboard's shortcuts. The help lists the same commands that are listened for.
import widgets/shortcuts { Command, Listener }
import ./aiming
import ./canvas
import ./hint_button
import ./play

pub type Action = nudge(across: Int, up: Int) | next_lens | undo | restart | hint

pub const commands: List<Command<Action>> = [
  Command { id: :nudge(-1, 0), label: "Aim left", keys: "left" },
  Command { id: :nudge(1, 0), label: "Aim right", keys: "right" },
  Command { id: :nudge(0, 1), label: "Aim higher", keys: "up" },
  Command { id: :nudge(0, -1), label: "Aim deeper", keys: "down" },
  Command { id: :next_lens, label: "Next lens", keys: "l" },
  Command { id: :undo, label: "Undo a day", keys: "z" },
  Command { id: :restart, label: "Restart", keys: "r" },
  Command { id: :hint, label: "Hint", keys: "h" },
]

var listener = Listener()

pub fn press(event: KeyEvent) {
  aiming.press_key(event)
  wanted = @listener.press(event, commands) else return
  match wanted {
    :nudge(across, up) => aiming.nudge(across, up)
    :next_lens => play.pick_next()
    :undo => play.undo_day()
    :restart => play.start_over()
    :hint => hint_button.press()
  }

  focus_picture(may_scroll: wanted != :hint)
}

// Enter still presses a button that has the focus, so the picture takes it. Hint does its own
// scrolling.
action focus_picture(may_scroll: Bool) {
  restart if running

  await next_draw()
  aiming.keep_aim_through(() => canvas.focus(may_scroll))
}
