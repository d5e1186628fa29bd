// One run on the screen: its loop, and how it ends.
import screen_io { ScreenIo }
import sockets
import tasks
import terminal
import extra/term_ui as ui
import ./app { App }
import ./printout { Printer }
import ./report { Failure }
import ./saving { Saver }
import ./view

// How long the program has to finish after a signal such as SIGTERM.
pub const time_to_stop = 5s

pub data Session { app: App, saver: Saver }

// Takes over the terminal, runs the view until it ends, and then puts the terminal back.
fn Session.show(edit self, printer: Printer) -> ui.Ending {
  (ending, received) = terminal.full_screen(time_to_stop, screen => with ScreenIo = screen.io() {
    ui.run(edit self, (edit draft, edit provider) => with ui.View = edit provider {
      // ui.run only notices a signal between batches of keys, and one can outlast `time_to_stop`.
      if not tasks.yield_now() { return ui.quit() }
      draft.saver.autosave(edit draft.app)
      view.show(edit draft.app)
      if draft.app.wanted_printout.take() is some(kind) {
        draft.app.notice = printer.print(kind, draft.app.plan, draft.app.layout)
      }
    })
  }) catch e {
    fail Failure { message: "can't use the terminal: {e}" }
  }

  // If a signal stopped the program, it exits by that signal once main has returned.
  Signals.exit_with_signal(received else return ending)
  :interrupted
}

// Lets the librarian edit the plan, saves it however that ends, and returns the exit code.
pub fn Session.run(edit self, printer: Printer) -> u8 {
  // The screen still gets these signals, but one that comes later mustn't kill the last save.
  sockets.ignore_signals([:term, :int, :hup, :quit], () => {
    ending = @show(printer)
    is_saved = @saver.finish(@app.plan)
    match ending {
      _ if not is_saved => 1
      :quit => 0
      :interrupted => 130  // as a shell reports Ctrl-C
    }
  })
}
