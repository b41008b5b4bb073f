// erd FOLDER [--export]
//
// Edits the database diagram in FOLDER, and saves it as it changes.
import cli
import io
import screen_io { ScreenIo }
import sockets
import system
import terminal
import extra/term_ui as ui
import ./app { App, SaveFailure }
import ./captions
import ./design { Design }
import ./history { History }
import ./notices { Notice }
import ./prompt { Prompt }
import ./storage/disk { Failure }
import ./storage/drawing_file { DrawingFile }
import ./storage/exports
import ./storage/unsaved_copy { UnsavedCopy }
import ./view

// Draws a database diagram, and derives its keys, linking tables and SQL.
data Options {
  folder: cli.File,  // where the diagram and its exports are kept
  export: Bool,      // write schema.sql and diagram.svg, without opening the editor
}

Options is cli.Cli { folder as "FOLDER" }

// How long the program has to finish after a signal such as SIGTERM. It only saves once it has
// made the edits that were typed, and in a very large diagram each of those takes seconds.
const time_to_stop = 10m
const save_interval = 250ms

// Without Alt, an Esc that's followed at once by a letter is two keys. Only a prompt joins them.
fn screen_options() -> ui.Options { ui.Options { uses_mouse: false, uses_alt: false } }

type State { app: App, prompt: Prompt, file: DrawingFile, unsaved: UnsavedCopy }

claim never uses App.mark_saved except [save_changes]
claim never uses UnsavedCopy.remove except [save_or_keep]

// No change gets by without a look at the names that it passed on.
claim never uses History.apply except [App.try_change]

fn save_changes(folder: Path, edit state: State) {
  // The editor is only marked as saved just after the drawing that it shows has been.
  claim before App.mark_saved(editor) {
    last DrawingFile.save(_, _, drawn) returned _ and drawn == editor.history.now.design.drawing
  }

  claim if succeeds { state.app.is_saved() }

  if state.app.is_saved() { return }
  state.file.save(folder, state.app.design().drawing)
  state.app.mark_saved()
}

// Saves the drawing, or else keeps it in the editor's copy and says why.
fn save_or_keep(folder: Path, edit state: State) -> SaveFailure? {
  // A drawing that isn't saved always goes to the copy, which is only removed once it is saved.
  claim (result is none) == state.app.is_saved()
  claim state.app.is_saved() or UnsavedCopy.keep called
  claim before UnsavedCopy.keep(_, _, drawn) { drawn == (old state).app.history.now.design.drawing }
  claim before UnsavedCopy.remove(_, _) { save_changes returned _ }

  save_changes(folder, edit state) catch e {
    kept_in: Text? = state.unsaved.keep(folder, state.app.design().drawing) catch _ { none }
    return SaveFailure { reason: e.message, kept_in }
  }

  // If this fails, no work is lost, and it's tried again after the next save and at exit.
  state.unsaved.remove(folder) catch _ {}
  none
}

// Does the file work that the editor is waiting for. A save that fails is tried again.
fn write_files(folder: Path, edit state: State) {
  // An export doesn't get ahead of its save, which is how other editors know not to replace it.
  if not state.app.is_saved() and (ui.every("save", save_interval) or state.app.wants_export) {
    state.app.save_failure = save_or_keep(folder, edit state)
  }

  if replace(edit state.app.wants_export, false) {
    exports.write(state.file, folder, state.app.design()) catch e {
      return state.app.refuse(e.message)
    }

    state.app.notice = notices.exported(state.app.design(), exports.sql_name, exports.svg_name)
  }
}

fn notice_of_copies(folder: Path) -> Notice? {
  copies = unsaved_copy.list_copies(folder) catch e { return notices.copies_unknown(e.message) }
  notices.unsaved_copies(copies)
}

fn run_editor(folder: Path, title: Str) -> ui.Ending {
  (loaded, file) = drawing_file.load(folder)
  var state = State {
    app: App.new(loaded else Design.empty()),
    prompt: Prompt.new(),
    file,
    unsaved: UnsavedCopy.new(),
  }

  state.app.notice = notice_of_copies(folder)

  // The screen catches these itself. Once it has closed, they mustn't cut the last save short.
  sockets.ignore_signals([:hup, :int, :term, :quit], () => edit_and_save(folder, title, edit state))
}

fn edit_and_save(folder: Path, title: Str, edit state: State) -> ui.Ending {
  claim after terminal.full_screen(_, _) returned _ { save_at_exit called }
  claim after terminal.full_screen(_, _) failed _ { save_at_exit called }

  outcome = terminal.full_screen(time_to_stop, screen => with ScreenIo = screen.io() {
    ui.run(
      edit state,
      screen_options(),
      (edit draft, edit provider) => with ui.View = edit provider {
        view.show(edit draft.app, edit draft.prompt, title)
        write_files(folder, edit draft)
      },
    )
  }) catch e {
    save_at_exit(folder, edit state)
    fail Failure { message: "can't use the terminal: {e}" }
  }

  // If a signal stopped the program, it exits by that signal once main has returned.
  (ending, received) = outcome
  if received is some(signal) { Signals.exit_with_signal(signal) }
  save_at_exit(folder, edit state)
  ending
}

fn save_at_exit(folder: Path, edit state: State) {
  // An earlier save is never trusted, and an editor that changed nothing writes nothing.
  spec drawn = (old state).app.history.now.design.drawing
  claim if (old state).app.history.revision == 0 {
    DrawingFile.save never called and UnsavedCopy.keep never called
  } else if succeeds {
    drawing_file.is_on_disk(_, drawn) returned true or DrawingFile.save(_, _, drawn) returned _
  } else {
    UnsavedCopy.keep(_, _, drawn) called
  }

  if not drawing_file.is_on_disk(folder, state.app.design().drawing) { state.app.forget_saves() }
  failure = save_or_keep(folder, edit state) else return
  Console.print(drawing_file.encode(state.app.design().drawing).trim_end())
  kept = failure.kept_in.map(name => " and kept in {name}") else ""
  fail Failure { message: "can't save the diagram, so it's printed above{kept}: {failure.reason}" }
}

fn run(options: Options) -> u8 {
  folder = options.folder.path()
  if options.export {
    (loaded, file) = drawing_file.load(folder)
    saved = loaded else fail Failure { message: "that folder has no {drawing_file.drawing_name}" }
    exports.write(file, folder, saved)
    if captions.overlap_count(saved) is some(count) { Log.line(system.unquoted_line(count)) }
    return 0
  }

  match run_editor(folder, options.folder.text()) {
    :quit => 0
    :interrupted => 130  // as a shell reports Ctrl-C
  }
}

fn main() -> u8 {
  options = cli.read<Options>("erd") catch e { return cli.report(e) }
  run(options) catch failure { io.report(1, "erd: {system.unquoted_line(failure.message)}") }
}
