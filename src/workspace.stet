// The open book together with its files: when it's saved, and printing its charts.
import io
import json
import extra/term_ui as ui
import ./advice { rescue_notice, tell_of_rescue }
import ./app { App }
import ./failure { Failure }
import ./handout { Handout }
import ./storage { Storage }
import ./view

// A crash may cost a quarter of a second. That has to cover this wait and two saves, since a key
// can arrive just as one begins.
const save_delay = 100ms

pub type Workspace { app: App, storage: Storage }

pub fn Workspace.open(folder: Path) -> Workspace {
  // Whatever is wrong with steps.json, she's told of the highest rescue.
  claim not Storage.open failed _ or storage.highest_rescue returned none or tell_of_rescue called
  claim before tell_of_rescue(name) { last storage.highest_rescue returned found and found == name }

  rescued = storage.highest_rescue(folder)
  opened = Storage.open(folder) catch e {
    if rescued is some(name) { tell_of_rescue(name) }
    match e {
      json.Error(problem) => fail Failure {
        message: "steps.json isn't a valid book of steps: {problem}",
      }
      io.Error(problem) => fail problem
    }
  }

  var app = App.new(opened.saved)
  if rescued is some(name) { app.notice = rescue_notice(name) }
  Workspace { app, storage: opened }
}

// Runs the view once, and then does any saving or printing that's due.
pub fn Workspace.show(edit self) {
  match view.show(edit @app) {
    none => {}
    some(:save) => @save_now()
    some(:print) => {
      @save_now()  // The timer can't run while a large book is being laid out.
      @app.notice = @print_charts()
    }
  }

  // The timer only runs while there's something to save, so a save that fails is tried again.
  if @storage.is_behind(@app.book) and ui.every("save", save_delay) { @save_now() }
}

fn Workspace.save_now(edit self) {
  @app.save_problem = none
  @storage.save(@app.book) catch e { @app.save_problem = "{e}" }
  @app.rescue_name = @storage.rescue_name
}

// Returns what to tell the teacher.
fn Workspace.print_charts(self) -> Text {
  handout = Handout.new(@app.book)
  if handout.chart_count == 0 { return "There's nothing to print yet." }

  path = @storage.save_charts(handout.page().text()) catch e {
    return "Can't print the charts: {e}"
  }

  var summary = handout.chart_count.with_noun("chart", "charts")
  if handout.warning_count > 0 {
    summary.add(" with {handout.warning_count.with_noun("warning", "warnings")}")
  }

  "Printed {summary}. To put them on paper, open {path.display()} in a browser."
}

// Fails unless the book ends up in steps.json, and says where it is instead.
pub fn Workspace.last_save(edit self) {
  spec book = old @app.book
  claim Storage.save(book: book) called
  claim after Storage.save failed _ { Storage.rescue(book: book) called }
  claim (Console.print called) == not (Storage.save returned _ or Storage.rescue returned _)
  claim succeeds == (Storage.save returned _ and @storage.rescue_name is none)

  @storage.save(@app.book) catch e {
    @storage.rescue(@app.book) catch _ {
      Console.print(storage.encode(@app.book))
      fail Failure { message: "can't save the steps, so they're printed above: {e}" }
    }
  }

  if @storage.rescue_name is not none {
    path = @storage.path().display()
    fail Failure {
      message: "steps.json was changed or couldn't be saved, so your work is in {path}",
    }
  }
}
