// When the sheet is being printed. The page may have been open for days by then.

pub var printed_at = Clock.now()

task follow_browser {
  loop {
    await Window.wait_for(["beforeprint"])
    @printed_at = Clock.now()
  }
}

// When the page itself asks to print, the task above hears of it too late to change the printout.
pub fn print() {
  @printed_at = Clock.now()
  Window.print()
}
