// What the teacher is told to do about rescued work. Both wordings have to give the same steps in
// the same order, since she'd lose a book by renaming the rescue over steps.json.

// For the screen, once steps.json has opened.
pub fn rescue_notice(name: Str) -> Text {
  """
    There's rescued work in {name}.
    It may be older than the open book. An unwanted rescue can be deleted.
    To use it, quit, and first give steps.json an unused name.
    Then rename the rescue to steps.json.
    """
}

// For a start that's refused, which has no screen, no open book and nothing to quit. If she closed
// the window on a rescue, this is the first that she hears of it.
pub fn tell_of_rescue(name: Str) {
  Log.line("footprints: there's rescued work in {name}")
  Log.line("footprints: to use it, first move steps.json to an unused name")
  Log.line("footprints: then rename the rescue to steps.json")
}
