// The notice that a save couldn't be read.
part of save

// The slot has found a season once a move is made, even one that can't be saved. It also keeps its
// season if the save is damaged while the page is open, and then this isn't a new one.
task report_unreadable_save {
  run while @saved.is_unreadable and @saved.found is none

  // A screen reader only announces what's added to a list that's already there.
  await next_draw()
  _ = await toasts.show_with_button(
    "Your saved season couldn't be read, so this is a new one.",
    "OK",
    kind: :warning,
    duration: 0s,
  )
}
