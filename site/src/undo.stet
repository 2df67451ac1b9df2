// The message that offers Undo. timeline.stet decides whether there's a way back.
import widgets/toasts
import ./visit

// Undoing goes back to the very moment before, so the offer is brief.
pub action offer(news: Text) {
  restart if running

  if await toasts.show_with_button(news, "Undo", duration: 6s) { visit.undo() }
}

task withdraw_offer {
  run while not visit.can_undo

  offer.stop()
}
