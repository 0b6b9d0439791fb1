// The buttons that act on all of a container. Each sends what the cook saw, and is refused if
// someone has changed that since.
import calls
import icons { Icon }
import widgets/dialog
import widgets/toasts
import ../../src/mistakes
import ../../src/stock { Contents, Fate }
import ../../src/summaries { Summary }

// What the cook saw, for `stock.check_as_seen` to compare with the container as it is now.
fn contents_of(container: Summary) -> Contents {
  Summary { number, grams_left, last_day, .. } = container
  Contents { number, grams_left, last_day }
}

// Says in one press that all of a container is gone.
pub view FinishButton(container: Summary, fate: Fate) {
  live decision = calls.deciding_on(contents_of(container))
  live words: Text = if fate is :used { "Used up" } else { "Thrown out" }

  <button
    aria-label="{@words}: {container.title}"
    on.click={
      notice: Text = "{container.title} is {@words.lower_ascii()}."
      draw_id = await Server.stock.finish(@decision.seen, fate)
      @undo_offers.push(UndoOffer { draw_id, notice })
    }
  >
    <Icon name={if fate is :used { icons.check } else { icons.trash_2 }}/>
    {@words}
  </button>
}

data UndoOffer { key draw_id: Text, notice: Text }

var undo_offers = List<UndoOffer>()

// The layout draws this, since a FinishButton has gone by the time that its Undo is pressed.
pub view UndoOffers() {
  for offer in @undo_offers { <UndoNotice offer={offer}/> }
}

view UndoNotice(offer: UndoOffer) {
  // If an action or a handler waited for Undo, the page would take that for an unsaved change.
  task wait_for_undo {
    if await toasts.show_with_button(offer.notice, "Undo") { undo(offer.draw_id) }
    @undo_offers.retain(it => it.draw_id != offer.draw_id)
  }
}

action undo(draw_id: Text) {
  overlap if running

  await Server.mistakes.take_back_draw(draw_id)
}

pub view TakeBackButton(container: Summary) {
  live decision = calls.deciding_on(contents_of(container))

  <button
    class="ghost"
    on.click={
      is_sure = await dialog.confirm(
        "Was {container.title} entered by mistake?",
        detail: "It leaves the shelves, and any food that it got from other containers goes back to them.",
        accept: "Take it back",
        is_destructive: true,
      )
      if is_sure { await Server.mistakes.take_back_container(@decision.seen) }
    }
  >
    <Icon name={icons.undo_2}/>"Take back"
  </button>
}
