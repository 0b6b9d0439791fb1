// Correcting a delivery. Only its own row changes, since every other date is worked out from that.
import calls { Edit }
import zone
import server/backend { Tx, User }
import ../share/weights { weight_text }
import ./access
import ./deliveries { DeliveryDetails }
import ./ledger
import ./records { Container, Correction, Delivery }
import ./state { State }

// This is none unless the container is a delivery that can be corrected.
export query details(user: User, db: State, number: Int) -> DeliveryDetails? {
  deliveries.details_of(try correctable(access.container(db, user, number)))
}

export mutation correct(
  user: User,
  edit db: State,
  edit tx: Tx,
  number: Int,
  change: Edit<DeliveryDetails>,
) -> DeliveryDetails {
  container = access.container(db, user, number)
  was = correctable(container)
    else fail calls.invalid("#{number} isn't a delivery, or has been taken back.")
  now = deliveries.read_details(db, change.over(deliveries.details_of(was)))
  check_possible(container, now)
  if now.food_id != was.food_id { deliveries.check_in_use(db, now.food_id) }

  if now != was {
    corrections = container.corrections + [Correction { was, now, made: ledger.stamp(tx) }]
    db.containers.put(number, Container { ..container, origin: :delivery(now), corrections })
  }

  deliveries.details_of(now)
}

fn correctable(container: Container) -> Delivery? {
  if container.taken_back is none { container.delivery() } else { none }
}

fn check_possible(container: Container, corrected: Delivery) {
  if corrected.delivered_on > container.made_on {
    day = zone.format("%b %-d", container.made_on.start_of_day())
    fail calls.invalid(
      "It was recorded on {day}, so it can't have come later.",
      field: "delivered_on",
    )
  }

  if corrected.grams < container.taken {
    fail calls.invalid(
      "{weight_text(container.taken)} has already been taken from it.",
      field: "weight",
    )
  }
}
