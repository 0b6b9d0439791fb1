// A container's history, in which the weights add up to what's left.
import locale
import ../../share/weights { weight_text }
import ../../src/history { Entry, Event, Signature }
import ../../src/kitchen { Calendar }
import ./parts { ContainerLink }

pub view HistoryList(entries: [Entry], calendar: Calendar) {
  <ol class="list history">
    for entry in entries {
      <li>
        <div>
          <span class="event"><EventText event={entry.event}/></span>
          <small>{signature_text(entry.by, calendar)}</small>
        </div>
        <span class="number">
          "{if entry.grams < 0 { "−" } else { "+" }}{weight_text(entry.grams.abs())}"
        </span>
      </li>
    }
  </ol>
}

view EventText(event: Event) {
  match event {
    :delivered(supplier) => if supplier.is_empty() {
      "Delivered"
    } else {
      "Delivered by {supplier}"
    }
    :came_from(other) => {
      "From " <ContainerLink name={other.name} number={other.number}/>
    }
    :went_into(other) => {
      "Into " <ContainerLink name={other.name} number={other.number}/>
    }
    :used => "Used"
    :lost(:missing) => "Found missing"
    :lost(loss) => "Thrown out: {loss.label.lower_ascii()}"
  }
}

pub fn signature_text(by: Signature, calendar: Calendar) -> Text {
  "{by.name}, {locale.date_time(by.at, zone: calendar.time_zone else "UTC")}"
}
