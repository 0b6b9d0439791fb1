// A container's history, in which the weights add up to what's left.
import locale
import time { Date }
import ../../share/weights { weight_text }
import ../../src/history { Change, Entry, Event, Signature, Version }
import ../../src/kitchen { Calendar }
import ../../src/mistakes
import ./parts { ContainerLink, date_text }

pub view HistoryList(entries: [Entry], calendar: Calendar) {
  <ol class="list history">
    for entry in entries { <EntryRow entry={entry} calendar={calendar}/> }
  </ol>
}

view EntryRow(entry: Entry, calendar: Calendar) {
  live earlier_day: Date? = match entry.event {
    :came_from(other) | :went_into(other) => other.earlier_day
    else => none
  }

  <li class.taken-back={entry.taken_back is not none}>
    <div>
      <span class="event">
        <EventText event={entry.event} today={calendar.today}/>
        if @earlier_day is some(day) { " on {date_text(day, calendar.today)}" }
      </span>
      <small>
        if @earlier_day is not none { "Entered by " }
        {signature_text(entry.by, calendar)}
      </small>
      if entry.taken_back is some(by) {
        <small>"Taken back by {signature_text(by, calendar)}"</small>
      }
    </div>
    if entry.may_take_back {
      <button
        class="small"
        aria-label="Take back {weight_text(-entry.grams)}"
        on.click={await Server.mistakes.take_back_draw(entry.id)}
      >
        "Take back"
      </button>
    }
    if entry.grams != 0 {
      <span class="number">{signed_weight_text(entry.grams)}</span>
    }
  </li>
}

view EventText(event: Event, today: Date) {
  match event {
    :delivered(supplier, arrived_frozen) => {
      if arrived_frozen { "Delivered frozen" } else { "Delivered" }
      if not supplier.is_empty() { " by {supplier}" }
    }
    :came_from(other) => {
      match other.process {
        none => "From "
        some(:freeze) => "Frozen from "
        some(:thaw) => "Thawed from "
      }
      <ContainerLink name={other.name} number={other.number}/>
    }
    :went_into(other) => {
      match other.process {
        none => "Into "
        some(:freeze) => "Frozen into "
        some(:thaw) => "Thawed into "
      }
      <ContainerLink name={other.name} number={other.number}/>
    }
    :corrected(change) => "Corrected {change_text(change, today)}"
    :used => "Used"
    :lost(:missing) => "Found missing"
    :lost(loss) => "Thrown out: {loss.label.lower_ascii()}"
  }
}

fn change_text(change: Change, today: Date) -> Text {
  (was, now) = (parts_of(change.was, today), parts_of(change.now, today))
  var changed = List<Text>()
  for i, (part, text) in was {
    if text != now[i].1 { changed.push("the {part} from {text} to {now[i].1}") }
  }

  locale.list(changed)
}

fn parts_of(version: Version, today: Date) -> List<(Text, Text)> {
  [
    ("food", version.food),
    ("weight", weight_text(version.grams)),
    ("date", date_text(version.delivered_on, today)),
    ("pack's use-by", version.printed_date.map(day => date_text(day, today)) else "none"),
    ("supplier", if version.supplier.is_empty() { "none" } else { version.supplier }),
  ]
}

fn signed_weight_text(grams: Int) -> Text {
  if grams < 0 { "−{weight_text(-grams)}" } else { "+{weight_text(grams)}" }
}

fn signature_text(by: Signature, calendar: Calendar) -> Text {
  "{by.name}, {locale.date_time(by.at, zone: calendar.time_zone else "UTC")}"
}
