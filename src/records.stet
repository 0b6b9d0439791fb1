// The rows that the server saves.
import time { Date }
import server/store
import ../share/losses { Loss }
import ../share/values { FoodName, KeepsDays, ShortText }
import ../share/weights { Grams }

// A retired food takes no new deliveries, and still dates the containers that it's in.
pub data Food {
  name: FoodName,
  keeps_days: KeepsDays,
  is_retired: Bool = false,
  freezer_days: FreezerDays? = none,  // Without these, it can't be frozen.

  // The ones that it had until a chef cleared them. They still limit what's frozen or thawed.
  cleared_days: FreezerDays? = none,
}

// How long a food keeps frozen, and the most that it keeps once it's thawed.
pub data FreezerDays { frozen: KeepsDays, thawed: KeepsDays }

// Who made an entry, and when.
pub data Stamp { user_id: Text, at: Moment }

// `printed_date` is the use-by date on the supplier's pack, if it has one.
pub data Delivery {
  food_id: Text,
  grams: Grams,
  delivered_on: Date,
  printed_date: Date? = none,
  supplier: ShortText = "",
}

pub data Correction { was: Delivery, now: Delivery, made: Stamp }

// A mixture has a `food_id` if it's one of the listed foods.
pub data Mixture { name: FoodName, food_id: Text? }

// A portion has the number of the delivery or the mixture that it's a part of, however many splits
// lie between them. So does a container that was filled by freezing or by thawing.
pub type Origin = delivery(Delivery) | mixture(Mixture) | portion(Int) | frozen(Int) | thawed(Int)

// A whole is a delivery or a mixture, and every other container is a part of one.
pub fn Origin.is_whole(self) -> Bool { self is :delivery(_) | :mixture(_) }

// The number of the whole that it's a part of. This is none for a whole.
pub fn Origin.part_of(self) -> Int? {
  if self is :portion(number) | :frozen(number) | :thawed(number) { number } else { none }
}

// Whether food has another date in such a container than it had where it came from.
pub fn Origin.changes_dates(self) -> Bool { self is :mixture(_) | :frozen(_) | :thawed(_) }

// What a source becomes when it's poured into such a container on `day`, by an entry of `made_on`.
pub fn Origin.receive(self, source: Source, day: Date, made_on: Date) -> Source {
  match (self, source.freezing) {
    (:frozen(_), none) => Source { ..source, freezing: Freezing.on(day, made_on) }
    (:thawed(_), some(freezing)) if freezing.thawed_on is none => Source {
      ..source,
      freezing: Freezing { ..freezing, thawed_on: day },
    }
    else => source
  }
}

// When an ingredient was frozen, and thawed if it has been. `arrival` is its day of delivery, which
// may yet be corrected. A freezing is `backdated` if it was entered on a later day.
pub data Freezing { frozen_on: FrozenOn, thawed_on: Date? = none }
pub type FrozenOn = arrival | day(Date) | backdated(Date)

pub fn Freezing.on(day: Date, made_on: Date) -> Freezing {
  Freezing { frozen_on: if day < made_on { :backdated(day) } else { :day(day) } }
}

// How many days before its entry a freezing or a thawing may be dated.
pub const max_days_back = 3

// A delivery or a mixture as it is in one container. Each part of it may be frozen at its own time.
pub data Source { number: Int, freezing: Freezing? = none }

// A delivery or a mixture as it is in its own container. Only a delivery can arrive frozen.
pub fn Source.itself(number: Int, arrived_frozen: Bool) -> Source {
  Source { number, freezing: if arrived_frozen { Freezing { frozen_on: :arrival } } else { none } }
}

// A container is filled once, when it's made. After that, food only leaves it.
pub data Container {
  origin: Origin,

  // All the deliveries and mixtures whose food is in here, with itself if it's one of those. Its
  // last good day is worked out from them, and is never saved.
  sources: List<Source>,
  made: Stamp,
  made_on: Date,  // the day of entry
  poured_in: Size = 0,
  taken: Size = 0,
  place: ShortText = "",
  corrections: List<Correction> = [],
  taken_back: Stamp? = none,
}
  where taken <= delivered_grams(origin) + poured_in
    and (taken_back is none or taken + poured_in == 0)
    and had_arrived(origin, made_on)

// A source used to be just a number, since nothing was frozen.
pub Container is store.Row {
  version = 2
  fn upgrade(take old: ContainerV1) -> Container {
    Container {
      origin: old.origin,
      sources: old.sources.map(number => Source { number }),
      made: old.made,
      made_on: old.made_on,
      poured_in: old.poured_in,
      taken: old.taken,
      place: old.place,
      corrections: old.corrections,
      taken_back: old.taken_back,
    }
  }
}

// Container's `where` checks these at each change. This stops either check from being dropped.
pub proof fn is_never_overdrawn_or_postdated(container: Container) {
  claim container.grams_left() >= 0
  claim if container.origin is :delivery(delivery) { delivery.delivered_on <= container.made_on }
}

fn delivered_grams(origin: Origin) -> Size {
  if origin is :delivery(delivery) { delivery.grams } else { 0 }
}

fn had_arrived(origin: Origin, day: Date) -> Bool {
  if origin is :delivery(delivery) { delivery.delivered_on <= day } else { true }
}

// The whole that its food belongs to. `number` is its own, which is the answer if it's a whole.
pub fn Container.whole(self, number: Int) -> Int { @origin.part_of() else number }

pub fn Container.delivery(self) -> Delivery? {
  if @origin is :delivery(delivery) { delivery } else { none }
}

// The day of the freezing or the thawing that filled it, which is saved in each of its sources. For
// any other container, it's the day of entry.
pub fn Container.filled_on(self) -> Date {
  if @origin is not (:frozen(_) | :thawed(_)) { return @made_on }
  freezing = @sources.first_where(it => it.freezing is not none)?.freezing else return @made_on
  match (@origin, freezing.frozen_on, freezing.thawed_on) {
    (:frozen(_), :day(day) | :backdated(day), _) => day
    (:thawed(_), _, some(day)) => day
    else => @made_on
  }
}

pub fn Container.is_backdated(self) -> Bool { @filled_on() != @made_on }

pub fn Container.receive(self, source: Source) -> Source {
  @origin.receive(source, @filled_on(), @made_on)
}

// A container is `thawed` if anything in it has been.
pub type Condition = fresh | frozen | thawed

pub fn Container.condition(self) -> Condition {
  claim (result is :fresh) == every source in @sources { source.freezing is none }
  claim (result is :thawed)
    == any source in @sources { source.freezing is some(cold) and cold.thawed_on is not none }

  if @sources.any(source => source.freezing?.thawed_on is not none) { return :thawed }
  if @sources.any(source => source.freezing is not none) { :frozen } else { :fresh }
}

// This is none for a part of something else, and for a mixture that isn't a listed food.
pub fn Container.food_id(self) -> Text? {
  match @origin {
    :delivery(delivery) => delivery.food_id
    :mixture(mixture) => mixture.food_id
    :portion(_) | :frozen(_) | :thawed(_) => none
  }
}

pub fn Container.grams_at_first(self) -> Int {
  if @taken_back is none { delivered_grams(@origin) + @poured_in } else { 0 }
}

pub fn Container.grams_left(self) -> Int {
  spec delivered = if @origin is :delivery(delivery) { Int(delivery.grams) } else { 0 }
  claim result == if @taken_back is none { delivered + @poured_in - @taken } else { 0 }
  claim result >= 0

  @grams_at_first() - @taken
}

// What's written on a container. `food_id` is none for a mixture that isn't a listed food.
pub data Label { food_id: Text?, day: Date }

// A label used to be just a day. `labels.add_missing_foods` gives it its food as the server starts.
pub Label is store.Row {
  version = 2
  fn upgrade(take old: Date) -> Label { Label { food_id: none, day: old } }
}

pub type Destination = container(Int) | used | lost(Loss)

// Some food that left a container.
pub data Draw {
  from: Int,
  to: Destination,
  grams: Grams,
  made: Stamp,
  made_on: Date,

  // For a loss that's "Past its date", the number of the delivery or mixture that set the date when
  // it was entered. It's none for one from before this was saved.
  blamed: Int? = none,
  taken_back: Stamp? = none,
}

pub fn Draw.counted_grams(self) -> Int {
  if @taken_back is none { @grams } else { 0 }
}

pub fn Draw.into(self) -> Int? {
  if @to is :container(number) { number } else { none }
}

// A container as it was saved before there was a freezer.
pub data ContainerV1 {
  origin: Origin,
  sources: List<Int>,
  made: Stamp,
  made_on: Date,
  poured_in: Size = 0,
  taken: Size = 0,
  place: ShortText = "",
  corrections: List<Correction> = [],
  taken_back: Stamp? = none,
}
  where taken <= delivered_grams(origin) + poured_in
    and (taken_back is none or taken + poured_in == 0)
    and had_arrived(origin, made_on)

pub ContainerV1 is store.Row
