// The first screen: the discard list, and the use-first list for the coming week.
import icons { Icon }
import locale
import time { Date }
import ../../src/board { Board }
import ../../src/stock { Fate }
import ../../src/summaries { Summary }
import ./account_screen { NameReminder }
import ./decisions { FinishButton }
import ./label_sheet { LabelSheet, RelabelButton }
import ./layout { Shell }
import ./parts { Day, DayDot, WhatAndWhere, date_text, totals_text }
import ./reasons { Reason }
import ./time_zone_screen { TimeZoneReminder }

// The containers that have one last good day.
data DayGroup { key day: Date, name: Text, containers: List<Summary> }

view TodayScreen() at "/" in Shell {
  live lists = await Server.board.for_today()
  live mislabeled = @lists.use_first.filter(it => it.is_mislabeled)
  live week = coming_week(@lists)

  <title>"Today"</title>
  <header>
    <hgroup>
      <h1>"Today"</h1>
      <p>{locale.date(@lists.today, :full)}</p>
    </hgroup>
    <button class="ghost wide-only" on.click={Window.print()}>
      <Icon name={icons.printer}/>"Print"
    </button>
    <a class="button primary" href="/deliveries"><Icon name={icons.plus}/>"Delivery"</a>
  </header>
  <TimeZoneReminder/>
  <NameReminder/>
  if @lists.discard.is_empty() and @lists.use_first.is_empty() {
    <p class="empty">
      "The shelves are empty. The chef lists the foods, and then anyone can record a delivery."
    </p>
    return
  }
  <WeekStrip week={@week}/>
  <DiscardList containers={@lists.discard} today={@lists.today}/>
  if not @mislabeled.is_empty() {
    <RelabelList containers={@mislabeled} today={@lists.today}/>
  }
  <UseFirstList week={@week} in_all={@lists.use_first.size} today={@lists.today}/>
}

fn coming_week(lists: Board) -> List<DayGroup> {
  var week = List<DayGroup>()
  for days_ahead in 0..7 {
    day = lists.today.plus_days(days_ahead) else continue
    name: Text = match days_ahead {
      0 => "Today"
      1 => "Tomorrow"
      else => locale.date(day, :weekday)
    }

    week.push(DayGroup { day, name, containers: lists.use_first.filter(it => it.last_day == day) })
  }

  week
}

view WeekStrip(week: [DayGroup]) {
  <ol class="week" aria-label="Containers by last good day">
    for group in week {
      <li class.quiet={group.containers.is_empty()}>
        <DayDot day={group.day}/>
        " " <strong>"{group.containers.size}"</strong> " "
        <small>"to use"</small>
      </li>
    }
  </ol>
}

view DiscardList(containers: [Summary], today: Date) {
  if containers.is_empty() {
    <p class="alert success"><Icon name={icons.circle_check}/>"Nothing is past its date."</p>
    return
  }
  <div class="card day-card discard">
    <header>
      <h2><Icon name={icons.trash_2}/>"Discard"</h2>
      <p>{totals_text(containers)}</p>
    </header>
    <ul class="list">
      for container in containers {
        <BoardRow container={container} today={today} fate={:lost(:past_date)}/>
      }
    </ul>
  </div>
}

view RelabelList(containers: [Summary], today: Date) {
  var is_printing = false

  <div class="card day-card relabel">
    <header>
      <h2><Icon name={icons.tag}/>"Relabel"</h2>
      <button class="link" on.click={@is_printing = true}>"Show the new labels"</button>
    </header>
    <ul class="list">
      for container in containers {
        <li class="board-row">
          <WhatAndWhere container={container}/>
          <LabelChange container={container} today={today}/>
          <RelabelButton container={container}/>
        </li>
      }
    </ul>
  </div>
  if @is_printing {
    <LabelSheet numbers={containers.map(it => it.number)} on.close={@is_printing = false}/>
  }
}

view LabelChange(container: Summary, today: Date) {
  has_wrong_day = container.labeled_day != container.last_day

  <div class="why">
    "Change "
    if container.labeled_food is some(food) {
      "{food} to " <strong>{container.name}</strong>
      if has_wrong_day { ", and " }
    }
    if has_wrong_day {
      "{date_text(container.labeled_day, today)} to "
      <Day day={container.last_day} today={today}/>
    }
  </div>
}

view UseFirstList(week: [DayGroup], in_all: Int, today: Date) {
  later = in_all - week.sum(group => group.containers.size)

  <div class="stack use-first">
    <h2>"Use first"</h2>
    for group in week if not group.containers.is_empty() {
      <div class="card day-card">
        <header>
          <h3><DayDot day={group.day}/>" {group.name}, {date_text(group.day, today)}"</h3>
          <p>{totals_text(group.containers)}</p>
        </header>
        <ul class="list">
          for container in group.containers {
            <BoardRow container={container} today={today} fate={:used}/>
          }
        </ul>
      </div>
    }
    if later > 0 {
      <a href="/containers">
        "{later.with_noun("container keeps", "containers keep")} for a week or more"
      </a>
    }
  </div>
}

view BoardRow(container: Summary, today: Date, fate: Fate) {
  is_own_date = container.cause.number == container.number

  <li class="board-row">
    <WhatAndWhere container={container}/>
    <div class="why">
      if container.last_day < today {
        "Ended {date_text(container.last_day, today)}"
        if is_own_date { ". " } else { " because of " }
      } else if not is_own_date {
        "Because of "
      }
      <Reason container={container} today={today}/>
    </div>
    <FinishButton container={container} fate={fate}/>
  </li>
}
