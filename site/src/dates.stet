// A challenge's dates, and how far along it is.
import locale
import time
import ../../src/saved/challenge { Details, Stage }

pub fn today() -> time.Date { locale.local_date(Clock.now()) else time.date(Clock.now()) }

pub view Dates(details: Details, stage: Stage) {
  var day = today()

  // This looks on each whole minute. One long sleep until midnight would be late if the device
  // slept meanwhile, or changed its time zone.
  task follow_the_date {
    loop {
      await sleep(1m - Duration.from_ms(Clock.now().ms() % 1m.ms()))
      @day = today()
    }
  }

  <p class="row dates muted">
    <span>"{locale.date(details.first_day)} to {locale.date(details.last_day)}"</span>
    <span class="badge" class.success={stage is :open}>{progress(details, stage, @day)}</span>
  </p>
}

fn progress(details: Details, stage: Stage, day: time.Date) -> Text {
  days_to_start: Int = details.first_day.day_number() - day.day_number()
  days_left: Int = details.last_day.day_number() - day.day_number()
  match stage {
    :draft => "Draft"
    :closed => "Closed"
    :open if days_to_start > 0 => "Starts in {days_to_start.with_noun("day", "days")}"
    :open if days_left > 0 => "{days_left.with_noun("day", "days")} left"
    :open if days_left == 0 => "Ends today"
    :open => "Last call to log and approve"
  }
}
