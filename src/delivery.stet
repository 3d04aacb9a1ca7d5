// The life of one alert's mail to one list, as a plain value.
//
// SMTP has no way to drop a repeat. So just before a try completes its mail, it saves the status
// `sending`. Only that same try can take that back, and only if it knows that the relay didn't
// accept the mail.
import json { Json }
import sql { Row }

pub type Status = waiting | sending | sent | unknown | refused | canceled
pub Status is Json
pub Status is Row

// `tries` counts the tries that have begun, and so is also the number of the latest.
pub data Delivery { status: Status, tries: Size, due_at: Moment? }
pub Delivery is Row

// How a try ended. A deferred mail wasn't accepted, and is tried again after at least that long.
pub type Outcome = accepted | deferred(Duration) | rejected | unknown

pub type Event =
  | begin_try
  | hand_over(try_number: Int)
  | end_try(try_number: Int, outcome: Outcome)
  | cancel
  | retry

spec fn Delivery.is_scheduled(self) -> Bool {
  @status is not :waiting | :sending or @due_at is not none
}

// Returns false if the event doesn't apply. For `hand_over`, the mail must then be abandoned.
pub fn Delivery.apply(edit self, event: Event, now: Moment) -> Bool {
  // A mail is only handed over if no earlier one may have arrived, and then it may have.
  claim if event is :hand_over(number) {
    result == (old @status is :waiting and number == old @tries)
      and (not result or @status is :sending)
  }

  // That's only forgotten when the try that handed it over knows that it wasn't accepted.
  claim if old @status is :sending | :sent | :unknown
      and @status is not :sending | :sent | :unknown {
    old @status is :sending
      and event is :end_try(number, :deferred(_) | :rejected)
      and number == old @tries
  }

  claim if old @status is :sending | :sent | :unknown { @tries == old @tries }
  claim if old @status is :sent | :unknown { @status == old @status }

  // No two tries have the same number, so one that's been replaced can't pass for its successor.
  claim @tries == old @tries + if event is :begin_try and old @status is :waiting { 1 } else { 0 }

  // Nobody is told that a mail was sent unless the relay accepted it.
  claim if @status is :sent { old @status is :sent or event is :end_try(_, :accepted) }

  // A mail that has yet to go is never forgotten.
  claim if (old self).is_scheduled() { @is_scheduled() }

  // Nor is it given up, unless it's canceled or its latest try ends some way other than put off.
  claim if old @status is :waiting and @status is not :waiting {
    event is :cancel
      or (event is :hand_over(_) and result)
      or (event is :end_try(number, outcome)
        and number == old @tries
        and outcome is not :deferred(_))
  }

  claim if old @status is :waiting | :sending and event is :end_try(number, :deferred(_)) {
    number != old @tries or @status is :waiting
  }

  match (@status, event) {
    (:waiting, :begin_try) => @tries += 1

    // The last try was cut short after it had handed the mail over.
    (:sending, :begin_try) => @settle(:unknown)
    (:waiting, :hand_over(number)) if number == @tries => @status = :sending
    (:waiting | :sending, :end_try(number, outcome)) if number == @tries => @end_try(outcome, now)
    (:waiting, :cancel) => @settle(:canceled)
    (:refused, :retry) => @wait_until(now)
    else => return false
  }

  true
}

fn Delivery.end_try(edit self, outcome: Outcome, now: Moment) {
  match outcome {
    :accepted => @settle(:sent)
    :rejected => @settle(:refused)
    :unknown => @settle(:unknown)
    :deferred(asked) => @wait_until(now + max(asked, wait_after(@tries)))
  }
}

fn Delivery.wait_until(edit self, due_at: Moment) {
  @status = :waiting
  @due_at = due_at
}

fn Delivery.settle(edit self, status: Status) {
  @status = status
  @due_at = none
}

// Alerts are urgent, so the waits stay short.
table wait_after(tries: Size) -> Duration {
  0..=2 => 5s
  3..=5 => 20s
  else  => 1m
}
