// The life of one alert's mail to one list, as a plain value.
//
// SMTP has no way to drop a repeat. So just before a try completes its mail, it saves the status
// `sending`. Only that same try can take that back, and only if it knows that the relay didn't
// accept the mail.
import json { Json }
import sql { Row }
import ./expiry

pub type Status = waiting | sending | sent | unknown | refused | canceled | expired | superseded
pub Status is Json
pub Status is Row

// `tries` counts the tries that have begun, and so is also the number of the latest. `is_retry`
// says which connections the mail takes its turn on, and stays as it is while a try is under way.
pub data Delivery { status: Status, tries: Size, due_at: Moment?, is_retry: Bool = false }
pub Delivery is Row

// How a try ended. A deferred mail wasn't accepted, and is tried again after at least that long.
pub type Outcome = accepted | deferred(Duration) | rejected | unknown

pub type Event =
  | begin_try
  | hand_over(try_number: Int)
  | end_try(try_number: Int, outcome: Outcome)
  | cancel
  | retry

// What an event did to a delivery. The first five are what `begin_try` can do.
pub type Effect =
  | try_begun
  | held
  | moved_to_retries
  | ended_with_alert  // It's now superseded or expired.
  | given_up          // It's now unknown, since its last try was cut short after handing it over.
  | handed_over
  | try_ended
  | canceled
  | requeued
  | ignored  // The event doesn't apply, or an obstacle stops it.

// What can keep a mail from going, besides its own status. It's held while the mail of an earlier
// alert in its chain is sending to the same address.
pub data Obstacles {
  is_superseded: Bool = false,
  expires_at: Moment? = none,
  is_held: Bool = false,
}

pub Obstacles is Row

// Returns the status that takes the place of `waiting`, if the mail's alert is over.
fn Obstacles.ending(self, now: Moment) -> Status? {
  if @is_superseded { return :superseded }
  if expiry.has_come(@expires_at, now) { :expired } else { none }
}

fn Obstacles.is_clear(self, now: Moment) -> Bool { @ending(now) is none and not @is_held }

spec fn Delivery.is_scheduled(self) -> Bool {
  @status is not :waiting | :sending or @due_at is not none
}

// A try may only go ahead on `try_begun`, and may only complete its mail on `handed_over`.
pub fn Delivery.apply(edit self, event: Event, obstacles: Obstacles, now: Moment) -> Effect {
  spec is_expired = obstacles.expires_at is some(ends) and ends <= now
  spec is_over = obstacles.is_superseded or is_expired
  spec may_go = not is_over and not obstacles.is_held

  // However it comes about, no mail begins to go once it shouldn't.
  claim if @status is :sending and old @status is not :sending { may_go }

  // A mail is only called superseded or expired if its alert is, and then that's final.
  claim if @status is :superseded and old @status is not :superseded { obstacles.is_superseded }
  claim if @status is :expired and old @status is not :expired { is_expired }
  claim if old @status is :superseded | :expired { @status == old @status }

  // A refused mail stays so once its alert is over.
  claim if old @status is :refused and is_over { @status is :refused }

  // A mail is only handed over if no earlier one may have arrived, and then it may have.
  claim if event is :hand_over(number) {
    (result is :handed_over) == (old @status is :waiting and number == old @tries and may_go)
      and (result is not :handed_over or @status is :sending)
  }

  // That's only forgotten when the try that handed it over knows that it wasn't accepted.
  claim if old @status is :sending | :sent | :unknown
      and @status is not :sending | :sent | :unknown {
    old @status is :sending
      and event is :end_try(number, :deferred(_) | :rejected)
      and number == old @tries
  }

  claim if old @status is :sending | :sent | :unknown { @tries == old @tries }
  claim if old @status is :sent | :unknown { @status == old @status }

  // No two tries have the same number, so one that's been replaced can't pass for its successor.
  spec is_ready = event is :begin_try and old @status is :waiting and may_go
  spec is_unmarked_retry = old @tries > 0 and not old @is_retry
  spec begins = is_ready and not is_unmarked_retry
  claim @tries == old @tries + if begins { 1 } else { 0 }
  claim (result is :try_begun) == begins

  // Only first tries begin on the first tries' connections, and none is put among the retries.
  claim if @tries > old @tries { @is_retry == old @is_retry and (@is_retry or @tries == 1) }
  claim if @is_retry and not old @is_retry { old @tries > 0 }

  // A retry that's still among the first tries is moved to the retries, and is due at once.
  claim if is_ready and is_unmarked_retry {
    result is :moved_to_retries and @is_retry and @due_at == now
  }

  // Nobody is told that a mail was sent unless the relay accepted it.
  claim if @status is :sent { old @status is :sent or event is :end_try(_, :accepted) }

  // A mail that has yet to go is never forgotten.
  claim if (old self).is_scheduled() { @is_scheduled() }

  // Nor is it given up, unless it's canceled, its alert is over, or its latest try ends some way
  // other than put off.
  claim if old @status is :waiting and @status is not :waiting {
    event is :cancel
      or (is_over and @status is :superseded | :expired)
      or (event is :hand_over(_) and result is :handed_over)
      or (event is :end_try(number, outcome)
        and number == old @tries
        and outcome is not :deferred(_))
  }

  claim if old @status is :waiting | :sending and event is :end_try(number, :deferred(_)) {
    number != old @tries
      or (obstacles.is_superseded and @status is :superseded)
      or (not obstacles.is_superseded and is_expired and @status is :expired)
      or (not is_over and @status is :waiting)
  }

  match (@status, event) {
    (:waiting, :begin_try) => @begin_try(obstacles, now)
    (:sending, :begin_try) => {
      @settle(:unknown)
      :given_up
    }
    (:waiting, :hand_over(number)) if number == @tries and obstacles.is_clear(now) => {
      @status = :sending
      :handed_over
    }
    (:waiting | :sending, :end_try(number, outcome)) if number == @tries => {
      @end_try(outcome, obstacles, now)
      :try_ended
    }
    (:waiting, :cancel) => {
      @settle(:canceled)
      :canceled
    }
    (:refused, :retry) if obstacles.ending(now) is none => {
      @wait_until(now)
      :requeued
    }
    else => :ignored
  }
}

// Begins a try at a waiting mail, unless something is in its way.
fn Delivery.begin_try(edit self, obstacles: Obstacles, now: Moment) -> Effect {
  if obstacles.ending(now) is some(status) {
    @settle(status)
    return :ended_with_alert
  }

  // A held mail takes no connection, and looks again soon.
  if obstacles.is_held {
    @wait_until(now + 1s)
    return :held
  }

  // Its first try was cut short, or an older build made its tries.
  if @tries > 0 and not @is_retry {
    @wait_until(now)
    return :moved_to_retries
  }

  @tries += 1
  :try_begun
}

fn Delivery.end_try(edit self, outcome: Outcome, obstacles: Obstacles, now: Moment) {
  match outcome {
    :accepted => @settle(:sent)
    :rejected => @settle(:refused)
    :unknown => @settle(:unknown)
    :deferred(_) if obstacles.ending(now) is some(status) => @settle(status)
    :deferred(asked) => @wait_until(now + max(asked, wait_after(@tries)))
  }
}

fn Delivery.wait_until(edit self, due_at: Moment) {
  @status = :waiting
  @due_at = due_at
  @is_retry = @tries > 0
}

fn Delivery.settle(edit self, status: Status) {
  @status = status
  @due_at = none
}

// Alerts are urgent, so the waits stay short.
table wait_after(tries: Size) -> Duration {
  0..=2 => 5s
  3..=5 => 20s
  else  => 1m
}
