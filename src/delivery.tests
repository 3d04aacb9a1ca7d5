const start = Moment.epoch()

fn after(events: [Event]) -> Delivery {
  var delivery = Delivery { status: :waiting, tries: 0, due_at: start }
  for event in events { _ = delivery.apply(event, Obstacles {}, start) }
  delivery
}

expect after([:begin_try, :hand_over(1), :end_try(1, :accepted)])
  == Delivery { status: :sent, tries: 1, due_at: none }

test "a mail that the relay put off is tried again, no sooner than it asked" {
  expect after([:begin_try, :end_try(1, :deferred(0s))]).due_at == start + 5s

  var delivery = after([:begin_try, :hand_over(1), :end_try(1, :deferred(5m))])
  expect delivery.due_at == start + 5m
  expect delivery.apply(:begin_try, Obstacles {}, start) is :try_begun
  expect delivery.apply(:hand_over(2), Obstacles {}, start) is :handed_over
}

// After a first try that's cut short, one begin moves the mail to the retries, and the next tries
// it.
const replaced: List<Event> = [:begin_try, :begin_try, :begin_try]

test "a mail is a retry from the end of its first try, however that ends" {
  expect not after([:begin_try, :hand_over(1)]).is_retry
  expect after([:begin_try, :end_try(1, :deferred(0s))]).is_retry
  expect after([:begin_try, :end_try(1, :rejected), :retry]).is_retry
  expect after([:begin_try, :begin_try])
    == Delivery { status: :waiting, tries: 1, due_at: start, is_retry: true }
}

test "a try that's cut short is repeated only if it hadn't handed the mail over" {
  expect after(replaced + [:hand_over(2)]).status is :sending
  expect after([:begin_try, :hand_over(1), :begin_try, :hand_over(2)]).status is :unknown
}

test "a try that has been replaced can neither send nor undo its successor's mark" {
  expect after(replaced + [:hand_over(1)]).status is :waiting
  expect after(replaced + [:hand_over(2), :end_try(1, :rejected)]).status is :sending
}

test "only a refused mail can be retried, and only a waiting one canceled" {
  expect after([:begin_try, :hand_over(1), :end_try(1, :rejected), :retry]).due_at == start
  expect after([:begin_try, :hand_over(1), :end_try(1, :unknown), :retry]).status is :unknown
  expect after([:begin_try, :hand_over(1), :cancel]).status is :sending
  expect after([:begin_try, :cancel, :hand_over(1)]).status is :canceled
}

// Returns the status that a delivery is left in, if `event` meets these obstacles after `earlier`.
fn meeting(obstacles: Obstacles, earlier: [Event], event: Event) -> Status {
  var delivery = after(earlier)
  _ = delivery.apply(event, obstacles, start)
  delivery.status
}

expect meeting(Obstacles { expires_at: start + 1us }, [:begin_try], :hand_over(1)) is :sending

test "a superseded or expired mail doesn't go, but one that's sending runs to its end" {
  (over, ending) = each(
    (Obstacles { expires_at: start }, Status.expired),
    (Obstacles { is_superseded: true }, Status.superseded),
    (Obstacles { is_superseded: true, expires_at: start }, Status.superseded),
  )
  sending = [Event.begin_try, :hand_over(1)]
  expect meeting(over, [:begin_try], :hand_over(1)) is :waiting
  expect meeting(over, [], :begin_try) == ending
  expect meeting(over, sending, :end_try(1, :deferred(0s))) == ending
  expect meeting(over, sending, :end_try(1, :accepted)) is :sent
  expect meeting(over, sending, :begin_try) is :unknown
  expect meeting(over, [:begin_try, :end_try(1, :rejected)], :retry) is :refused
}

test "a held mail uses no try, and is due again within a second" {
  held = Obstacles { is_held: true }
  var delivery = after([])
  expect delivery.apply(:begin_try, held, start) is :held
  expect delivery == Delivery { status: :waiting, tries: 0, due_at: start + 1s }
  expect meeting(held, [:begin_try], :hand_over(1)) is :waiting
  expect meeting(Obstacles { ..held, expires_at: start }, [], :begin_try) is :expired
}

fn effect_of_beginning(earlier: [Event], obstacles: Obstacles = Obstacles {}) -> Effect {
  var delivery = after(earlier)
  delivery.apply(:begin_try, obstacles, start)
}

test "the answer to beginning a try says what was done" {
  expect effect_of_beginning([]) is :try_begun
  expect effect_of_beginning([], Obstacles { is_held: true }) is :held
  expect effect_of_beginning([], Obstacles { is_superseded: true }) is :ended_with_alert
  expect effect_of_beginning([:begin_try]) is :moved_to_retries
  expect effect_of_beginning([:begin_try, :hand_over(1)]) is :given_up
  expect effect_of_beginning([:cancel]) is :ignored
}
