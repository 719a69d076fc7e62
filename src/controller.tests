import ./fixtures { customer_id, small }

// Returns a controller that has had cedar reinstalled, and the first move that it then orders.
fn first_move(campaign: Campaign) -> (Controller, Move) {
  var controller = Controller(campaign)
  [:reinstall(order)] =
    controller.wake(campaign, campaign.start).messages else panic("cedar comes first")
  controller.receive(campaign.start + 2 * hour, :reinstall_ended(order, order.version))
  [:reserve(move)] = controller.wake(campaign, campaign.start + 14 * hour).messages
    else panic("Bakery's window opens")
  (controller, move)
}

test "an order is repeated until it's answered, and a failed reinstall is ordered afresh" {
  campaign = small()
  var controller = Controller(campaign)
  [:reinstall(order)] =
    controller.wake(campaign, campaign.start).messages else panic("cedar comes first")
  expect controller.next_wake() == campaign.start + retry_minutes

  // Bakery's window is open, but there's no word from cedar.
  now = campaign.start + 14 * hour
  expect controller.wake(campaign, now).messages == [:reinstall(order)]

  controller.receive(now, :reinstall_ended(order, none))
  expect controller.wake(campaign, now + 1).messages
    == [:reinstall(Reinstall { ..order, number: 2 })]
}

test "a canceled move is tried again at once, and its late news is ignored" {
  campaign = small()
  (started, move) = first_move(campaign)
  var controller = copy started
  expect move.customer == customer_id(campaign, "Bakery")

  now = campaign.start + 14 * hour
  controller.receive(now, :settled(move, :failed(:canceled)))
  second = Move { ..move, number: move.number + 1 }
  expect controller.wake(campaign, now + 1).messages == [:reserve(second)]

  controller.receive(now + 2, :settled(move, :failed(:canceled)))
  expect controller.fleet.customers[move.customer].move == second
}

test "a customer rests after a retreat" {
  campaign = small()
  (started, move) = first_move(campaign)
  var controller = copy started
  now = campaign.start + 14 * hour
  controller.receive(now, :settled(move, :failed(:crashed)))
  expect controller.wake(campaign, now + 1).messages.is_empty()
  expect controller.wake(campaign, now + day).messages.size == 1
}
