import ./calendar { hour }
import ./fixtures { customer_id, server_id, small, version_id }
import ./protocol { Reinstall }

// The proof would also hold of a cluster in which nothing can happen.
test "a cluster can carry out a move, but not on a forged confirmation" {
  campaign = small()
  birch = server_id(campaign, "birch")
  cedar = server_id(campaign, "cedar")
  customer = customer_id(campaign, "Bakery")
  order = Reinstall { number: 1, server: cedar, version: version_id(campaign, "8.0") }
  move = Move { number: 2, customer, from: birch, to: cedar, version: order.version }
  now = campaign.start + 14 * hour

  var cluster = Cluster(campaign)
  cluster.step(now, cedar, :message(:reinstall(order)))
  cluster.step(now, cedar, :job_done(:install(order)))
  cluster.step(now, cedar, :message(:reserve(move)))
  cluster.step(now, birch, :message(:reserved(move)))
  cluster.step(now, birch, :message(:verdict(move, :arrived)))
  expect cluster.homes[customer] == birch and cluster.hosts[birch].rooms.has(customer)

  cluster.step(now, cedar, :message(:transfer(move, now + 90)))
  cluster.step(now, cedar, :job_done(:transfer(move)))
  cluster.step(now, birch, :message(:verdict(move, :arrived)))
  expect cluster.homes[customer] == cedar and not cluster.hosts[birch].rooms.has(customer)
}
