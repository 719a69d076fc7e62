import ./campaign { CustomerId }
import ./faults { Faults }
import ./simulation
import ./story { Story }
import ./worlds { Weather, World }

test "the printed timeline keeps the rules, and ends where the servers do" (
  world: World,
  weather: Weather?,
  seed: Int,
) {
  set_time_limit(120s)
  ended = simulation.run(world.campaign(), weather?.faults() else Faults {}, seed)
  told = Story.read(world, narrate(ended.campaign, ended.timeline))
  expect told.versions == ended.hosts.items.map(host => host.version().map(id => Int(id)))
  for id: CustomerId, _ in ended.campaign.customers {
    home = ended.hosts.items[told.homes[Int(id)]]
    expect home.rooms.has(id) and (home.stay(id) == :living) == told.is_online(Int(id))
  }

  expect told.counts.late_confirmations == ended.timeline.count(entry => {
    entry.event is :released(move)
      and not ended.timeline.has(Entry { at: entry.at, event: :arrived(move) })
  })
}
