// The controller's picture of the servers and the customers. It only changes when the controller
// gives an order or hears how one ended, so it can lag behind the truth.
import ./calendar { Minute }
import ./campaign { Campaign, CustomerId, ServerId, VersionId }
import ./protocol { Move, Reinstall }

// A reinstall that has been ordered, and when it should be done.
pub data OpenReinstall { order: Reinstall, due: Minute }

// While a server is being reinstalled, `version` is the one that it's being given.
pub data ServerView { version: VersionId?, reinstall: OpenReinstall? = none }

// A customer that's moving takes up room both at `home` and at its destination. `former_homes` are
// the servers that it has left, and that haven't been reinstalled since.
pub data CustomerView {
  home: ServerId,
  move: Move? = none,
  rests_until: Minute,
  former_homes: List<ServerId> = [],
}

pub data Fleet {
  servers: SideTable<ServerId, ServerView>,
  customers: SideTable<CustomerId, CustomerView>,
}

pub type Loads = SideTable<ServerId, Int>

pub fn Fleet.new(campaign: Campaign) -> Fleet {
  Fleet {
    servers: SideTable.filled_by(campaign.servers, machine => ServerView {
      version: machine.first_version,
    }),
    customers: SideTable.filled_by(campaign.customers, customer => CustomerView {
      home: customer.first_home,
      rests_until: campaign.start,
    }),
  }
}

pub fn Fleet.version_of(self, customer: CustomerId) -> VersionId {
  @servers[@customers[customer].home].version else panic("a server with customers has a version")
}

// The room that the first `count` customers take up on the server.
spec fn Fleet.room_taken(self, campaign: Campaign, server: ServerId, count: Int) -> Int {
  if count <= 0 { return 0 }
  customer = campaign.customers.get(count - 1) else return 0
  view = @customers.items.get(count - 1) else return 0
  at_home = if view.home == server { Int(customer.size) } else { 0 }
  on_its_way = if view.move?.to == server { Int(customer.size) } else { 0 }
  @room_taken(campaign, server, count - 1) + at_home + on_its_way
}

pub fn Fleet.loads(self, campaign: Campaign) -> Loads {
  claim result.items.size == campaign.servers.size
  claim every server: ServerId {
    if result.get(server) is some(load) {
      load == @room_taken(campaign, server, campaign.customers.size)
    }
  }

  var loads = Loads.filled(campaign.servers, 0)
  for id: CustomerId, customer in campaign.customers {
    view = @customers[id]
    loads[view.home] += customer.size
    if view.move is some(move) { loads[move.to] += customer.size }
  }

  loads
}

pub fn Fleet.has_everyone_arrived(self, campaign: Campaign) -> Bool {
  @customers.items.all(
    view => view.move is none and @servers[view.home].version == campaign.target()
  )
}
