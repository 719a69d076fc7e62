// Checks the values of the command line's options against the campaign. The messages give the value
// that's at fault, which std/cli's own would leave out.
import ./campaign { Campaign, CustomerId }

pub data InvalidArgument { message: Text }

const max_spares = 1000

fn invalid(message: Str) -> InvalidArgument { InvalidArgument { message } }

pub fn find_customers(campaign: Campaign, option: Str, names: [Text]) -> List<CustomerId> {
  names.map(name => {
    place = campaign.customers.find_where(customer => customer.name == name)
      else fail invalid("{option}: there's no customer named \"{name}\"")
    CustomerId.at(campaign.customers, place)
  })
}

pub fn read_spares(campaign: Campaign, text: Str) -> Size {
  if text.to_int() is not some(count) or not 0 <= count <= max_spares {
    fail invalid("--spares: \"{text}\" isn't a count from 0 to {max_spares.with_commas()}")
  }

  if count > 0 and campaign.servers.is_empty() {
    fail invalid("--spares: the file has no servers to take a capacity from")
  }

  count
}
