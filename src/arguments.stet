// Checks the values of the command line's options against the campaign. The messages give the value
// that's at fault, which std/cli's own would leave out.
import ./campaign { Campaign, CustomerId }

pub data InvalidArgument { message: Text }

pub fn find_customers(campaign: Campaign, option: Str, names: [Text]) -> List<CustomerId> {
  names.map(name => {
    place = campaign.customers.find_where(customer => customer.name == name)
      else fail InvalidArgument { message: "{option}: there's no customer named \"{name}\"" }
    CustomerId.at(campaign.customers, place)
  })
}
