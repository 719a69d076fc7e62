// Checks the values of the command line's options against the campaign. The messages give the value
// that's at fault, which std/cli's own would leave out.
import time
import ./calendar { Minute, day }
import ./campaign { Campaign, CustomerId }
import ./campaign_file { midnight_before }
import ./narration { date_of }

pub data InvalidArgument { message: Text }

const max_spares = 1000

fn invalid(message: Str) -> InvalidArgument { InvalidArgument { message } }

pub fn find_customers(campaign: Campaign, option: Str, names: [Text]) -> List<CustomerId> {
  names.map(name => {
    place = campaign.customers.find_where(customer => customer.name == name)
      else fail invalid("{option}: there's no customer named \"{name}\"")
    CustomerId.at(campaign.customers, place)
  })
}

pub fn find_refused(campaign: Campaign, refused: [Text], waived: [Text]) -> List<CustomerId> {
  if refused.first_where(name => waived.has(name)) is some(name) {
    fail invalid("\"{name}\" can't be both waived and refused")
  }

  find_customers(campaign, "--refused", refused)
}

pub fn read_spares(campaign: Campaign, text: Str) -> Size {
  if text.to_int() is not some(count) or not 0 <= count <= max_spares {
    fail invalid("--spares: \"{text}\" isn't a count from 0 to {max_spares.with_commas()}")
  }

  if count > 0 and campaign.servers.is_empty() {
    fail invalid("--spares: the file has no servers to take a capacity from")
  }

  count
}

// Returns the midnight that ends the date, which is the campaign's last day by default.
pub fn read_deadline(campaign: Campaign, by: Text?) -> Minute {
  text = by else return campaign.end
  date = time.Date.parse(text) else fail invalid("--by: \"{text}\" isn't a date like 2027-03-31")
  deadline = midnight_before(date) + day
  if not campaign.start < deadline <= campaign.end {
    days = "{date_of(campaign.start)} to {date_of(campaign.end - 1)}"
    fail invalid("--by: {date} is outside the campaign, which runs from {days}")
  }

  deadline
}
