// Puts advice into words.
import ./advice { Advice, Forecast, Spares, Waivers, max_more_spares, seed_count }
import ./campaign { Campaign }
import ./narration { date_of, timestamp }

pub fn brief(campaign: Campaign, advice: Advice) -> Text {
  var lines: List<Text> = [
    "Deadline: {date_of(advice.deadline - 1)}",
    "As it stands: {outlook(campaign, advice.as_it_stands)}",
  ]

  if advice.is_needed() {
    lines.append(waiver_lines(campaign, advice.waivers))
    lines.push(spares_line(campaign, advice.spares))
  }

  lines.join("\n")
}

fn outlook(campaign: Campaign, forecast: Forecast) -> Text {
  outcome: Text = match forecast.finish {
    some(at) => "finishes {timestamp(campaign, at)}"
    none => "unfinished"
  }

  "{outcome}; with faults, {forecast.runs_in_time} of {seed_count} runs in time"
}

fn waiver_lines(campaign: Campaign, offer: Waivers?) -> List<Text> {
  waivers = offer else return ["With every waiver: not in time"]
  var lines: List<Text> = [
    "With {waivers.list.size.with_noun("waiver")}: {outlook(campaign, waivers.forecast)}",
  ]

  for waiver in waivers.list {
    starts = waiver.exceptions.map(start => timestamp(campaign, start))
    listed: Text = if starts.is_empty() { "none" } else { starts.join(", ") }
    lines.push("  {campaign.customers[waiver.customer].name}: {listed}")
  }

  lines
}

fn spares_line(campaign: Campaign, offer: Spares?) -> Text {
  spares = offer else return "With up to {max_more_spares} more spares: not in time"
  "With {spares.count.with_noun("more spare")}: {outlook(campaign, spares.forecast)}"
}
