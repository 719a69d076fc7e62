// Puts advice into words.
import ./advice { Advice, Forecast, Spares, max_more_spares, seed_count }
import ./campaign { Campaign }
import ./narration { date_of, timestamp }

pub fn brief(campaign: Campaign, advice: Advice) -> Text {
  var lines: List<Text> = [
    "Deadline: {date_of(advice.deadline - 1)}",
    "As it stands: {outlook(campaign, advice.as_it_stands)}",
  ]

  if advice.is_needed() { lines.push(spares_line(campaign, advice.spares)) }
  lines.join("\n")
}

fn outlook(campaign: Campaign, forecast: Forecast) -> Text {
  outcome: Text = match forecast.finish {
    some(at) => "finishes {timestamp(campaign, at)}"
    none => "unfinished"
  }

  "{outcome}; with faults, {forecast.runs_in_time} of {seed_count} runs in time"
}

fn spares_line(campaign: Campaign, offer: Spares?) -> Text {
  spares = offer else return "With up to {max_more_spares} more spares: not in time"
  "With {spares.count.with_noun("more spare")}: {outlook(campaign, spares.forecast)}"
}
