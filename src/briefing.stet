// Puts advice into words.
import ./advice { Advice, Forecast, seed_count }
import ./campaign { Campaign }
import ./narration { date_of, timestamp }

pub fn brief(campaign: Campaign, advice: Advice) -> Text {
  [
    "Deadline: {date_of(advice.deadline - 1)}",
    "As it stands: {outlook(campaign, advice.as_it_stands)}",
  ].join("\n")
}

fn outlook(campaign: Campaign, forecast: Forecast) -> Text {
  outcome: Text = match forecast.finish {
    some(at) => "finishes {timestamp(campaign, at)}"
    none => "unfinished"
  }

  "{outcome}; with faults, {forecast.runs_in_time} of {seed_count} runs in time"
}
