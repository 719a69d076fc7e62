// Puts the timeline into words, one line for each event.
import time
import ./calendar { Freeze, Minute, day, hour }
import ./campaign { Campaign }
import ./campaign_file { weekday_names }
import ./protocol { Failure, Move, Node, Reinstall }
import ./timeline { Entry, Event }

pub fn date_of(minute: Minute) -> time.Date { time.Date.from_day_number(minute.floor_div(day)) }

// The campaign's last moment is written as 24:00 on its last day.
pub fn timestamp(campaign: Campaign, at: Minute) -> Text {
  date = date_of(min(at, campaign.end - 1))
  minutes = at - Int(date.day_number()) * day
  "{weekday_names[date.weekday() - 1]} {date} {(minutes / hour).zero_pad(2)}:{(minutes % hour).zero_pad(2)}"
}

pub fn freeze_dates(freeze: Freeze) -> Text {
  "{date_of(freeze.start)} to {date_of(freeze.end - 1)}"
}

pub fn duration(minutes: Int) -> Text {
  parts = [(minutes / day, "d"), (minutes % day / hour, "h"), (minutes % hour, "m")]
  if minutes == 0 { return "0m" }
  parts.filter(part => part.0 > 0).map(((count, unit)) => "{count}{unit}").join(" ")
}

table cause(failure: Failure) -> Str {
  :refused           => "the destination refused"
  :canceled          => "the move was canceled"
  :out_of_time       => "the transfer ran out of time"
  :conversion_failed => "the conversion failed"
  :crashed           => "a crash cut the work short"
}

pub fn narrate(campaign: Campaign, timeline: [Entry]) -> Text {
  var text = "", arrivals = Map<Move, Minute>()
  for entry in timeline {
    if entry.event is :arrived(move) { arrivals[move] = entry.at }

    // A prompt confirmation isn't news.
    if entry.event is :released(move) and arrivals.get(move) == entry.at { continue }
    text.add("{timestamp(campaign, entry.at)}  {describe(campaign, entry)}\n")
  }

  text
}

fn describe(campaign: Campaign, entry: Entry) -> Text {
  match entry.event {
    :move_started(move, from_version, window_end) => {
      (customer, from, to) = names(campaign, move)
      source = "{from} ({campaign.versions[from_version].name})"
      destination = "{to} ({campaign.versions[move.version].name})"
      "{customer} leaves {source} for {destination}, with {duration(window_end - entry.at)} of its window left"
    }
    :move_canceled(move) => {
      (customer, from, to) = names(campaign, move)
      "{customer} stays on {from}, which cancels the move to {to}"
    }
    :arrived(move) => {
      (customer, _, to) = names(campaign, move)
      "{customer} is online on {to} ({campaign.versions[move.version].name})"
    }
    :released(move) => {
      (customer, from, _) = names(campaign, move)
      "{from} gets a late confirmation, and frees the room that it kept for {customer}"
    }
    :retreat_started(move, failure) => {
      (customer, from, to) = names(campaign, move)
      "{customer} retreats from {to} to {from}: {cause(failure)}"
    }
    :returned(move) => {
      (customer, from, _) = names(campaign, move)
      "{customer} is back online on {from}"
    }
    :reinstall_started(order) => {
      (server, version) = reinstall_names(campaign, order)
      "{server} is empty, and starts to install {version}"
    }
    :reinstalled(order) => {
      (server, version) = reinstall_names(campaign, order)
      "{server} joins the {version} pool"
    }
    :reinstall_failed(order, failure) => {
      (server, version) = reinstall_names(campaign, order)
      "{server} is left blank, without {version}: {cause(failure)}"
    }
    :tied_up(holdup) => {
      customer = campaign.customers[holdup.customer].name
      server = campaign.servers[holdup.server].name
      "{server} is nearly empty, but {customer} is frozen from {freeze_dates(holdup.freeze)}"
    }
    :crashed(node) => "{node_name(campaign, node)} crashes"
    :restarted(node) => "{node_name(campaign, node)} restarts"
  }
}

fn node_name(campaign: Campaign, node: Node) -> Str {
  match node {
    :controller => "the controller"
    :server(id) => campaign.servers[id].name
  }
}

fn names(campaign: Campaign, move: Move) -> (Str, Str, Str) {
  (
    campaign.customers[move.customer].name,
    campaign.servers[move.from].name,
    campaign.servers[move.to].name,
  )
}

fn reinstall_names(campaign: Campaign, order: Reinstall) -> (Str, Str) {
  (campaign.servers[order.server].name, campaign.versions[order.version].name)
}

expect [0, 59, 60, 1501].map(minutes => duration(minutes)) == ["0m", "59m", "1h", "1d 1h 1m"]
