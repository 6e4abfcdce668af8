// A history is a list of things that happen to one desktop. This module reads and writes them.

import ./policy { Minutes }
import ./span

// The deadline is `due_in` after the update arrives.
pub data Arrival { name: Text, due_in: Minutes, replaces: Text? = none }

// Only `work` and `sleep` take time. A freeze and a build go on during the events that follow.
pub type Event =
  | download(Arrival)
  | install(Text)
  | snooze
  | restart
  | work(Minutes)
  | sleep(Minutes)
  | freeze(Minutes)
  | thaw  // ends every freeze that's in force
  | build(Minutes)

pub fn Event.words(self) -> Text {
  match self {
    :download(arrival) => "download {arrival.words()}"
    :install(name) => "install {name}"
    :snooze => "snooze"
    :restart => "restart"
    :work(minutes) => "work {span.show(minutes)}"
    :sleep(minutes) => "sleep {span.show(minutes)}"
    :freeze(minutes) => "freeze {span.show(minutes)}"
    :thaw => "thaw"
    :build(minutes) => "build {span.show(minutes)}"
  }
}

fn Arrival.words(self) -> Text {
  start = "{@name} due {span.show(@due_in)}"
  if @replaces is some(original) { "{start} replaces {original}" } else { start }
}

// What `install NAME due TIME` is short for.
pub fn download_and_install(arrival: Arrival) -> List<Event> {
  [:download(arrival), :install(arrival.name)]
}

// Uses the short form wherever an update is installed as it arrives.
pub fn show(events: [Event]) -> Text {
  var parts = List<Text>()
  for at, event in events {
    if event is :install(name)
        and events.get(at - 1) is some(:download(arrival))
        and arrival.name == name {
      parts[parts.size - 1] = "install {arrival.words()}"
    } else {
      parts.push(event.words())
    }
  }

  parts.join("; ")
}

pub table Problem   | message: Str {
  unknown_event     | "expected download, install, snooze, restart, work, sleep, freeze, thaw or build, with the words that it takes"
  bad_span          | "expected {span.format_hint}"
  bad_name          | "a name can't have control characters"
  name_reused       | "an earlier update has that name"
  unknown_update    | "no earlier update has that name"
  already_installed | "that update is already installed"
  already_replaced  | "that update has already been superseded"
}

pub data BadHistory { line: Int, event: Text, problem: Problem }

pub type Stage = downloaded | installed | replaced

// How far each update has got, which doesn't depend on when the desktop restarts. So a history that
// this accepts makes sense to both schedulers.
pub type Stages { pub readonly by_name: Map<Text, Stage> = Map() }

pub fn Stages.new() -> Stages { Stages {} }

pub fn Stages.add(edit self, event: Event) {
  match event {
    :download(arrival) => @add_arrival(arrival)
    :install(name) => {
      if @current_stage(name) is :installed { fail Problem.already_installed }
      @by_name[name] = :installed
    }
    :snooze | :restart | :work(_) | :sleep(_) | :freeze(_) | :thaw | :build(_) => {}
  }
}

fn Stages.add_arrival(edit self, arrival: Arrival) {
  if @by_name.has(arrival.name) { fail Problem.name_reused }
  if arrival.replaces is some(original) {
    _ = @current_stage(original)
    @by_name[original] = :replaced
  }

  @by_name[arrival.name] = :downloaded
}

fn Stages.current_stage(self, name: Str) -> Stage {
  stage = @by_name.get(name) else fail Problem.unknown_update
  if stage is :replaced { fail Problem.already_replaced }
  stage
}

// Events are separated by lines or semicolons, and # begins a comment.
pub fn read(text: Str) -> List<Event> {
  var events = List<Event>(), stages = Stages()
  for index, line in with_line_feeds(text).lines() {
    for part in line.cut('#').0.split(';') {
      if part.is_blank() { continue }
      {
        for event in read_part(part.words().list()) {
          stages.add(event)
          events.push(event)
        }
      } catch problem {
        fail BadHistory { line: index + 1, event: part.trim(), problem }
      }
    }
  }

  events
}

// A line may end with a line feed, a carriage return, or a carriage return and then a line feed.
fn with_line_feeds(text: Str) -> Text { text.replace("\r\n", "\n").replace("\r", "\n") }

fn read_part(words: [Str]) -> List<Event> {
  if words is ["install", _, _, ..] { return download_and_install(read_arrival(words[1..])) }
  [read_event(words)]
}

fn read_event(words: [Str]) -> Event {
  match words {
    ["download", ..] => :download(read_arrival(words[1..]))
    ["install", name] => :install(name)
    ["snooze"] => :snooze
    ["restart"] => :restart
    ["work", length] => :work(read_span(length))
    ["sleep", length] => :sleep(read_span(length))
    ["freeze", length] => :freeze(read_span(length))
    ["thaw"] => :thaw
    ["build", length] => :build(read_span(length))
    else => fail Problem.unknown_event
  }
}

fn read_arrival(words: [Str]) -> Arrival {
  arrival = match words {
    [name, "due", length] => Arrival { name, due_in: read_span(length) }
    [name, "due", length, "replaces", original] => Arrival {
      name,
      due_in: read_span(length),
      replaces: original,
    }
    else => fail Problem.unknown_event
  }

  if arrival.name.chars.any(char => char.is_unsafe_to_print()) { fail Problem.bad_name }
  arrival
}

fn read_span(word: Str) -> Minutes { span.read(word) else fail Problem.bad_span }
