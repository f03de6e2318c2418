// How the page puts the game's facts into words.
import ./rules/garden { FrameMove }
import ./rules/leaf { Cause, Leaf }
import ./rules/plant { Seedling }
import ./rules/seasons { Day, Season }
import ./rules/ticks
import ./rules/trap

pub const drowsy = "Drowsy: can't flower today"

pub fn seconds(count: Int) -> Text { "{ticks.to_seconds(count).to_fixed(2)} s" }

pub fn microcoulombs(charge: Int) -> Text {
  "{(F64(charge) / F64(trap.microcoulomb)).to_fixed(1)} µC"
}

pub fn lineage(seedling: Seedling) -> Text {
  if seedling.parents.is_empty() { return "Wild" }
  "Generation {seedling.generation}, of {seedling.parents.join(" and ")}"
}

pub fn show_date(today: Day, season: Season) -> Text {
  match seasons.days_until_show(today, season) {
    0 => "Tonight"
    1 => "Tomorrow night"
    days => "In {days} days"
  }
}

pub fn undo_label(move: FrameMove) -> Text {
  match move.kind {
    :rest(_, _, _) => "Undo resting {move.name}"
    :wake(_) => "Undo waking {move.name}"
    :compost(_) => "Undo composting {move.name}"
  }
}

pub fn undone(move: FrameMove) -> Text {
  if move.kind is :rest(_, _, _) { return "{move.name} is back on the sill." }
  "{move.name} is back in the cold frame."
}

pub fn cause_name(cause: Cause) -> Text {
  match cause {
    :raindrop => "raindrop"
    :tickle => "tickle"
    :visitor(insect) => insect.name
  }
}

// What's going on in a leaf, as a sentence or two.
pub fn caption(watched: Leaf) -> Text {
  match watched.trap.phase {
    :open => open_caption(watched)
    :closing => "Snap! {latest_news(watched)}"
    :shut => "{latest_news(watched)} Touches inside: {watched.trap.struggles} of {trap.struggles_to_digest}."
    :digesting if watched.visitor is some(prey) and prey.activity == :caught =>
      "Digesting a {prey.insect.name}."
    :digesting => "Digesting nothing at all. It counted three touches, and believed them."
    :reopening => "Reopening, with {watched.trap.snaps_left.with_noun("snap", "snaps")} left."
    :spent => "Worn out. A new leaf grows overnight, if there's energy for it."
  }
}

fn open_caption(watched: Leaf) -> Text {
  if watched.trap.charge + trap.touch_charge > trap.threshold {
    return "One more touch now will snap it."
  }

  if watched.visitor is some(guest) {
    return "A {guest.insect.name} is {if guest.activity == :leaving { "leaving" } else { "looking around" }}."
  }

  if watched.trap.charge > trap.faint_charge {
    return "It's forgetting. One touch wouldn't be enough now."
  }

  "Resting. Tickle a hair, and watch the charge fade."
}

// What closed the trap, or else who has got out of it since.
fn latest_news(watched: Leaf) -> Text {
  for entry in reverse watched.log {
    match entry.event {
      :escape(insect) => return "The {insect.name} got away."
      :slip(insect) => return "The {insect.name} slipped between the teeth."
      :touch(touch) if touch.response == :snapped =>
        return "A {cause_name(touch.cause)} set it off."
      else => {}
    }
  }

  ""
}
