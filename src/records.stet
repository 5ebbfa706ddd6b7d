// The rows that are stored.

import json { Json }
import unicode

// The name of an ingredient, a recipe or a freezer. Each has only one spelling, so that "Pecan"
// can't be declared nut-free beside "pecan".
pub type Name = Text where is_name(it), "must be 1 to 64 lower-case letters, digits or hyphens"

fn is_name(text: Str) -> Bool {
  1 <= text.size <= 64 and text.bytes.all(byte => byte is 'a'..='z' | '0'..='9' | '-')
}

// Why someone did something. It's kept for people to read.
pub type Reason = Text where is_reason(it), "must have 1 to 1,000 characters, and not be blank"

fn is_reason(text: Str) -> Bool {
  not unicode.trim(text).is_empty() and text.char_count() <= 1_000
}

// Who did something, and when. `step` numbers the change that did it. The rules go by that and not
// by `at`, since a clock can stand still or be set back.
pub data Stamp is Json { by: Text, at: Moment, step: Int }

pub data Ingredient { contains_nuts: Bool, edited: Stamp }

pub type IngredientNames = List<Name> where 1 <= it.size <= 100, "must have 1 to 100 names"
pub data Recipe { ingredients: IngredientNames, edited: Stamp }

// An ingredient as it stood at one moment.
pub data Component is Json { name: Text, contains_nuts: Bool }

pub fn has_nuts(mix: [Component]) -> Bool { mix.any(component => component.contains_nuts) }

pub const max_queue_size = 500

pub data Freezer {
  queue: List<Text> = [],  // The ids of its waiting runs, beginning with the next to start.
  activity: Activity = :idle,
  last_nut_run: NutRun? = none,  // The latest run with nuts that has ended here.
}

pub type Activity = idle | running(run_id: Text) | washing(washdown_id: Text)

pub data NutRun { id: Text, ended_step: Int }

pub data Run {
  freezer: Text,
  recipe: Text,
  planned: Stamp,
  planned_with_nuts: Bool? = none,  // It's none only in a run that was saved before this was kept.
  progress: Progress = :queued,
}

pub type Progress = queued | canceled(Stamp) | running(Start) | ended(Start, End)

pub data Start {
  stamp: Stamp,
  mix: List<Component>,  // A copy, so later edits to the recipe or an ingredient don't reach it.
  after_nuts: NutRun? = none,  // The freezer's `last_nut_run` at the time.
}

pub data End { stamp: Stamp, outcome: Outcome }
pub type Outcome = finished | abandoned(Reason)

pub fn Run.start(self) -> Start? {
  // The gate and safety.stet both call this, so a run that it overlooked would be hidden from both.
  claim (result is none) == (@progress is :queued | :canceled(_))
  claim if @progress is :running(start) | :ended(start, _) { result == start }

  match @progress {
    :running(start) | :ended(start, _) => start
    :queued | :canceled(_) => none
  }
}

pub fn Run.started_with_nuts(self) -> Bool {
  @progress is :running(start) | :ended(start, _) and has_nuts(start.mix)
}

// Returns who finished this run and when. It's only for a run that has made a batch.
pub fn Run.finished(self) -> read Stamp {
  :ended(_, end) = @progress else panic("only a finished run makes a batch")
  end.stamp
}

// A washdown has its freezer to itself from when it's begun until it's signed or voided.
pub data Washdown { freezer: Text, began: Stamp, signed: Stamp? = none, voided: Voiding? = none }
pub data Voiding { stamp: Stamp, reason: Reason }

pub fn Washdown.counts(self) -> Bool { @signed is not none and @voided is none }

// What a finished run made. It has the same id as that run.
pub data Batch { release: Release? = none, rejection: Rejection? = none }

// `reason` says why the batch is safe, if it was known to be exposed to nuts when it was released.
pub data Release { stamp: Stamp, reason: Reason? = none }

pub data Rejection { stamp: Stamp, reason: Reason }

pub type BatchStatus = awaiting_release | released | rejected | recalled

pub fn Batch.status(self) -> BatchStatus {
  match (@release, @rejection) {
    (none, none) => :awaiting_release
    (some(_), none) => :released
    (none, some(_)) => :rejected
    (some(_), some(_)) => :recalled
  }
}

// Says that an ingredient had nuts in it while it was declared nut-free.
pub data Alert {
  ingredient: Text,
  since: Moment? = none,
  reason: Reason,
  raised: Stamp,
  // The runs that it covers, by freezer and then in the order that they started. They're found
  // once, since neither a later run nor an edit can change which they are.
  covered: Frozen<List<CoveredRun>> = Frozen.of([]),
  withdrawal: Withdrawal? = none,
}

pub data CoveredRun { id: Text, freezer: Text, started_step: Int }
pub data Withdrawal { stamp: Stamp, reason: Reason }

pub fn Alert.stands(self) -> Bool { @withdrawal is none }

// Returns whether the run that started like this is covered, whether or not the alert still stands.
pub fn Alert.covers(self, start: Start) -> Bool {
  if @since is some(since) and start.stamp.at < since { return false }
  start.stamp.step < @raised.step
    and not has_nuts(start.mix)
    and start.mix.any(component => component.name == @ingredient)
}
