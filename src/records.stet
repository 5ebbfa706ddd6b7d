// The rows that are stored.

import json { Json }

// The name of an ingredient, a recipe or a freezer. Each has only one spelling, so that "Pecan"
// can't be declared nut-free beside "pecan".
pub type Name = Text where is_name(it), "must be 1 to 64 lower-case letters, digits or hyphens"

fn is_name(text: Str) -> Bool {
  1 <= text.size <= 64 and text.bytes.all(byte => byte is 'a'..='z' | '0'..='9' | '-')
}

// Who did something, and when.
pub data Stamp is Json { by: Text, at: Moment }

pub data Ingredient { contains_nuts: Bool, edited: Stamp }

pub type IngredientNames = List<Name> where 1 <= it.size <= 100, "must have 1 to 100 names"
pub data Recipe { ingredients: IngredientNames, edited: Stamp }

// An ingredient as it stood at one moment.
pub data Component is Json { name: Text, contains_nuts: Bool }

pub fn has_nuts(mix: [Component]) -> Bool { mix.any(component => component.contains_nuts) }

// The ids of a freezer's waiting runs. The first is the next to start.
pub const max_queue_size = 500
pub data Freezer { queue: List<Text> = [] }

pub data Run { freezer: Text, recipe: Text, planned: Stamp, progress: Progress = :queued }

pub type Progress = queued | canceled(Stamp)
