// How ids are shown in a refusal or an overlap.

// Shows an id as a list would, so text is quoted, and can be seen even if it's empty.
pub fn label<Id: Shown + Copy>(id: Id) -> Text { labels([id]) }

pub fn labels<Id: Shown>(ids: [Id]) -> Text { "{ids}".trim_prefix("[").trim_suffix("]") }
