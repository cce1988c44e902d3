// The keys of the stored tables. They're tuples, so that a table can be walked by a key's first
// parts. Take one apart with a pattern, which gives each part its name.
import time { DayNumber }

// An organization's name, and a number that counts its grants from 1.
pub type GrantKey = (Text, Int)

pub fn organization_of(grant: GrantKey) -> Str { grant.0 }

// A grant's organization and number, whether the sighting has to wait while it's recent, and its
// day and id. So those that are still waiting lie at the end of a range of their own.
pub type AreaKey = (Text, Int, Bool, DayNumber, Text)

// A grant's organization and number, and the sighting's day and id. So the recent ones lie at the
// end of the grant's range.
pub type WarningKey = (Text, Int, DayNumber, Text)

// The organization, the sighting's id, the grant's number and the name of the `Kind`. So all that
// an organization has been sent of one sighting lies together.
pub type DisclosureKey = (Text, Text, Int, Text)
